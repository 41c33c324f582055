// The keyboard shortcuts.
import browser
import widgets/shortcuts { Command }
import ./editor
import ./painter { Tool }

pub type Action = tool(Tool) | next_region | undo | redo | help

pub live all: List<Command<Action>> = [
  Command { id: :tool(:brush), label: "Brush", keys: "b" },
  Command { id: :tool(:box), label: "Box", keys: "x" },
  Command { id: :tool(:eraser), label: "Eraser", keys: "e" },
  Command { id: :next_region, label: "Pick the next region", keys: "n" },
  Command { id: :undo, label: "Undo", keys: "mod+z" },
  Command { id: :redo, label: "Redo", keys: "mod+shift+z" },
  Command { id: :help, label: "Show this help", keys: "?" },
]

pub var is_help_open = false
var listener = shortcuts.Listener()

pub fn show_help(is_open: Bool) { @is_help_open = is_open }

// Undo or Redo, if this is the key for one of them.
pub fn history_action(event: KeyEvent) -> Action? {
  keys = try shortcuts.keys_of(event)
  @all.first_where(command => command.keys == keys and command.id is :undo | :redo)?.id
}

// The listener would leave the keys for Undo and Redo to the browser, in a field.
pub fn press(event: KeyEvent) {
  if event.key == "Escape" { return painter.cancel() }
  if history_action(event) is some(action) {
    event.prevent_default()
    return run(action)
  }

  run(@listener.press(event, @all) else return)
}

// The browser's own undo has one list for all of a page's fields, and knows of no other edit. So it
// mustn't run, in a dialog or from the browser's menus either.
pub fn take_over_undo(app: HTMLElement) {
  // A key never leaves a dialog, so this hears it on the way in.
  app.on_keydown(event => {
    if event.target?.as<Element>()?.closest("dialog") is none { return }
    action = history_action(KeyEvent {
      key: event.key,
      code: event.code,
      ctrl: event.ctrl_key,
      meta: event.meta_key,
      shift: event.shift_key,
      alt: event.alt_key,
    }) else return

    event.prevent_default()
    run(action)
  }, capture: true)

  app.on_beforeinput(event => {
    is_redo = event.input_type == "historyRedo"
    if not is_redo and event.input_type != "historyUndo" { return }
    event.prevent_default()
    send_history_key(is_redo)
  })
}

// Sending the key gives a field's typing its turn first.
action send_history_key(is_redo: Bool) {
  queue if running

  focused = document.active_element else return
  key = KeyboardEvent("keydown", key: "z", ctrl_key: true, shift_key: is_redo, bubbles: true)
  _ = await focused.dispatch_event(key)
}

fn run(action: Action) {
  match action {
    :tool(tool) => painter.pick_tool(tool)
    :next_region => painter.pick_next_region()
    :undo => editor.step_back()
    :redo => editor.step_forward()
    :help => show_help(true)
  }
}
