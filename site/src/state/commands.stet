// The keyboard shortcuts.
import browser
import widgets/shortcuts { Command }
import ./editor
import ./painter { Tool }

pub type Action = tool(Tool) | next_region | undo | redo | help

pub live all: List<Command<Action>> = [
  Command { id: :tool(:brush), label: "Brush", keys: "b" },
  Command { id: :tool(:box), label: "Box", keys: "x" },
  Command { id: :tool(:eraser), label: "Eraser", keys: "e" },
  Command { id: :next_region, label: "Pick the next region", keys: "n" },
  Command { id: :undo, label: "Undo", keys: "mod+z" },
  Command { id: :redo, label: "Redo", keys: "mod+shift+z" },
  Command { id: :help, label: "Show this help", keys: "?" },
]

pub var is_help_open = false
var listener = shortcuts.Listener()

pub fn show_help(is_open: Bool) { @is_help_open = is_open }

// Undo or Redo, if this is the key for one of them, or the browser's menu asking for it.
pub fn history_action(event: Event) -> Action? {
  if event.as<InputEvent>() is some(input) {
    return match input.input_type {
      "historyUndo" => :undo
      "historyRedo" => :redo
      else => none
    }
  }

  key = try event.as<KeyboardEvent>()
  keys = try shortcuts.keys_of(KeyEvent {
    key: key.key,
    code: key.code,
    ctrl: key.ctrl_key,
    meta: key.meta_key,
    shift: key.shift_key,
    alt: key.alt_key,
  })

  @all.first_where(command => command.keys == keys and command.id is :undo | :redo)?.id
}

// The browser's own undo has one list for all of a page's fields, and knows of no other edit. So it
// must never run.
fn undo_or_redo(event: Event) {
  action = history_action(event) else return
  event.prevent_default()
  run(action)
}

pub fn take_over_undo(app: HTMLElement) {
  app.on_beforeinput(event => undo_or_redo(event))

  // A key never leaves a dialog, so this hears it on the way in.
  app.on_keydown(event => {
    if event.target?.as<Element>()?.closest("dialog") is not none { undo_or_redo(event) }
  }, capture: true)
}

pub fn press(event: KeyEvent) {
  if event.key == "Escape" { return painter.cancel() }
  if @listener.press(event, @all) is some(action) { return run(action) }

  // In a field, the listener leaves the keys for Undo and Redo to the browser.
  undo_or_redo(browser.event_of(event.handle) else return)
}

fn run(action: Action) {
  match action {
    :tool(tool) => painter.pick_tool(tool)
    :next_region => painter.pick_next_region()
    :undo => editor.step_back()
    :redo => editor.step_forward()
    :help => show_help(true)
  }
}
