// The keyboard shortcuts, as Help lists them.
import widgets/shortcuts { Command }
import ./painter { Tool }
import ./undo_keys { Request }

pub type Action = tool(Tool) | next_region | undo | redo | help

pub live all: List<Command<Action>> = [
  Command { id: :tool(:brush), label: "Brush", keys: "b" },
  Command { id: :tool(:box), label: "Box", keys: "x" },
  Command { id: :tool(:eraser), label: "Eraser", keys: "e" },
  Command { id: :next_region, label: "Pick the next region", keys: "n" },
  Command { id: :undo, label: "Undo", keys: Request.undo.keys },
  Command { id: :redo, label: "Redo", keys: Request.redo.keys },
  Command { id: :help, label: "Show this help", keys: "?" },
]

pub var is_help_open = false
var listener = shortcuts.Listener()

pub fn show_help(is_open: Bool) { @is_help_open = is_open }

pub fn press(event: KeyEvent) {
  if event.key == "Escape" { return painter.cancel() }
  action = @listener.press(event, @all) else return
  match action {
    :tool(tool) => painter.pick_tool(tool)
    :next_region => painter.pick_next_region()
    :help => show_help(true)

    // These have to work in fields and dialogs too, so undo_keys.stet answers them.
    :undo | :redo => {}
  }
}
