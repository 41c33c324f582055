// The keyboard shortcuts.
import widgets/shortcuts { Command }
import ./editor
import ./painter { Tool }

pub type Action = tool(Tool) | next_region | undo | redo | help

pub live all: List<Command<Action>> = [
  Command { id: :tool(:brush), label: "Brush", keys: "b" },
  Command { id: :tool(:box), label: "Box", keys: "x" },
  Command { id: :tool(:eraser), label: "Eraser", keys: "e" },
  Command { id: :next_region, label: "Pick the next region", keys: "n" },
  Command { id: :undo, label: "Undo", keys: "mod+z" },
  Command { id: :redo, label: "Redo", keys: "mod+shift+z" },
  Command { id: :help, label: "Show this help", keys: "?" },
]

pub var is_help_open = false
var listener = shortcuts.Listener()

pub fn show_help(is_open: Bool) { @is_help_open = is_open }

pub fn press(event: KeyEvent) {
  if event.key == "Escape" { return painter.cancel() }

  match @listener.press(event, @all) else return {
    :tool(tool) => painter.pick_tool(tool)
    :next_region => painter.pick_next_region()
    :undo => editor.step_back()
    :redo => editor.step_forward()
    :help => show_help(true)
  }
}
