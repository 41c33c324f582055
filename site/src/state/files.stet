// Replacing the design with an example or a file, and saving it to a file.
import browser
import json
import widgets/toasts
import ../rules/design { Design, read_design }
import ../rules/examples { Example }
import ./editor

pub fn open_example(example: Example) { open(example.design(), example.title) }

pub action open_file(file: File) {
  queue if running

  name = Files.name(file)
  if await Files.read_text(file) is some(text) and read_design(text) is some(opened) {
    open(opened, name)
  } else {
    toasts.show("“{name}” isn’t a design that this page can read.", kind: :error)
  }
}

fn open(opened: Design, title: Str) {
  if opened == editor.saved { return toasts.show("“{title}” is already open.") }
  editor.change(it => it = opened)
  if opened == editor.saved { toasts.show("Opened “{title}”. Undo brings back what you had.") }
}

pub fn save_file() {
  Files.download(File([json.encode(editor.saved)], "design.json"))
}
