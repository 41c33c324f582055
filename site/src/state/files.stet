// Replacing the design with an example or a file, and saving it to a file.
import browser
import json
import widgets/dialog
import widgets/toasts
import ../rules/design { Design, read_design }
import ../rules/examples { Example }
import ./editor

pub fn open_example(example: Example) { open(example.design(), example.title) }

pub action open_file(file: File) {
  queue if running

  name = Files.name(file)
  if await Files.read_text(file) is some(text) and read_design(text) is some(opened) {
    open(opened, name)
  } else {
    toasts.show("“{name}” isn’t a design that this page can read.", kind: :error)
  }
}

// The browser keeps just one design, and Undo doesn't outlast the tab.
fn may_replace(title: Str) -> Bool {
  if Example.all.any(example => example.design() == editor.saved) { return true }
  await dialog.confirm(
    "Replace your design with “{title}”?",
    detail: "Undo can bring yours back only until you reload or close this tab. To keep it, use Save first.",
    accept: "Replace it",
    is_destructive: true,
  )
}

action open(opened: Design, title: Text) {
  queue if running

  if opened == editor.saved { return toasts.show("“{title}” is already open.") }
  if not await may_replace(title) { return }
  editor.change(it => it = opened)
  if opened == editor.saved {
    toasts.show("Opened “{title}”. Undo brings back what you had.")
  }
}

pub fn save_file() {
  Files.download(File([json.encode(editor.saved)], "design.json"))
}
