// Every field that's typed in. It shows its draft if it has one, and otherwise `shown`. It's also
// the first to hear Undo and Redo, as state/undo_keys.stet explains.
import browser
import ../state/drafts
import ../state/undo_keys { request_by_key, request_by_menu }

pub view DraftInput(draft: drafts.draft, shown: Str, on.appear: HTMLElement, ...input) {
  fn press(key: KeyEvent) {
    if request_by_key(key) is some(request) and draft.answer(request) {
      key.prevent_default()
      key.stop_propagation()
    }
  }

  // The browser's menu asks the field that was last typed in, even if the focus has left it.
  fn hear_menu(field: HTMLElement) {
    field.on_beforeinput(input => {
      if not field.matches(":focus") { return }
      if request_by_menu(input) is some(request) and draft.answer(request) {
        input.prevent_default()
        input.stop_propagation()
      }
    })
  }

  <input
    value={draft.text else shown}
    on.input={draft.note(value)}
    on.keydown={press(event)}
    on.mount={
      hear_menu(element)
      on.appear(element)
    }
    ...
  />
}
