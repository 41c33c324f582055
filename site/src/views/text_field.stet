// A field that shows `text`, except while what's typed in it is waiting to be entered.
import browser
import ../state/drafts

pub view TextField(text: Str, on.set: Text, ...input) {
  live draft = drafts.draft()

  fn enter() {
    if @draft.end() is some(typed) { on.set(typed) }
  }

  <input
    autocomplete="off"
    value={@draft.text else text}
    on.input={@draft.note(value)}
    on.mount={@draft.hear_menu(element)}
    on.keydown={@draft.press(event)}
    on.keydown.enter={enter()}
    on.blur={enter()}
    on.change={enter()}
    ...
  />
}
