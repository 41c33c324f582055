// A field that shows `text`, except while what's typed in it is waiting to be entered.
import ../state/drafts
import ./draft_input { DraftInput }

pub view TextField(text: Str, on.set: Text, ...DraftInput) {
  live draft = drafts.draft()

  fn enter() {
    if @draft.end() is some(typed) { on.set(typed) }
  }

  <DraftInput
    draft={@draft}
    shown={text}
    autocomplete="off"
    on.keydown.enter={enter()}
    on.blur={enter()}
    on.change={enter()}
    ...
  />
}
