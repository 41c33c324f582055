// What has been typed in one field, and is waiting to be entered.
import ./commands

// To the keys for Undo and Redo, the typing is all one step. `on.take_back` gets the text that Undo
// took out of the field, and `on.bring_back` says that Redo has put it in again.
pub helper draft(on.take_back: Text, on.bring_back: Text) {
  pub var text: Text? = none
  var taken_back: Text? = none

  pub fn note(typed: Str) {
    @text = typed
    @taken_back = none
  }

  // Gives what was waiting, if anything was.
  pub fn end() -> Text? {
    @taken_back = none
    @text.take()
  }

  // With no typing for it to act on, the key goes on to the page, and acts on the design.
  pub fn press(event: KeyEvent) {
    is_undo = (commands.history_action(event) else return) is :undo
    if @text is none and (is_undo or @taken_back is none) {
      @taken_back = none
      return
    }

    event.prevent_default()
    event.stop_propagation()
    if is_undo and @text.take() is some(typed) {
      @taken_back = typed
      on.take_back(typed)
    } else if @taken_back.take() is some(typed) {
      @text = typed
      on.bring_back(typed)
    }
  }
}
