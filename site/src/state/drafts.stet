// What has been typed in one field, and is waiting to be entered.
import browser
import ./commands

// To the keys for Undo and Redo, the typing is all one step. `on.take_back` gets the text that Undo
// took out of the field, and `on.bring_back` says that Redo has put it in again.
pub helper draft(on.take_back: Text, on.bring_back: Text) {
  pub var text: Text? = none
  var taken_back: Text? = none

  pub fn note(typed: Str) {
    @text = typed
    @taken_back = none
  }

  // Gives what was waiting, if anything was.
  pub fn end() -> Text? {
    @taken_back = none
    @text.take()
  }

  pub fn press(key: KeyEvent) {
    if undo_or_redo(browser.event_of(key.handle) else return) { key.stop_propagation() }
  }

  // The browser's menu asks the field that was last typed in, even if she has left it.
  pub fn hear_menu(field: HTMLElement) {
    field.on_beforeinput(event => {
      if field.matches(":focus") and undo_or_redo(event) { event.stop_propagation() }
    })
  }

  // Returns false if there's no typing for it to act on, so that it's for the design.
  fn undo_or_redo(event: Event) -> Bool {
    is_undo = (commands.history_action(event) else return false) is :undo
    if @text is none and (is_undo or @taken_back is none) {
      @taken_back = none
      return false
    }

    event.prevent_default()
    if is_undo and @text.take() is some(typed) {
      @taken_back = typed
      on.take_back(typed)
    } else if @taken_back.take() is some(typed) {
      @text = typed
      on.bring_back(typed)
    }

    true
  }
}
