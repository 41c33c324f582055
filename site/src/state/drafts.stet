// A draft is what has been typed in one field, and is waiting to be entered.
import ./undo_keys { Request }

// What a field has just been made to say, and the draft that this takes the place of.
pub data Typing { text: Text, replaced: Text? }

// To Undo and Redo, a draft is all one step. `on.take_back` gets the text that Undo took out of the
// field, and `on.bring_back` says that Redo has put it in again.
pub helper draft(on.type: Typing, on.take_back: Text, on.bring_back: Text) {
  pub var text: Text? = none
  var taken_back: Text? = none

  pub fn note(typed: Str) {
    on.type(Typing { text: typed, replaced: @text })
    @text = typed
    @taken_back = none
  }

  // Gives what was waiting, if anything was.
  pub fn end() -> Text? {
    @taken_back = none
    @text.take()
  }

  // Returns false if there's no typing for it to act on, so that it's for the design.
  pub fn answer(request: Request) -> Bool {
    match request {
      :undo => take_back()
      :redo => bring_back()
    }
  }

  // Once an Undo has gone on to the design, Redo is for the design too.
  fn take_back() -> Bool {
    @taken_back = @text.take()
    typed = copy @taken_back else return false
    on.take_back(typed)
    true
  }

  // While a draft is waiting there's nothing to bring back, but the design is still left alone.
  fn bring_back() -> Bool {
    if @taken_back.take() is some(typed) {
      @text = typed
      on.bring_back(typed)
    }

    @text is not none
  }
}
