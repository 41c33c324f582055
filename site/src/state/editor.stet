// The design that's open, and the screen width in view. Every change to the design goes through
// this file, which has store.stet keep it and history.stet remember it.
import widgets/toasts
import ../rules/design { Design }
import ../rules/layouts { Layout }
import ../rules/sheet { sheet_for }
import ./history { Destination }
import ./store

// A drag belongs to whatever began it, so a stray touch can't steer it or end it.
pub type Dragger = stroke(pointer: Int) | breakpoint(index: Size)

// The design as a drag has it so far is shown, but isn't saved until the drag ends.
data Drag { dragger: Dragger, so_far: Design }

live kept = store.kept_design(on.outside_change: forget_history())
var held: Drag? = none

// The screen width that's being looked at. It decides which layout is being painted.
pub var width: Size = 1280

pub live saved = @kept.value
pub live shown = @held?.so_far else @saved
pub live regions = @shown.regions
pub live layouts = @shown.layouts
pub live index = @layouts.index_at(@width)
pub live layout = @layouts.all[@index]
pub live grid = @layout.grid
pub live styles = sheet_for(@shown)
pub live is_dragging = @held is not none
pub live is_unreadable = @kept.is_unreadable

pub fn look_at(screen: Size) {
  cancel_drag()
  history.finish_step()
  @width = screen
}

// Makes one change, which is one step for Undo. It calls off any drag that's under way.
pub fn change<E>(make_change: fn(edit Design) fails E) fails E {
  var next = copy @saved
  make_change(edit next)
  save(next)
}

pub fn change_layout(make_change: fn(edit Layout)) {
  change(it => it.change_layout(@index, make_change))
}

// Adjustments in a row make one step, so that Undo doesn't go back a digit at a time. Any other
// change ends that step, as does `history.finish_step`.
pub fn adjust_layout(make_change: fn(edit Layout)) {
  var next = copy @saved
  next.change_layout(@index, make_change)
  save_in_open_step(next)
}

// Returns false if another drag is under way.
pub fn begin_drag(dragger: Dragger) -> Bool {
  if @held is some(held) and held.dragger != dragger { return false }
  @held = Drag { dragger, so_far: @saved }
  true
}

// This does nothing if the drag was refused, or has been called off.
pub fn drag(dragger: Dragger, make_change: fn(edit Design)) {
  if edit @held is some(held) and held.dragger == dragger { make_change(edit held.so_far) }
}

pub fn end_drag(dragger: Dragger) {
  if @held?.dragger == dragger { save(copy @shown) }
}

pub fn cancel_drag() { @held = none }

pub fn step_back() {
  if @is_dragging { return cancel_drag() }
  go_to(history.back_from(@saved) else return)
}

pub fn step_forward() { go_to(history.forward_from(@saved) else return) }

fn go_to(destination: Destination) {
  look_at(destination.width)
  write(destination.design)
}

fn save(next: Design) {
  history.finish_step()
  save_in_open_step(next)
  history.finish_step()
}

fn save_in_open_step(next: Design) {
  cancel_drag()
  if next == @saved { return }
  history.note_edit(@saved, next, @width)
  write(next)
}

fn write(next: Design) {
  @kept.write(next) catch _ {
    forget_history()
    toasts.show(
      "Another tab has changed this design, so your last change wasn’t made.",
      kind: :warning,
    )
  }
}

// After another tab has changed the design, Undo would erase that tab's work.
fn forget_history() {
  cancel_drag()
  history.forget()
}
