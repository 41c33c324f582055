// The design that's open, with its history. Every change to it goes through this file.
import extra/undo
import widgets/toasts
import ../rules/design { Design }
import ../rules/layouts { Layout }
import ../rules/sheet { sheet_for }
import ./store

// Undo and Redo go to the width at which a step was made, so that they show what they change.
data Step { design: Design, made_at: Size }

// A drag belongs to whatever began it, so a stray touch can't steer it or end it.
pub type Dragger = stroke(pointer: Int) | breakpoint(index: Size)

data Drag { dragger: Dragger, draft: Design }

live kept = store.kept_design(on.outside_change: forget_history())

var history = undo.History<Step>.new()
var last_made_at: Size = 0

// Where the step that's still being adjusted began. It's kept out of the history until it's
// finished, since it may yet come to nothing, and recording it would discard what Redo has.
var open_step: Step? = none

// Its draft is shown, but isn't saved until it ends.
var held: Drag? = none

// The screen width that's being looked at. It decides which layout is being painted.
pub var width: Size = 1280

pub live saved = @kept.value
pub live shown = @held?.draft else @saved
pub live regions = @shown.regions
pub live layouts = @shown.layouts
pub live index = @layouts.index_at(@width)
pub live layout = @layouts.all[@index]
pub live grid = @layout.grid
pub live styles = sheet_for(@shown)
pub live is_dragging = @held is not none
pub live is_unreadable = @kept.is_unreadable

pub live can_undo = @open_step is not none or @history.can_undo()
pub live can_redo = @open_step is none and @history.can_redo()

// Makes one change, which is one step for Undo. It calls off any drag that's under way.
pub fn change<E>(make_change: fn(edit Design) fails E) fails E {
  var next = copy @saved
  make_change(edit next)
  save(next)
}

pub fn change_layout(make_change: fn(edit Layout)) {
  change(it => it.change_layout(@index, make_change))
}

// Adjustments in a row make one step, so that Undo doesn't go back a digit at a time. If they end
// where they began, they make none.
pub fn adjust_layout(make_change: fn(edit Layout)) {
  var next = copy @saved
  next.change_layout(@index, make_change)
  save_in_open_step(next)
}

// The next adjustment will begin a step of its own.
pub fn finish_step() {
  if @open_step.take() is some(before) { @history.record(before) }
}

// Returns false if another drag is under way.
pub fn begin_drag(dragger: Dragger) -> Bool {
  if @held is some(held) and held.dragger != dragger { return false }
  @held = Drag { dragger, draft: @saved }
  true
}

// This does nothing if the drag was refused, or has been called off.
pub fn drag(dragger: Dragger, make_change: fn(edit Design)) {
  if edit @held is some(held) and held.dragger == dragger { make_change(edit held.draft) }
}

pub fn end_drag(dragger: Dragger) {
  if @held?.dragger == dragger { save(copy @shown) }
}

pub fn cancel_drag() { @held = none }

fn save(next: Design) {
  finish_step()
  save_in_open_step(next)
  finish_step()
}

fn save_in_open_step(next: Design) {
  cancel_drag()
  if next == @saved { return }
  before = @open_step.take() else this_step()
  if next == before.design {
    @last_made_at = before.made_at
  } else {
    @last_made_at = @width
    @open_step = before
  }

  write(next)
}

fn write(next: Design) {
  @kept.write(next) catch _ {
    forget_history()
    toasts.show(
      "Another tab has changed this design, so your last change wasn’t made.",
      kind: :warning,
    )
  }
}

pub fn step_back() {
  if @is_dragging { return cancel_drag() }
  finish_step()
  var step = this_step()
  if @history.undo(edit step) { restore(step, @last_made_at) }
}

pub fn step_forward() {
  finish_step()
  var step = this_step()
  if @history.redo(edit step) { restore(step, step.made_at) }
}

fn this_step() -> Step { Step { design: @saved, made_at: @last_made_at } }

fn restore(step: Step, screen: Size) {
  look_at(screen)
  @last_made_at = step.made_at
  write(step.design)
}

// After another tab has changed the design, Undo would erase that tab's work.
fn forget_history() {
  cancel_drag()
  @history.clear()
  @open_step = none
}

pub fn look_at(screen: Size) {
  cancel_drag()
  finish_step()
  @width = screen
}
