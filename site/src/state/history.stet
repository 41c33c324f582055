// The steps that Undo and Redo go through. The editor reports each edit here, and it's the editor
// that puts a step's design back.
import extra/undo
import ../rules/design { Design }

// `made_at` is the screen width that was in view for the edit that led to this design.
data Step { design: Design, made_at: Size }

// Undo and Redo go to the width at which a step was made, so that they show what they change.
pub data Destination { design: Design, width: Size }

var finished = undo.History<Step>.new()
var last_made_at: Size = 0

// Where the step that's still being adjusted began. It's kept apart until it's finished, since it
// may yet come to nothing, and recording it would discard what Redo has.
var open_step: Step? = none

pub live can_undo = @open_step is not none or @finished.can_undo()
pub live can_redo = @open_step is none and @finished.can_redo()

// Adds an edit to the open step, or opens one. A step that's back where it began is dropped.
pub fn note_edit(from: Design, to: Design, width: Size) {
  start = @open_step.take() else step_at(from)
  if to == start.design {
    @last_made_at = start.made_at
  } else {
    @last_made_at = width
    @open_step = start
  }
}

// The next edit will begin a step of its own.
pub fn finish_step() {
  if @open_step.take() is some(start) { @finished.record(start) }
}

pub fn back_from(current: Design) -> Destination? {
  finish_step()
  var step = step_at(current)
  if not @finished.undo(edit step) { return none }
  width = @last_made_at
  @last_made_at = step.made_at
  Destination { design: step.design, width }
}

pub fn forward_from(current: Design) -> Destination? {
  finish_step()
  var step = step_at(current)
  if not @finished.redo(edit step) { return none }
  @last_made_at = step.made_at
  Destination { design: step.design, width: step.made_at }
}

pub fn forget() {
  @finished.clear()
  @open_step = none
}

fn step_at(current: Design) -> Step { Step { design: current, made_at: @last_made_at } }
