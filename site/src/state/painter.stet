// The tool and the region in hand, and the stroke that's being painted.
import ../rules/geometry { cells_along }
import ../rules/grid { Cell, RegionId }
import ../rules/shape { Rect }
import ./editor

pub table Tool | label: Str | hint: Str {
  brush        | "Brush"    | "Paints the cells that you cross"
  box          | "Box"      | "Fills the rectangle that you drag"
  eraser       | "Eraser"   | "Empties the cells that you cross"
}

data Stroke { pointer: Int, first: Cell, last: Cell }

pub var tool = Tool.brush
var chosen: RegionId = 0
var stroke: Stroke? = none

// The chosen region may have been removed, or its adding undone.
pub live region = editor.regions.get(@chosen) else editor.regions.all.first()
live ink: RegionId? = if @tool is :eraser { none } else { @region?.id }

pub fn pick_tool(picked: Tool) {
  cancel()
  @tool = picked
}

pub fn pick_region(id: RegionId) {
  @chosen = id
  if @tool is :eraser { pick_tool(:brush) }
}

pub fn pick_next_region() {
  all = editor.regions.all
  at = all.find_where(other => @region?.id == other.id) else return
  pick_region(all[(at + 1) % all.size].id)
}

pub fn dab(cell: Cell) {
  owner = @ink
  editor.change_layout(it => it.grid.paint(cell, owner))
}

pub fn press(pointer: Int, cell: Cell) {
  if not editor.begin_drag(:stroke(pointer)) { return }
  extend(Stroke { pointer, first: cell, last: cell }, cell)
}

pub fn move(pointer: Int, cell: Cell) {
  so_far = @stroke else return
  if so_far.pointer == pointer and so_far.last != cell { extend(so_far, cell) }
}

pub fn release(pointer: Int) {
  if @stroke?.pointer != pointer { return }
  @stroke = none
  editor.end_drag(:stroke(pointer))
}

pub fn interrupt(pointer: Int) {
  if @stroke?.pointer == pointer { cancel() }
}

pub fn cancel() {
  if @stroke.take() is not none { editor.cancel_drag() }
}

fn extend(so_far: Stroke, to: Cell) {
  (index, owner) = (editor.index, @ink)
  var painted = editor.grid
  if @tool is :box {
    // A box starts from the saved grid each time, so that it can shrink again.
    before = editor.saved.layouts.all[index].grid
    box = Rect.between(so_far.first, to)
    painted = before.repainted(cell => if box.has(cell) { owner } else { before.owner(cell) })
  } else {
    for cell in cells_along(so_far.last, to) { painted.paint(cell, owner) }
  }

  editor.drag(
    :stroke(so_far.pointer),
    it => it.change_layout(index, layout => layout.grid = painted),
  )
  @stroke = Stroke { ..so_far, last: to }
}
