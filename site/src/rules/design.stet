// A design is the whole document: what gets saved, and what Undo brings back.
import json { Json }
import ./grid { Axis, Cell, RegionId, is_swapped }
import ./layouts { Breakpoint, Layout, Layouts }
import ./regions { Regions }

// Every region is too narrow on a small enough screen, so widths are checked from `narrowest` up.
pub data Design { regions: Regions, layouts: Layouts, narrowest: Breakpoint = 320 }
pub Design is Json

pub fn Design.change_layout(edit self, index: Size, make_change: fn(edit Layout)) {
  claim @regions == old @regions and @narrowest == old @narrowest
  claim @layouts.starts == old @layouts.starts
  claim every other in 0..@layouts.all.size {
    other == index or @layouts.all[other] == (old @layouts).all[other]
  }

  var layout = @layouts.all[index]
  make_change(edit layout)
  @layouts.set(index, layout)
}

// Nothing in the design changes outside the two tracks.
pub fn Design.move_track(edit self, layout: Size, axis: Axis, index: Size, to: Size) {
  spec before = (old @layouts).all[layout]
  claim @regions == old @regions and @narrowest == old @narrowest
  claim @layouts.starts == old @layouts.starts
  claim @layouts.all
    == (old @layouts).all.with_item_at(layout, Layout { ..before, grid: @layouts.all[layout].grid })
  claim is_swapped(before.grid, @layouts.all[layout].grid, axis, index, to)

  @change_layout(layout, it => it.grid.move_track(axis, index, to))
}

// Its paint goes too, or the next region to get this id would inherit that.
pub fn Design.remove_region(edit self, id: RegionId) {
  claim @regions.all == (old @regions).all.filter(region => region.id != id)
  claim @layouts.starts == old @layouts.starts and @narrowest == old @narrowest
  claim every index, layout in (old @layouts).all {
    @layouts.all[index] == Layout { ..layout, grid: layout.grid.without(id) }
  }

  @regions.remove(id)
  for index in 0..@layouts.all.size {
    // The layouts so far have lost its paint, and the rest are untouched.
    invariant every at, layout in (old @layouts).all {
      @layouts.all[at]
        == if at < index { Layout { ..layout, grid: layout.grid.without(id) } } else { layout }
    }

    @change_layout(index, layout => layout.grid = layout.grid.without(id))
  }
}

// Reading JSON tests the rules of each type. This adds that all the paint belongs to some region.
pub fn read_design(text: Str) -> Design? {
  claim if result is some(opened) {
    every layout in opened.layouts.all {
      every cell: Cell {
        if layout.grid.owner(cell) is some(id) { opened.regions.all.any(region => region.id == id) }
      }
    }
  }

  design = try json.try_decode<Design>(text)
  for layout in design.layouts.all {
    if layout.grid.regions().any(id => design.regions.get(id) is none) { return none }
  }

  design
}
