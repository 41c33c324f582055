// Finds the smallest change that turns a misshapen region into one solid rectangle.
import ./grid { Cell, Grid, RegionId }
import ./regions { Region }
import ./shape { Rect, fills, is_left_out, is_misshapen, is_solid, shape_of }
import ./words { listed }

// The grid once the region has been given the whole rectangle, and erased everywhere else.
pub fn reshaped(grid: Grid, id: RegionId, rect: Rect) -> Grid {
  claim result.columns == grid.columns and result.rows == grid.rows
  claim if rect.fits(grid) { fills(result, id, rect) }
  claim every cell: Cell {
    if not rect.has(cell) and grid.owner(cell) != id { result.owner(cell) == grid.owner(cell) }
  }

  // What it gives up is left empty, and isn't handed to another region.
  claim every cell: Cell {
    if not rect.has(cell) and grid.owner(cell) == id { result.owner(cell) is none }
  }

  grid.repainted(cell => {
    if rect.has(cell) { id } else if grid.owner(cell) == id { none } else { grid.owner(cell) }
  })
}

// Whether reshaping the region to this rectangle adds the cell to it, or takes the cell from it.
fn is_changed(grid: Grid, id: RegionId, rect: Rect, cell: Cell) -> Bool {
  rect.has(cell) != (grid.owner(cell) == id)
}

// A repair mustn't wipe out another region or bend a solid one. Otherwise two repairs could go on
// undoing each other forever.
spec fn is_harmed(before: Grid, after: Grid, id: RegionId) -> Bool {
  (not is_left_out(before, id) and is_left_out(after, id))
    or (is_solid(before, id) and not is_solid(after, id))
}

fn spares(before: Grid, after: Grid, id: RegionId) -> Bool {
  claim if not is_left_out(before, id) { result == not is_harmed(before, after, id) }

  match shape_of(after, id) {
    :solid(_) => true
    :misshapen => shape_of(before, id) is :misshapen
    :left_out => shape_of(before, id) is :left_out
  }
}

pub fn is_harmless(grid: Grid, id: RegionId, rect: Rect) -> Bool {
  // It's no stricter than that either, or a smaller repair could be passed over.
  claim result == every other: RegionId {
    other == id or not is_harmed(grid, reshaped(grid, id, rect), other)
  }

  after = reshaped(grid, id, rect)
  grid.regions().all(other => other == id or spares(grid, after, other))
}

// A region can always shrink to one of its own cells, since that takes nothing from another.
proof fn shrinking_is_harmless(grid: Grid, id: RegionId, kept: Cell) {
  require grid.owner(kept) == id

  spec rect = Rect.between(kept, kept)
  claim rect.fits(grid) and is_harmless(grid, id, rect)

  spec after = reshaped(grid, id, rect)
  prove every other: RegionId {
    if other != id { not is_harmed(grid, after, other) }
  }
}

// Of the harmless rectangles, this returns the one that changes the fewest cells. A tie goes to the
// larger one, which keeps more of what was painted.
pub fn smallest_repair(grid: Grid, id: RegionId) -> Rect? {
  claim if not is_left_out(grid, id) { result is not none }
  claim if result is some(best) { best.fits(grid) and is_harmless(grid, id, best) }
  claim every rect: Rect {
    if rect.fits(grid) and is_harmless(grid, id, rect) {
      result is some(best)
        and cost(grid, id, best, grid.cells()) <= cost(grid, id, rect, grid.cells())
    }
  }

  cells = grid.cells()
  largest_first = all_rects(grid).sorted_by(rect => -rect.area())
  cheapest_first = largest_first.sorted_by(rect => cost(grid, id, rect, cells))

  // The search can't come up empty, since any one of the region's own cells would do.
  spec kept = cells.first_where(cell => grid.owner(cell) == id)
  prove if kept is some(cell) { cheapest_first.has(Rect.between(cell, cell)) }
  prove if kept is some(cell) {
    if is_harmless(grid, id, Rect.between(cell, cell)) returns answer { answer }
  } by {
    if kept is some(cell) { shrinking_is_harmless(grid, id, cell) }
  }

  cheapest_first.first_where(rect => is_harmless(grid, id, rect))
}

// A repair as it's offered: the cells that the region gains and loses, and the grid afterward.
pub data Repair { rect: Rect, added: List<Cell>, erased: List<Cell>, after: Grid }

pub fn repair_for(grid: Grid, id: RegionId) -> Repair? {
  claim result?.rect == smallest_repair(grid, id)
  claim if result is some(offer) {
    offer.after == reshaped(grid, id, offer.rect) and fills(offer.after, id, offer.rect)
  }

  // A misshapen region always gets an offer, and there's always something to say about it.
  claim if is_misshapen(grid, id) {
    result is some(offer) and offer.added.size + offer.erased.size > 0
  }

  // The cells that are counted and outlined are those that it really gains and loses.
  claim if result is some(offer) {
    every cell: Cell {
      offer.added.has(cell) == (grid.owner(cell) != id and offer.after.owner(cell) == id)
        and offer.erased.has(cell) == (grid.owner(cell) == id and offer.after.owner(cell) != id)
    }
  }

  claim if result is some(offer) {
    offer.added.all_distinct(cell => cell) and offer.erased.all_distinct(cell => cell)
  }

  rect = try smallest_repair(grid, id)
  changed = grid.cells().filter(cell => is_changed(grid, id, rect, cell))
  prove grid.cells().all_distinct(cell => cell)
  prove changed.all_distinct(cell => cell)
  prove if changed.is_empty() { fills(grid, id, rect) }
  Repair {
    rect,
    added: changed.filter(cell => rect.has(cell)),
    erased: changed.filter(cell => not rect.has(cell)),
    after: reshaped(grid, id, rect),
  }
}

pub fn Repair.summary(self) -> Text {
  var parts = List<Text>()
  if not @added.is_empty() { parts.push("adds {@added.size.with_noun("cell", "cells")}") }
  if not @erased.is_empty() {
    parts.push("erases {@erased.size.with_noun("cell", "cells")}")
  }

  parts.join(" and ")
}

// How many cells a repair takes from another region.
pub data Loss { region: Region, cells: Int }

// `grid` is the one that the repair was offered for. The losses are in the order of `regions`.
pub fn Repair.losses(self, grid: Grid, regions: [Region]) -> List<Loss> {
  regions
    .filter(region => @taken_from(grid, region.id) > 0)
    .map(region => Loss { region, cells: @taken_from(grid, region.id) })
}

fn Repair.taken_from(self, grid: Grid, other: RegionId) -> Int {
  grid.cells().count(cell => grid.owner(cell) == other and @added.has(cell))
}

spec fn cells_lost(before: Grid, after: Grid, id: RegionId) -> Int {
  before.cells().count(cell => before.owner(cell) == id and after.owner(cell) != id)
}

// A repair takes from other regions exactly the cells that it says it takes.
pub proof fn losses_are_exact(grid: Grid, id: RegionId, regions: [Region], offer: Repair) {
  require repair_for(grid, id) == offer

  spec losses = offer.losses(grid, regions)
  claim every loss in losses { loss.cells == cells_lost(grid, offer.after, loss.region.id) }
  claim losses.map(loss => loss.region)
    == regions.filter(other => other.id != id and cells_lost(grid, offer.after, other.id) > 0)

  prove every other: RegionId {
    offer.taken_from(grid, other)
      == if other == id { 0 } else { cells_lost(grid, offer.after, other) }
  }
}

// Gives a phrase such as "2 cells from header, 1 cell from menu and 1 cell from sidebar".
pub fn describe_losses(losses: [Loss]) -> Text? {
  listed(losses.map(it => "{it.cells.with_noun("cell", "cells")} from {it.region.name}"))
}

fn cost(grid: Grid, id: RegionId, rect: Rect, cells: [Cell]) -> Int {
  claim if rect.fits(grid) and reshaped(grid, id, rect) returns after {
    result == cells.count(cell => after.owner(cell) != grid.owner(cell))
  }

  cells.count(cell => is_changed(grid, id, rect, cell))
}

fn all_rects(grid: Grid) -> List<Rect> {
  claim every rect: Rect { result.has(rect) == rect.fits(grid) }

  cells = grid.cells()
  var rects = List<Rect>()
  for done, first in cells {
    invariant every rect: Rect {
      rects.has(rect) == (cells[..done].has(rect.first()) and cells.has(rect.last()))
    }

    for last in cells {
      if first.row <= last.row and first.column <= last.column {
        rects.push(Rect.between(first, last))
      }
    }
  }

  rects
}
