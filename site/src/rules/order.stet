// Compares the order in which regions are read with the order in which they're seen.
import ./grid { Cell, Grid, RegionId, comes_before }
import ./regions { Region, Regions }
import ./shape { is_left_out }

// A region, and the first of its cells that the eye meets.
pub data Stop { region: Region, cell: Cell }

// A step of the reading order that goes backward on the screen.
pub data Jump { from: Region, to: Region }

// The region has this cell, and none that comes before it.
spec fn starts_at(grid: Grid, id: RegionId, start: Cell) -> Bool {
  grid.owner(start) == id and every cell: Cell {
    if comes_before(cell, start) { grid.owner(cell) != id }
  }
}

// The grid shows both regions, and the first starts before the second.
pub spec fn is_ahead(grid: Grid, first: RegionId, second: RegionId) -> Bool {
  any a: Cell {
    any b: Cell {
      starts_at(grid, first, a) and starts_at(grid, second, b) and comes_before(a, b)
    }
  }
}

// No region is seen ahead of one that's read earlier, however far apart they are.
pub spec fn is_in_order(grid: Grid, regions: [Region]) -> Bool {
  every later in 0..regions.size {
    every earlier in 0..later { not is_ahead(grid, regions[later].id, regions[earlier].id) }
  }
}

// What a warning says: `to` is seen before `from`, but read after it.
pub spec fn goes_backward(grid: Grid, regions: [Region], jump: Jump) -> Bool {
  is_ahead(grid, jump.to.id, jump.from.id) and any later in 0..regions.size {
    any earlier in 0..later { regions[earlier] == jump.from and regions[later] == jump.to }
  }
}

// Of the regions that the grid shows, `to` is read straight after `from`, but is seen before it.
pub spec fn is_backward_step(grid: Grid, regions: [Region], jump: Jump) -> Bool {
  shown = regions.filter(region => not is_left_out(grid, region.id))
  is_ahead(grid, jump.to.id, jump.from.id)
    and any at in 1..shown.size { shown[at - 1] == jump.from and shown[at] == jump.to }
}

pub fn order_warnings(grid: Grid, regions: Regions) -> List<Jump> {
  claim result.is_empty() == is_in_order(grid, regions.all)
  claim every jump in result { goes_backward(grid, regions.all, jump) }
  claim every jump: Jump {
    result.has(jump) == is_backward_step(grid, regions.all, jump)
  }

  claim result.all_distinct(jump => jump)

  backward_jumps(reading_path(grid, regions))
}

// The eye takes the rows from the top, and each row from the left.
pub fn Stop.is_seen_before(self, other: Stop) -> Bool {
  claim result == comes_before(@cell, other.cell)

  (@cell.row, @cell.column) < (other.cell.row, other.cell.column)
}

// The regions that the grid shows, in reading order. A hidden one isn't read out, so it's skipped.
pub fn reading_path(grid: Grid, regions: Regions) -> List<Stop> {
  claim result.map(stop => stop.region)
    == regions.all.filter(region => not is_left_out(grid, region.id))
  claim every stop in result { starts_at(grid, stop.region.id, stop.cell) }

  cells = grid.cells()
  var path = List<Stop>()
  for region in regions.all {
    start = cells.first_where(cell => grid.owner(cell) == region.id)
    prove (start is none) == is_left_out(grid, region.id)
    if start is some(cell) { path.push(Stop { region, cell }) }
  }

  path
}

pub fn backward_jumps(path: [Stop]) -> List<Jump> {
  // There's a warning exactly when some two regions, however far apart, are seen out of order.
  claim result.is_empty() == every later in 0..path.size {
    every earlier in 0..later { not path[later].is_seen_before(path[earlier]) }
  }

  // There's one for each step that goes backward, and it names that step's two regions.
  claim every jump: Jump {
    result.has(jump) == any at in 1..path.size {
      jump.from == path[at - 1].region
        and jump.to == path[at].region
        and comes_before(path[at].cell, path[at - 1].cell)
    }
  }

  claim if path.all_distinct(stop => stop.region) { result.all_distinct(jump => jump) }

  var jumps = List<Jump>()
  for at in 1..path.size {
    if path[at].is_seen_before(path[at - 1]) {
      jumps.push(Jump { from: path[at - 1].region, to: path[at].region })
    }
  }

  jumps
}

// Makes the reading order follow this grid. The regions that it hides keep their places.
pub fn read_as_seen(edit regions: Regions, grid: Grid) {
  claim is_permutation(regions.all, old regions.all)

  var unread = reading_path(grid, regions).sorted_by(stop => (stop.cell.row, stop.cell.column))
  shown = grid.regions()
  var wanted = List<RegionId>()
  for region in regions.all {
    wanted.push(if shown.has(region.id) { unread.remove(0).region.id } else { region.id })
  }

  for position, id in wanted { regions.move(id, position) }
}
