// Compares the order in which regions are read with the order in which they're seen.
import ./grid { Cell, Grid, RegionId }
import ./regions { Region, Regions }

// A region, and the first of its cells that the eye meets.
pub data Stop { region: Region, cell: Cell }

// A step of the reading order that goes backward on the screen.
pub data Jump { from: Region, to: Region }

// The eye takes the rows from the top, and each row from the left.
pub fn Stop.is_seen_before(self, other: Stop) -> Bool {
  (@cell.row, @cell.column) < (other.cell.row, other.cell.column)
}

// The regions that the grid shows, in reading order. A hidden one isn't read out, so it's skipped.
pub fn reading_path(grid: Grid, regions: Regions) -> List<Stop> {
  cells = grid.cells()
  regions.all.filter_map(region => {
    Stop { region, cell: try cells.first_where(cell => grid.owner(cell) == region.id) }
  })
}

pub fn backward_jumps(path: [Stop]) -> List<Jump> {
  // There's a warning exactly when some two regions, however far apart, are seen out of order.
  claim result.is_empty() == every later in 0..path.size {
    every earlier in 0..later { not path[later].is_seen_before(path[earlier]) }
  }

  var jumps = List<Jump>()
  for at in 1..path.size {
    if path[at].is_seen_before(path[at - 1]) {
      jumps.push(Jump { from: path[at - 1].region, to: path[at].region })
    }
  }

  jumps
}

// Makes the reading order follow this grid. The regions that it hides keep their places.
pub fn read_as_seen(edit regions: Regions, grid: Grid) {
  var unread = reading_path(grid, regions).sorted_by(stop => (stop.cell.row, stop.cell.column))
  shown = grid.regions()
  var wanted = List<RegionId>()
  for region in regions.all {
    wanted.push(if shown.has(region.id) { unread.remove(0).region.id } else { region.id })
  }

  for position, id in wanted { regions.move(id, position) }
}
