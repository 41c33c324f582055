// The rows and columns of one layout, and the region that's painted in each cell.
import json { Json }
import ./shape { Rect, fills, is_left_out, is_misshapen, is_solid, shape_of }
import ./track { Track }

part proofs/grid

pub const max_tracks = 12

pub type RegionId = Int
pub type Axis = row | column
pub data Cell { row: Int, column: Int }

pub fn Cell.moved(self, down: Int, across: Int) -> Cell {
  Cell { row: @row + down, column: @column + across }
}

// The rows go from the top, and each row from the left.
pub spec fn comes_before(a: Cell, b: Cell) -> Bool {
  a.row < b.row or (a.row == b.row and a.column < b.column)
}

// A column can't fit its content, since its width couldn't then be checked.
pub fn suits(track: Track, axis: Axis) -> Bool {
  match track {
    :fixed(_) | :share(_) => true
    :share_at_least(_, _) => axis is :column
    :fit(_) => axis is :row
  }
}

pub type Grid {
  pub readonly columns: List<Track>,
  pub readonly rows: List<Track>,
  pub readonly owners: List<List<RegionId?>>,
}
  claim 1 <= @columns.size <= max_tracks and 1 <= @rows.size <= max_tracks
  claim @owners.size == @rows.size
  claim every line in @owners { line.size == @columns.size }
  claim every column in @columns { suits(column, :column) }
  claim every row in @rows { suits(row, :row) }

pub Grid is Json

pub fn Grid.new(take columns: List<Track>, take rows: List<Track>) -> Grid {
  require 1 <= columns.size <= max_tracks and 1 <= rows.size <= max_tracks
  require every column in columns { suits(column, :column) }
  require every row in rows { suits(row, :row) }
  claim every cell: Cell { result.owner(cell) is none }

  owners = List.filled(rows.size, List<RegionId?>.filled(columns.size, none))
  Grid { columns, rows, owners }
}

pub fn Grid.tracks(self, axis: Axis) -> [Track] {
  if axis is :row { @rows } else { @columns }
}

pub fn Grid.is_full(self, axis: Axis) -> Bool { @tracks(axis).size == max_tracks }

pub fn Grid.has(self, cell: Cell) -> Bool {
  0 <= cell.row < @rows.size and 0 <= cell.column < @columns.size
}

// Returns none for a cell that's empty or outside the grid.
pub fn Grid.owner(self, cell: Cell) -> RegionId? {
  if @has(cell) { @owners[cell.row][cell.column] } else { none }
}

// Lists the cells a row at a time.
pub fn Grid.cells(self) -> List<Cell> {
  claim every cell: Cell { result.has(cell) == @has(cell) }
  claim result.size == @rows.size * @columns.size
  claim every later in 0..result.size {
    every earlier in 0..later { comes_before(result[earlier], result[later]) }
  }

  var cells = List<Cell>()
  for row in 0..@rows.size {
    for column in 0..@columns.size { cells.push(Cell { row, column }) }
  }

  cells
}

// Painting with none erases, and painting outside the grid does nothing.
pub fn Grid.paint(edit self, cell: Cell, owner: RegionId?) {
  claim @columns == old @columns and @rows == old @rows
  claim every other: Cell {
    @owner(other) == if other == cell and @has(cell) { owner } else { (old self).owner(other) }
  }

  if @has(cell) { @owners[cell.row][cell.column] = owner }
}

// A grid with the same tracks, in which every cell has been painted afresh.
pub fn Grid.repainted(self, owner_of: fn(Cell) -> RegionId?) -> Grid {
  owners = List.filled_by(@rows.size, row => {
    List.filled_by(@columns.size, column => owner_of(Cell { row, column }))
  })

  Grid { ..copy self, owners }
}

pub fn Grid.without(self, id: RegionId) -> Grid {
  claim result.columns == @columns and result.rows == @rows
  claim every cell: Cell {
    if @owner(cell) == id { result.owner(cell) is none } else { result.owner(cell) == @owner(cell) }
  }

  @repainted(cell => if @owner(cell) == id { none } else { @owner(cell) })
}

// The regions that have at least one cell.
pub fn Grid.regions(self) -> Set<RegionId> {
  claim every cell: Cell {
    if @owner(cell) is some(id) { result.has(id) }
  }

  Set.of(@cells().filter_map(cell => @owner(cell)))
}

spec fn other_axis(axis: Axis) -> Axis {
  if axis is :row { :column } else { :row }
}

// The owner of the cell at `position` along one row or column. It's none outside the grid.
spec fn owner_along(grid: Grid, axis: Axis, track: Int, position: Int) -> RegionId? {
  (row, column) = if axis is :row { (track, position) } else { (position, track) }
  is_inside = 0 <= row < grid.rows.size and 0 <= column < grid.columns.size
  if is_inside { grid.owners[row][column] } else { none }
}

// The paint is the same, except that this track's is there twice.
spec fn is_doubled(before: Grid, after: Grid, axis: Axis, index: Size) -> Bool {
  every track in 0..max_tracks {
    every position in 0..max_tracks {
      owner_along(after, axis, track, position)
        == owner_along(before, axis, if track > index { track - 1 } else { track }, position)
    }
  }
}

// The paint is the same, except that this track's has gone.
spec fn is_cut(before: Grid, after: Grid, axis: Axis, index: Size) -> Bool {
  every track in 0..max_tracks {
    every position in 0..max_tracks {
      owner_along(after, axis, track, position)
        == owner_along(before, axis, if track >= index { track + 1 } else { track }, position)
    }
  }
}

// These two tracks have exchanged their sizing and their paint, and all else is the same.
pub spec fn is_swapped(before: Grid, after: Grid, axis: Axis, a: Size, b: Size) -> Bool {
  after.tracks(axis) == before.tracks(axis).swapped(a, b)
    and after.tracks(other_axis(axis)) == before.tracks(other_axis(axis))
    and every track in 0..max_tracks {
      every position in 0..max_tracks {
        source = if track == a { b } else if track == b { a } else { track }
        owner_along(after, axis, track, position) == owner_along(before, axis, source, position)
      }
    }
}

spec fn cell_count(grid: Grid, id: RegionId) -> Int {
  grid.owners.sum(line => line.count(owner => owner == id))
}

pub fn Grid.resize_track(edit self, axis: Axis, index: Size, track: Track) {
  require index < @tracks(axis).size and suits(track, axis)
  claim @tracks(axis) == (old self).tracks(axis).with_item_at(index, track)
  claim @tracks(other_axis(axis)) == (old self).tracks(other_axis(axis))
  claim @owners == old @owners

  match axis {
    :row => @rows[index] = track
    :column => @columns[index] = track
  }
}

// The new track copies the paint as well as the size, so the regions that cross it stay whole.
pub fn Grid.duplicate_track(edit self, axis: Axis, index: Size) {
  require index < @tracks(axis).size < max_tracks

  spec before = (old self).tracks(axis)
  claim @tracks(axis) == before[..index + 1] + before[index..]
  claim @tracks(other_axis(axis)) == (old self).tracks(other_axis(axis))
  claim is_doubled(old self, self, axis, index)
  claim every id: RegionId {
    if is_solid(old self, id) { is_solid(self, id) }
  } by {
    doubling_keeps_solid(old self, self, axis, index, id)
  }

  match axis {
    :row => {
      @rows.insert(index, @rows[index])
      @owners.insert(index, @owners[index])
    }
    :column => {
      @columns.insert(index, @columns[index])
      for edit line in @owners { line.insert(index, line[index]) }
    }
  }
}

pub fn Grid.remove_track(edit self, axis: Axis, index: Size) {
  require index < @tracks(axis).size and @tracks(axis).size > 1
  claim @tracks(axis) == (old self).tracks(axis).without(index)
  claim @tracks(other_axis(axis)) == (old self).tracks(other_axis(axis))
  claim is_cut(old self, self, axis, index)

  // A solid region is never bent, though one that lay wholly in this track is now left out.
  claim every id: RegionId {
    if is_solid(old self, id) { not is_misshapen(self, id) }
  } by {
    cutting_never_bends(old self, self, axis, index, id)
  }

  match axis {
    :row => {
      _ = @rows.remove(index)
      _ = @owners.remove(index)
    }
    :column => {
      _ = @columns.remove(index)
      for edit line in @owners { _ = line.remove(index) }
    }
  }
}

fn Grid.swapped(self, axis: Axis, a: Size, b: Size) -> Grid {
  require a < @tracks(axis).size and b < @tracks(axis).size
  claim is_swapped(self, result, axis, a, b)

  var after = copy self
  match axis {
    :row => {
      after.rows.swap(a, b)
      after.owners.swap(a, b)
    }
    :column => {
      after.columns.swap(a, b)
      for edit line in after.owners { line.swap(a, b) }
    }
  }

  after
}

fn is_solid_in(grid: Grid, id: RegionId) -> Bool {
  claim result == is_solid(grid, id)

  shape_of(grid, id) is :solid(_)
}

// The solid regions that wouldn't be solid if this track changed places with the one at `to`.
pub fn Grid.bent_by_move(self, axis: Axis, index: Size, to: Size) -> List<RegionId> {
  require index < @tracks(axis).size and to < @tracks(axis).size
  claim every id: RegionId {
    result.has(id) == (is_solid(self, id) and not is_solid(@swapped(axis, index, to), id))
  }

  (painted, after) = (@regions(), @swapped(axis, index, to))
  prove every id: RegionId {
    if is_solid(self, id) { painted.has(id) }
  } by {
    solid_is_painted(self, id)
  }

  painted.into_list().filter(id => is_solid_in(self, id) and not is_solid_in(after, id))
}

pub fn Grid.are_neighbors(self, axis: Axis, index: Size, other: Int) -> Bool {
  count = @tracks(axis).size
  index < count and 0 <= other < count and (other - index).abs() == 1
}

// A track moves one place, and never in a way that would bend a solid region.
pub fn Grid.can_move_track(self, axis: Axis, index: Size, to: Int) -> Bool {
  spec count = @tracks(axis).size
  claim result
    == (index < count
      and 0 <= to < count
      and (to == index - 1 or to == index + 1)
      and every id: RegionId {
        if is_solid(self, id) { is_solid(@swapped(axis, index, to), id) }
      })

  @are_neighbors(axis, index, to) and @bent_by_move(axis, index, to).is_empty()
}

pub fn Grid.move_track(edit self, axis: Axis, index: Size, to: Size) {
  require @can_move_track(axis, index, to)
  claim is_swapped(old self, self, axis, index, to)

  // No paint and no size is lost, and no region is bent.
  claim every id: RegionId { cell_count(self, id) == cell_count(old self, id) }
  claim is_permutation(@tracks(axis), (old self).tracks(axis))
  claim every id: RegionId {
    if is_solid(old self, id) { is_solid(self, id) }
  }

  self = @swapped(axis, index, to)
}
