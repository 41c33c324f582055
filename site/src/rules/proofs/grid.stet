// Why changing a track never bends a region. Each proof about a new rectangle names it.
part of grid

proof fn doubling_keeps_solid(before: Grid, after: Grid, axis: Axis, index: Size, id: RegionId) {
  require index < before.tracks(axis).size < max_tracks
  require is_doubled(before, after, axis, index) and is_solid(before, id)
  claim is_solid(after, id)

  prove every rect: Rect {
    if fills(before, id, rect) { is_solid(after, id) }
  } by {
    read_by_tracks(before, id, rect, axis)
    (first, last) = tracks_of(rect, axis)
    (from, to) = tracks_of(rect, other_axis(axis))
    new_first = if first > index { first + 1 } else { first }
    new_last = if last >= index { last + 1 } else { last }
    solid_by_tracks(after, id, axis, new_first, new_last, from, to)
  }
}

proof fn cutting_never_bends(before: Grid, after: Grid, axis: Axis, index: Size, id: RegionId) {
  require is_cut(before, after, axis, index) and is_solid(before, id)
  claim not is_misshapen(after, id)

  prove every rect: Rect {
    if fills(before, id, rect) { not is_misshapen(after, id) }
  } by {
    read_by_tracks(before, id, rect, axis)
    (first, last) = tracks_of(rect, axis)
    (from, to) = tracks_of(rect, other_axis(axis))
    new_first = if first > index { first - 1 } else { first }
    new_last = if last >= index { last - 1 } else { last }
    solid_by_tracks(after, id, axis, new_first, new_last, from, to)
  }
}

proof fn solid_is_painted(grid: Grid, id: RegionId) {
  require is_solid(grid, id)
  claim not is_left_out(grid, id)

  prove every rect: Rect {
    if fills(grid, id, rect) { not is_left_out(grid, id) }
  } by {
    read_by_tracks(grid, id, rect, :row)
    owned_is_painted(grid, id, Cell { row: rect.top, column: rect.left })
  }
}

proof fn owned_is_painted(grid: Grid, id: RegionId, cell: Cell) {
  require grid.has(cell) and grid.owner(cell) == id
  claim not is_left_out(grid, id)
}

spec fn tracks_of(rect: Rect, axis: Axis) -> (Int, Int) {
  if axis is :row { (rect.top, rect.bottom) } else { (rect.left, rect.right) }
}

// The region has just the positions `from..=to` of the tracks `first..=last`.
spec fn spans(
  grid: Grid,
  id: RegionId,
  axis: Axis,
  first: Int,
  last: Int,
  from: Int,
  to: Int,
) -> Bool {
  0 <= first
    and last < max_tracks
    and 0 <= from <= to < max_tracks
    and every track in 0..max_tracks {
      every position in 0..max_tracks {
        (owner_along(grid, axis, track, position) == id)
          == (first <= track <= last and from <= position <= to)
      }
    }
}

proof fn read_by_tracks(grid: Grid, id: RegionId, rect: Rect, axis: Axis) {
  require fills(grid, id, rect)

  (tracks, positions) = (tracks_of(rect, axis), tracks_of(rect, other_axis(axis)))
  claim spans(grid, id, axis, tracks.0, tracks.1, positions.0, positions.1)

  (first, last) = (rect.first(), rect.last())
  prove (grid.owner(first) == id) == rect.has(first)
  prove (grid.owner(last) == id) == rect.has(last)
  prove rect.fits(grid)
  prove every track in 0..max_tracks {
    every position in 0..max_tracks {
      (owner_along(grid, axis, track, position) == id)
        == (tracks.0 <= track <= tracks.1 and positions.0 <= position <= positions.1)
    }
  } by {
    cell = if axis is :row {
      Cell { row: track, column: position }
    } else {
      Cell { row: position, column: track }
    }

    prove owner_along(grid, axis, track, position) == grid.owner(cell)
    prove (grid.owner(cell) == id) == rect.has(cell)
  }
}

proof fn solid_by_tracks(
  grid: Grid,
  id: RegionId,
  axis: Axis,
  first: Int,
  last: Int,
  from: Int,
  to: Int,
) {
  require spans(grid, id, axis, first, last, from, to)
  claim if first <= last { is_solid(grid, id) } else { is_left_out(grid, id) }

  prove every cell: Cell {
    grid.owner(cell)
      == if axis is :row {
        owner_along(grid, axis, cell.row, cell.column)
      } else {
        owner_along(grid, axis, cell.column, cell.row)
      }
  }

  if first <= last {
    match axis {
      :row => prove fills(grid, id, Rect { top: first, bottom: last, left: from, right: to })
      :column => prove fills(grid, id, Rect { top: from, bottom: to, left: first, right: last })
    }
  }
}
