import ./pictures { grid_of, picture_of }

test "paint replaces or erases one cell, and stays inside the grid" {
  var grid = grid_of("aa./bbb")
  grid.paint(Cell { row: 0, column: 1 }, 2)
  grid.paint(Cell { row: 1, column: 0 }, none)
  grid.paint(Cell { row: 2, column: -1 }, 2)
  expect picture_of(grid) == "ac./.bb"
}

test "a duplicated track has the same size and paint" {
  var grid = grid_of("ab/cb")
  grid.resize_track(:column, 0, :fixed(200))
  grid.duplicate_track(:column, 0)
  grid.duplicate_track(:row, 1)
  expect picture_of(grid) == "aab/ccb/ccb"
  expect grid.columns == [:fixed(200), :fixed(200), :share(1)]
}

test "a removed track takes its paint with it" {
  var grid = grid_of("abc/def")
  grid.resize_track(:row, 1, :fixed(60))
  grid.remove_track(:column, 1)
  grid.remove_track(:row, 0)
  expect picture_of(grid) == "df"
  expect grid.rows == [:fixed(60)]
}
