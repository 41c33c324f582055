import ./pictures { grid_of, picture_of }

test "paint replaces or erases one cell, and stays inside the grid" {
  var grid = grid_of("aa./bbb")
  grid.paint(Cell { row: 0, column: 1 }, 2)
  grid.paint(Cell { row: 1, column: 0 }, none)
  grid.paint(Cell { row: 2, column: -1 }, 2)
  expect picture_of(grid) == "ac./.bb"
}

test "a duplicated track has the same size and paint" {
  var grid = grid_of("ab/cb")
  grid.resize_track(:column, 0, :fixed(200))
  grid.duplicate_track(:column, 0)
  grid.duplicate_track(:row, 1)
  expect picture_of(grid) == "aab/ccb/ccb"
  expect grid.columns == [:fixed(200), :fixed(200), :share(1)]
}

test "a removed track takes its paint with it" {
  var grid = grid_of("abc/def")
  grid.resize_track(:row, 1, :fixed(60))
  grid.remove_track(:column, 1)
  grid.remove_track(:row, 0)
  expect picture_of(grid) == "df"
  expect grid.rows == [:fixed(60)]
}

test "a moved track and its neighbor take their paint and their sizing along" {
  var grid = grid_of("abc/de./fgh")
  grid.resize_track(:column, 1, :share_at_least(2, 300))
  grid.resize_track(:row, 1, :fit(64))
  grid.resize_track(:row, 0, :fixed(50))
  grid.move_track(:column, 1, 2)
  grid.move_track(:row, 1, 0)
  expect picture_of(grid) == "d.e/acb/fhg"
  expect grid.columns == [:share(1), :share(1), :share_at_least(2, 300)]
  expect grid.rows == [:fit(64), :fixed(50), :share(1)]
}

test "a track moves only to a neighbor's place, and nothing wraps around" {
  grid = grid_of("abcd")
  places = [-1, 0, 1, 2, 3, 4]
  expect places.filter(to => grid.can_move_track(:column, 0, to)) == [1]
  expect places.filter(to => grid.can_move_track(:column, 2, to)) == [1, 3]
  expect places.filter(to => grid.can_move_track(:column, 3, to)) == [2]
  expect not places.any(to => grid.can_move_track(:row, 0, to))
}

test "a move is refused if it would bend a solid region, but not for a misshapen one" {
  cases: List<(Text, List<RegionId>)> = [
    ("abb/acc", [1, 2]),
    ("aab/aac", []),
    ("a.a/bbb", []),
    (".aa/..a", []),
    ("a.a/.bb", [1]),
  ]
  (picture, bent) = each(cases)
  grid = grid_of(picture)
  expect grid.bent_by_move(:column, 0, 1).sorted() == bent
  expect grid.can_move_track(:column, 0, 1) == bent.is_empty()
}
