import ./pictures { grid_of, picture_of }

fn repaired(grid: Grid, id: RegionId) -> Grid {
  reshaped(grid, id, smallest_repair(grid, id) else panic("a painted region has a repair"))
}

fn repair_a(picture: Str) -> Text { picture_of(repaired(grid_of(picture), 0)) }

test "a hole is filled, and a stray cell is dropped" {
  expect repair_a("aaa/a.a/aaa") == "aaa/aaa/aaa"
  expect repair_a("aa../aa../...a") == "aa../aa../...."
  expect repair_a("aaa./a.a./aaaa") == "aaa./aaa./aaa."
}

test "an offer says how many cells it adds and erases" {
  expect repair_for(grid_of("aaa/a.a/aaa"), 0)?.summary() == "adds 1 cell"
  expect repair_for(grid_of("aa../aa../...a"), 0)?.summary() == "erases 1 cell"
  expect repair_for(grid_of("aaa.a/a.a../aaa.a"), 0)?.summary() == "adds 1 cell and erases 2 cells"
}

test "a tie goes to the larger rectangle" { expect repair_a("a./aa") == "aa/aa" }

test "a cell is taken back from a neighbor that spilled over" {
  expect repair_a("bba/baa") == "baa/baa"
}

test "a neighbor is neither wiped out nor bent, even if that would be cheaper" {
  expect repair_a("aaaa/abaa/aaaa") == "..aa/.baa/..aa"
  expect repair_a("aaa./aaa./aabb/..bb") == "aaa./aaa./..bb/..bb"
}

type Ink = Int where 0 <= it <= 3

test "one repair for each misshapen region mends any grid" (paint: [Ink?; 12]) {
  before = grid_of("..../..../....").repainted(cell => paint[cell.row * 4 + cell.column])
  var grid = copy before
  for id in 0..=3 {
    if shape_of(grid, id) is :misshapen { grid = repaired(grid, id) }
  }

  for id in before.regions() { expect shape_of(grid, id) is :solid(_) }
}

test "a checkerboard on the largest grid has a repair" {
  board = List.filled(6, "abababababab/babababababa").join("/")
  expect shape_of(repaired(grid_of(board), 0), 0) is :solid(_)
}
