import ./pictures { grid_of }

fn a_to_d() -> Regions {
  var regions = Regions()
  for name in ["a", "b", "c", "d"] { _ = regions.add(name) }
  regions
}

fn jumps_in(picture: Str) -> List<Text> {
  path = reading_path(grid_of(picture), a_to_d())
  backward_jumps(path).map(jump => "{jump.from.name} to {jump.to.name}")
}

test "rows are seen from the top, and each from the left" {
  expect jumps_in("aa/bc/bd").is_empty()
  expect jumps_in(".a/b.").is_empty()
  expect jumps_in("aa/cb/dd") == ["b to c"]
  expect jumps_in("b/a/d/c") == ["a to b", "c to d"]
}

test "hidden regions are passed over" {
  expect jumps_in("..").is_empty()
  expect jumps_in("da") == ["a to d"]
}

test "the reading order can be made to follow a grid" {
  var regions = a_to_d()
  read_as_seen(edit regions, grid_of("da/dc"))
  expect regions.all.map(region => region.name).join("") == "dbac"
}

type Ink = Int where 0 <= it <= 3

test "no jump is left afterward" (paint: [Ink?; 6]) {
  grid = grid_of(".../...").repainted(cell => paint[cell.row * 3 + cell.column])
  var regions = a_to_d()
  read_as_seen(edit regions, grid)
  expect backward_jumps(reading_path(grid, regions)).is_empty()
}
