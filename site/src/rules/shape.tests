import ./pictures { grid_of }

test "a block and a single cell are solid" {
  grid = grid_of("b.../.aaa/.aaa")
  expect shape_of(grid, 0) == :solid(Rect { top: 1, left: 1, bottom: 2, right: 3 })
  expect shape_of(grid, 1) == :solid(Rect { top: 0, left: 0, bottom: 0, right: 0 })
  expect shape_of(grid, 2) == :left_out
}

test "an L, a ring, two islands and a diagonal are misshapen" {
  picture = each("a../a../aaa", "aaa/aba/aaa", "aaa/.../aaa", "..a/.a./a..")
  expect shape_of(grid_of(picture), 0) is :misshapen
}
