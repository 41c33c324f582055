test "each track gets 11 percent, and the rest goes by its size" {
  edges = edges_of([:fixed(100), :share(1), :share(2)], 1000)
  expect edges.map(edge => edge.to_fixed(1)) == ["0.0", "17.7", "48.8", "100.0"]
  expect [-1.0, 0.0, 17.0, 18.0, 99.0, 101.0].map(x => track_at(edges, x)) == [-1, 0, 0, 1, 2, 3]
}

test "fitting rows are drawn with some content, even if none has a least height" {
  expect edges_of([:fit(0), :fit(0)], 800) == [0.0, 50.0, 100.0]
  expect edges_of([:fit(0), :fit(96)], 800).map(edge => edge.to_fixed(1))
    == ["0.0", "37.0", "100.0"]
}

test "a sharing column is drawn wider only if its least width is more than its share" {
  expect edges_of([:share_at_least(1, 400), :share(1)], 1000) == [0.0, 50.0, 100.0]
  expect edges_of([:share_at_least(1, 1000), :share(1)], 1000)[1].to_fixed(1) == "63.0"
}

test "a line has a cell at each step" {
  line = cells_along(Cell { row: 1, column: 3 }, Cell { row: 0, column: 0 })
  expect line.map(cell => (cell.row, cell.column)) == [(1, 3), (1, 2), (0, 1), (0, 0)]
}
