test "a track that's made fixed has a first size, unless it's a row with a least height" {
  expect changed_to(:share(3), :fixed, :row) == :fixed(80)
  expect changed_to(:fit(0), :fixed, :row) == :fixed(80)
  expect changed_to(:fit(1), :fixed, :row) == :fixed(1)
  expect changed_to(:share_at_least(2, 300), :fixed, :column) == :fixed(200)
}

test "a row that's made to fit starts at its fixed size, or else at 0" {
  expect changed_to(:fixed(72), :fitting, :row) == :fit(72)
  expect changed_to(:share(3), :fitting, :row) == :fit(0)
}

test "a track that's made to share has one share, and no least size" {
  expect changed_to(:fixed(220), :sharing, :column) == :share(1)
  expect changed_to(:fit(96), :sharing, :row) == :share(1)
}
