import ./pictures { grid_of }

fn three() -> Layouts {
  var layouts = Layouts(Layout { name: "Phone", grid: grid_of("a") })
  layouts.split(1000, "Desktop")
  layouts.split(600, "Tablet")
  layouts
}

fn described(layouts: Layouts) -> List<Text> {
  List.filled_by(layouts.all.size, at => "{layouts.all[at].name}: {layouts.widths(at).label()}")
}

expect described(three()) == ["Phone: 0–599 px", "Tablet: 600–999 px", "Desktop: 1000 px and up"]
expect [0, 599, 600, 999, 1000, 99_999].map(width => three().index_at(width)) == [0, 0, 1, 1, 2, 2]
expect [0, 600, 601, 3841].map(width => three().can_split(width)) == [false, false, true, false]

test "there can be six layouts, and the last can start at 3840" {
  var layouts = three()
  for width in [1, 3839, 3840] {
    expect layouts.can_split(width)
    layouts.split(width, layouts.unused_name())
  }

  expect not layouts.can_split(2000)
}

test "a breakpoint can't reach its neighbors" {
  var layouts = three()
  layouts.move_start(1, 5000)
  expect described(layouts)[1] == "Tablet: 999 px"
  layouts.move_start(1, -5)
  layouts.move_start(2, 5000)
  expect layouts.starts == [0, 1, 3840]
}

test "a neighbor takes over the widths of a removed layout" {
  var layouts = three()
  layouts.remove(1)
  expect described(layouts) == ["Phone: 0–999 px", "Desktop: 1000 px and up"]
  layouts.remove(0)
  expect described(layouts) == ["Desktop: every width"]
}
