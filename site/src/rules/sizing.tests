import ./grid { Grid }

// Of the screen, 2 * 15 + 2 * 10 + 200 = 250 pixels are reserved.
fn layout() -> Layout {
  grid = Grid([:fixed(200), :share(2), :share(1)], [:share(1)])
  Layout { name: "Tablet", grid, gap: 10, margin: 15 }
}

fn columns(left: Int, right: Int) -> Sizing {
  sizing_of(layout(), Rect { top: 0, left, bottom: 0, right })
}

const tablet = Widths { from: 600, until: 1000 }

test "a region has its columns and the gaps between them" {
  expect columns(0, 0).width_at(850) == 200
  expect columns(1, 1).width_at(850) == 400
  expect columns(0, 1).width_at(850) == 610
  expect columns(0, 2).width_at(850) == 820
  expect columns(1, 2).width_at(100) == 10
}

test "a sharing region is too narrow up to the first screen that's wide enough" {
  // At 701 it has 300.67 pixels, and at 702 it has 301.33.
  expect columns(1, 1).too_narrow(301, tablet) == Widths { from: 600, until: 702 }
  expect columns(1, 1).too_narrow(233, tablet) is none
  expect columns(1, 1).too_narrow(900, tablet) == tablet
}

test "a fixed region is too narrow everywhere or nowhere" {
  desktop = Widths { from: 1000, until: none }
  expect columns(0, 0).too_narrow(200, desktop) is none
  expect columns(0, 0).too_narrow(201, desktop) == desktop
}

expect overflowing(layout(), Widths { from: 200, until: 600 }) == Widths { from: 200, until: 250 }
expect overflowing(layout(), Widths { from: 250, until: 600 }) is none
