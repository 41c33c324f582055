import random
import ./grid { Grid }
import ./layouts { PageWidth }

// Of the screen, 2 * 15 + 2 * 10 + 200 = 250 pixels are reserved.
fn layout() -> Layout {
  grid = Grid([:fixed(200), :share(2), :share(1)], [:share(1)])
  Layout { name: "Tablet", grid, gap: 10, margin: 15 }
}

fn across(left: Int, right: Int) -> Rect { Rect { top: 0, left, bottom: 0, right } }

const tablet = Widths { from: 600, until: 1000 }

test "a region has its columns and the gaps between them" {
  expect width_at(layout(), across(0, 0), 850) == 200
  expect width_at(layout(), across(1, 1), 850) == 400
  expect width_at(layout(), across(0, 1), 850) == 610
  expect width_at(layout(), across(0, 2), 850) == 820
  expect width_at(layout(), across(1, 2), 100) == 10
}

test "a sharing region is too narrow up to the first screen that's wide enough" {
  // At 701 it has 300.67 pixels, and at 702 it has 301.33.
  expect too_narrow(layout(), across(1, 1), 301, tablet) == Widths { from: 600, until: 702 }
  expect too_narrow(layout(), across(1, 1), 233, tablet) is none
  expect too_narrow(layout(), across(1, 1), 900, tablet) == tablet
}

test "a fixed region is too narrow everywhere or nowhere" {
  desktop = Widths { from: 1000, until: none }
  expect too_narrow(layout(), across(0, 0), 200, desktop) is none
  expect too_narrow(layout(), across(0, 0), 201, desktop) == desktop
}

expect overflowing(layout(), Widths { from: 200, until: 600 }) == Widths { from: 200, until: 250 }
expect overflowing(layout(), Widths { from: 250, until: 600 }) is none

test "a maximum ends a region's growth, and can leave it too narrow for good" {
  expect width_at(Layout { ..layout(), max_width: 850 }, across(1, 1), each(850, 5000)) == 400
  (most, until) = each((702, 702), (701, 1000), (1, 1000))
  expect too_narrow(Layout { ..layout(), max_width: most }, across(1, 1), 301, tablet)
    == Widths { from: 600, until }
}

test "a grid that's wider than its maximum fits no screen" {
  (exact, short) = (Layout { ..layout(), max_width: 250 }, Layout { ..layout(), max_width: 249 })
  expect overflowing(exact, tablet) is none and exceeded_maximum(exact) is none
  expect overflowing(short, tablet) == tablet and exceeded_maximum(short) == 249
}

fn bare(take columns: List<Track>) -> Layout {
  Layout { name: "Bare", grid: Grid(columns, [:share(1)]), gap: 0, margin: 0 }
}

test "holding one column at its least width can bring another down to its own" {
  three = bare([:share_at_least(1, 300), :share_at_least(1, 210), :share(2)])
  screen_and_widths = each((900, [300, 210, 390]), (1020, [300, 240, 480]), (400, [300, 210, 0]))
  expect [0, 1, 2].map(at => width_at(three, across(at, at), screen_and_widths.0))
    == screen_and_widths.1
  expect too_narrow(three, across(2, 2), 400, tablet) == Widths { from: 600, until: 910 }
  expect reserved_width(three) == 510
}

test "twelve columns can be held one after another" {
  leasts = [4000, 2100, 1900, 1850, 1830, 1825, 1823, 1822, 1821, 1820, 1819]
  twelve = bare(leasts.map(least => Track.sharing(24, least)) + [:share(1)])
  expect width_at(twelve, across(11, 11), leasts.sum() + 7) == 7
  expect too_narrow(twelve, across(11, 11), 7, Widths { from: 0, until: none })?.until
    == leasts.sum() + 7
}

// A slow model, from the rule's words: a column whose share would be less than its least width gets
// that width, and the others divide what remains by the same rule.
fn model_width(drawn: Layout, rect: Rect, screen: Int) -> Int {
  var columns = copy drawn.grid.columns
  page = if drawn.max_width is some(most) and most < screen { Int(most) } else { screen }
  room = page - 2 * drawn.margin - drawn.gap * (columns.size - 1)
  loop {
    fixed = columns.map(track => if track is :fixed(pixels) { Int(pixels) } else { 0 })
    shares =
      columns.map(track => if track is :share(n) | :share_at_least(n, _) { Int(n) } else { 0 })
    (left, all) = (max(0, room - fixed.sum()), max(1, shares.sum()))
    short =
      columns.find_where(track => track is :share_at_least(n, least) and n * left < least * all)
    if short is some(at) and columns[at] is :share_at_least(_, least) {
      columns[at] = :fixed(least)
      continue
    }

    (from, until) = (rect.left, rect.right + 1)
    gaps = drawn.gap * (rect.right - rect.left)
    return gaps + fixed[from..until].sum() + shares[from..until].sum() * left / all
  }
}

test "widths and too-narrow screens are those of a slow model" (seed: u32) {
  var rng = random.new(seed)
  columns = List.filled_by(1 + rng.below(12), _ => match rng.below(4) {
    0 => Track.fixed(1 + rng.below(60))
    1 => Track.share(1 + rng.below(24))
    else => Track.sharing(1 + rng.below(4), rng.below(90))
  })

  left = rng.below(columns.size)
  rect = across(left, left + rng.below(columns.size - left))
  max_width = PageWidth.of(rng.below(1200) - 400)
  drawn = Layout { ..bare(columns), gap: rng.below(9), margin: rng.below(9), max_width }
  min_width = max(0, model_width(drawn, rect, rng.below(800)) + rng.below(3) - 1)
  found = too_narrow(drawn, rect, min_width, Widths { from: 0, until: none })
  for screen in 0..900 {
    width = model_width(drawn, rect, screen)
    expect (screen, width_at(drawn, rect, screen)) == (screen, width)
    expect (screen, found?.has(screen) else false) == (screen, width < min_width)
  }
}
