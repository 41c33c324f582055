// Works out how wide a region is on any screen, and solves for the screens where that's too little.
import ./layouts { Layout, Widths }
import ./shape { Rect }
import ./track { Track }

// The claims measure a grid as CSS does, a column at a time, and share no helper with the code.
// They count in parts of a pixel, one for each share, so that nothing is rounded.
spec fn parts_per_pixel(layout: Layout) -> Int {
  max(1, layout.grid.columns.sum(track => if track is :share(shares) { shares } else { 0 }))
}

spec fn free_space(layout: Layout, screen: Int) -> Int {
  columns = layout.grid.columns
  fixed = columns.sum(track => if track is :fixed(pixels) { pixels } else { 0 })
  max(0, screen - 2 * layout.margin - layout.gap * (columns.size - 1) - fixed)
}

spec fn column_parts(track: Track, per_pixel: Int, free: Int) -> Int {
  match track {
    :fixed(pixels) => pixels * per_pixel
    :fit(least) => least * per_pixel
    :share(shares) => shares * free
  }
}

// The width of some neighboring columns, with the gaps between them.
spec fn parts_across(layout: Layout, columns: [Track], screen: Int) -> Int {
  (per_pixel, free) = (parts_per_pixel(layout), free_space(layout, screen))
  gaps = layout.gap * (columns.size - 1)
  gaps * per_pixel + columns.sum(track => column_parts(track, per_pixel, free))
}

// On this screen, the rectangle is less than `least` pixels wide.
pub spec fn gets_less(layout: Layout, rect: Rect, screen: Int, least: Int) -> Bool {
  rect.fits(layout.grid)
    and parts_across(layout, layout.grid.columns[rect.left..rect.right + 1], screen)
      < least * parts_per_pixel(layout)
}

// The columns are wider than the room between the margins.
pub spec fn overflows(layout: Layout, screen: Int) -> Bool {
  room = screen - 2 * layout.margin
  parts_across(layout, layout.grid.columns, screen) > room * parts_per_pixel(layout)
}

// Measuring a column at a time comes to the same as adding up the pixels and the shares first.
proof fn columns_add_up(columns: [Track], per_pixel: Int, free: Int) {
  claim columns.sum(track => column_parts(track, per_pixel, free))
    == columns.sum(track => track.least()) * per_pixel + columns.sum(track => track.shares()) * free

  if columns.size > 0 { columns_add_up(columns[..columns.size - 1], per_pixel, free) }
}

// A region gets `fixed` pixels, and `shares` out of `all_shares` of the width beyond `reserved`.
pub data Sizing { fixed: Int, shares: Int, all_shares: Int, reserved: Int }
  where shares >= 0 and all_shares >= 1

// The width that the margins, the gaps and the fixed columns take, whatever the screen.
pub fn reserved_width(layout: Layout) -> Int {
  claim every screen: Int { overflows(layout, screen) == (screen < result) }

  columns = layout.grid.columns
  reserved =
    2 * layout.margin + layout.gap * (columns.size - 1) + columns.sum(track => track.least())
  prove every screen: Int { overflows(layout, screen) == (screen < reserved) } by {
    columns_add_up(columns, parts_per_pixel(layout), free_space(layout, screen))
    prove free_space(layout, screen) == max(0, screen - reserved)
    prove parts_per_pixel(layout) == max(1, columns.sum(track => track.shares()))
    cases screen < reserved
  }

  reserved
}

pub fn sizing_of(layout: Layout, rect: Rect) -> Sizing {
  require rect.fits(layout.grid)
  claim every screen: Int {
    every least: Int {
      is_narrower(result, screen, least) == gets_less(layout, rect, screen, least)
    }
  }

  spanned = layout.grid.columns[rect.left..rect.right + 1]
  sizing = Sizing {
    fixed: layout.gap * (spanned.size - 1) + spanned.sum(track => track.least()),
    shares: spanned.sum(track => track.shares()),
    all_shares: max(1, layout.grid.columns.sum(track => track.shares())),
    reserved: reserved_width(layout),
  }

  prove parts_per_pixel(layout) == sizing.all_shares
  prove every screen: Int {
    parts_across(layout, spanned, screen)
      == sizing.fixed * sizing.all_shares + max(0, screen - sizing.reserved) * sizing.shares
  } by {
    columns_add_up(spanned, parts_per_pixel(layout), free_space(layout, screen))
    prove free_space(layout, screen) == max(0, screen - sizing.reserved)
  }

  sizing
}

// Both sides are multiplied by `all_shares`, so that nothing is rounded.
spec fn is_narrower(sizing: Sizing, screen: Int, least: Int) -> Bool {
  leftover = max(0, screen - sizing.reserved)
  sizing.fixed * sizing.all_shares + leftover * sizing.shares < least * sizing.all_shares
}

// The region's width, rounded down.
pub fn Sizing.width_at(self, screen: Int) -> Int {
  claim not is_narrower(self, screen, result) and is_narrower(self, screen, result + 1)

  @fixed + max(0, screen - @reserved) * @shares / @all_shares
}

// Exactly those of the screens on which the region has less than `least` pixels.
pub fn Sizing.too_narrow(self, least: Int, screens: Widths) -> Widths? {
  claim every screen: Int {
    (result is some(found) and found.has(screen))
      == (screens.has(screen) and is_narrower(self, screen, least))
  }

  if @fixed >= least { return none }
  if @shares == 0 { return screens }
  below(@reserved + ((least - @fixed) * @all_shares).ceil_div(@shares), screens)
}

// The screens that are too small for the layout's fixed parts.
pub fn overflowing(layout: Layout, screens: Widths) -> Widths? {
  claim every screen: Int {
    (result is some(found) and found.has(screen))
      == (screens.has(screen) and overflows(layout, screen))
  }

  claim if result is some(found) { found.from == screens.from }

  below(reserved_width(layout), screens)
}

fn below(limit: Int, screens: Widths) -> Widths? {
  if limit <= screens.from { return none }
  Widths { from: screens.from, until: min(limit, screens.until else limit) }
}
