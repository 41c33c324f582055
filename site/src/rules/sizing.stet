// Works out how wide a region is on any screen, and solves for the screens where that's too little.
import ./layouts { Layout, Widths }
import ./shape { Rect }

// A region gets `fixed` pixels, and `shares` out of `all_shares` of the width beyond `reserved`.
pub data Sizing { fixed: Int, shares: Int, all_shares: Int, reserved: Int }
  where shares >= 0 and all_shares >= 1

// The width that the margins, the gaps and the fixed columns take, whatever the screen.
pub fn reserved_width(layout: Layout) -> Int {
  columns = layout.grid.columns
  2 * layout.margin + layout.gap * (columns.size - 1) + columns.sum(track => track.pixels())
}

pub fn sizing_of(layout: Layout, rect: Rect) -> Sizing {
  spanned = layout.grid.columns[rect.left..rect.right + 1]
  Sizing {
    fixed: layout.gap * (spanned.size - 1) + spanned.sum(track => track.pixels()),
    shares: spanned.sum(track => track.shares()),
    all_shares: max(1, layout.grid.columns.sum(track => track.shares())),
    reserved: reserved_width(layout),
  }
}

// Both sides are multiplied by `all_shares`, so that nothing is rounded.
spec fn is_narrower(sizing: Sizing, screen: Int, least: Int) -> Bool {
  leftover = max(0, screen - sizing.reserved)
  sizing.fixed * sizing.all_shares + leftover * sizing.shares < least * sizing.all_shares
}

// The region's width, rounded down.
pub fn Sizing.width_at(self, screen: Int) -> Int {
  claim not is_narrower(self, screen, result) and is_narrower(self, screen, result + 1)

  @fixed + max(0, screen - @reserved) * @shares / @all_shares
}

// Exactly those of the screens on which the region has less than `least` pixels.
pub fn Sizing.too_narrow(self, least: Int, screens: Widths) -> Widths? {
  claim every screen: Int {
    (result is some(found) and found.has(screen))
      == (screens.has(screen) and is_narrower(self, screen, least))
  }

  if @fixed >= least { return none }
  if @shares == 0 { return screens }
  below(@reserved + ((least - @fixed) * @all_shares).ceil_div(@shares), screens)
}

// The screens that are too small for the layout's fixed parts.
pub fn overflowing(layout: Layout, screens: Widths) -> Widths? {
  below(reserved_width(layout), screens)
}

fn below(limit: Int, screens: Widths) -> Widths? {
  if limit <= screens.from { return none }
  Widths { from: screens.from, until: min(limit, screens.until else limit) }
}
