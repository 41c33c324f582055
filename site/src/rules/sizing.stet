// Works out how wide a region is on any screen, and solves for the screens where that's too little.
import ./layouts { Layout, Widths }
import ./shape { Rect }
import ./track { Track }

part proofs/sizing

// The size of one share is `pixels` divided by `parts`. Columns are measured in such parts of a
// pixel, so that nothing is rounded.
data Share { pixels: Int, parts: Int } where pixels >= 0 and parts >= 1

const no_share = Share { pixels: 0, parts: 1 }

// The claims measure a grid a column at a time, and share no helper with the code.
spec fn column_parts(track: Track, share: Share) -> Int {
  match track {
    :fixed(pixels) => pixels * share.parts
    :fit(least) => least * share.parts
    :share(shares) => shares * share.pixels
    :share_at_least(shares, least) => max(shares * share.pixels, least * share.parts)
  }
}

spec fn parts_in(columns: [Track], share: Share) -> Int {
  columns.sum(track => column_parts(track, share))
}

// The width of some neighboring columns, with the gaps between them.
spec fn parts_across(layout: Layout, columns: [Track], share: Share) -> Int {
  layout.gap * (columns.size - 1) * share.parts + parts_in(columns, share)
}

// With a share of this size, the columns and the margins fit both the screen and any maximum.
spec fn has_room(layout: Layout, screen: Int, share: Share) -> Bool {
  taken = parts_across(layout, layout.grid.columns, share) + 2 * layout.margin * share.parts
  taken <= screen * share.parts
    and (layout.max_width is not some(most) or taken <= most * share.parts)
}

// On this screen, the rectangle is less than `min_width` pixels wide. A share is as large as
// there's room for, or else nothing, so that's to say that no such share gives it enough.
pub spec fn gets_less(layout: Layout, rect: Rect, screen: Int, min_width: Int) -> Bool {
  rect.fits(layout.grid) and every share: Share {
    if share == no_share or has_room(layout, screen, share) {
      parts_across(layout, layout.grid.columns[rect.left..rect.right + 1], share)
        < min_width * share.parts
    }
  }
}

// The columns are wider than the room between the margins, even with nothing to share.
pub spec fn overflows(layout: Layout, screen: Int) -> Bool {
  not has_room(layout, screen, no_share)
}

fn least_of(columns: [Track]) -> Int {
  claim result == parts_in(columns, no_share)

  columns.sum(track => track.least())
}

fn shares_of(columns: [Track]) -> Int { columns.sum(track => track.shares()) }
fn gaps_in(layout: Layout, columns: [Track]) -> Int { layout.gap * (columns.size - 1) }
fn spacing(layout: Layout) -> Int { 2 * layout.margin + gaps_in(layout, layout.grid.columns) }

fn parts_of(columns: [Track], share: Share) -> Int {
  claim result == parts_in(columns, share)

  columns.sum(track => max(track.least() * share.parts, track.shares() * share.pixels))
}

// Its share would be less than its least width, so it gets that instead.
fn is_held(track: Track, share: Share) -> Bool {
  track.shares() * share.pixels < track.least() * share.parts
}

// The share at which these columns come to `width`. Each round sets aside the columns that are held
// at their least widths, and has the others divide what remains, until no more are held.
fn share_filling(columns: [Track], width: Int) -> Share {
  require width > least_of(columns) and shares_of(columns) > 0
  claim parts_in(columns, result) == width * result.parts

  var share = Share { pixels: width, parts: shares_of(columns) }
  loop {
    held = columns.sum(track => if is_held(track, share) { track.least() } else { 0 })
    free = columns.sum(track => if is_held(track, share) { 0 } else { track.shares() })
    prove held == columns.sum(track => held_width(track, share))
    prove free == columns.sum(track => free_shares(track, share))
    next = Share { pixels: width - held, parts: free }
    proof held_and_sharing_add_up(columns, share)
    if next == share { return share }
    share = next
  }
}

// The width that the margins, the gaps, the fixed columns and the least widths take, whatever the
// screen.
pub fn reserved_width(layout: Layout) -> Int {
  claim every screen: Int {
    overflows(layout, screen) == (layout.page_width(screen) < result)
  }

  spacing(layout) + least_of(layout.grid.columns)
}

// The layout's maximum width, if that's what keeps its grid from fitting, however wide the screen.
pub fn exceeded_maximum(layout: Layout) -> Int? {
  claim (result is not none) == every screen: Int { overflows(layout, screen) }
  claim result is none or result == layout.max_width

  reserved = reserved_width(layout)
  prove overflows(layout, reserved) == (layout.page_width(reserved) < reserved)
  most = try layout.max_width
  if reserved > most { most } else { none }
}

// The rectangle's width, rounded down.
pub fn width_at(layout: Layout, rect: Rect, screen: Int) -> Int {
  require rect.fits(layout.grid)
  claim every min_width: Int {
    gets_less(layout, rect, screen, min_width) == (result < min_width)
  }

  // No column is squeezed below its least width, and nothing sticks out of a grid that's said to
  // fit.
  claim every column in layout.grid.columns[rect.left..rect.right + 1] { result >= column.least() }
  claim overflows(layout, screen) or result + 2 * layout.margin <= layout.page_width(screen)

  columns = layout.grid.columns
  spanned = columns[rect.left..rect.right + 1]
  room = layout.page_width(screen) - spacing(layout)
  has_leftover = room > least_of(columns) and shares_of(columns) > 0
  share = if has_leftover { share_filling(columns, room) } else { no_share }
  width = gaps_in(layout, spanned) + parts_of(spanned, share) / share.parts
  proof largest_share_decides(layout, rect, screen, share)
  proof excess_needs_shares(spanned, share)
  proof some_are_narrower(columns, rect.left, rect.right + 1, share)
  width
}

// Exactly those of the screens on which the rectangle has less than `min_width` pixels.
pub fn too_narrow(layout: Layout, rect: Rect, min_width: Int, screens: Widths) -> Widths? {
  require rect.fits(layout.grid)
  claim every screen: Int {
    (result is some(found) and found.has(screen))
      == (screens.has(screen) and gets_less(layout, rect, screen, min_width))
  }

  columns = layout.grid.columns
  spanned = columns[rect.left..rect.right + 1]
  wanted = min_width - gaps_in(layout, spanned)
  proof least_widths_decide(layout, rect, min_width)
  if least_of(spanned) >= wanted { return none }
  if shares_of(spanned) == 0 { return screens }

  // It's wide enough once the whole grid has room for the share that it needs.
  share = share_filling(spanned, wanted)
  proof smallest_share_decides(layout, rect, min_width, share)
  needed = spacing(layout) + parts_of(columns, share).ceil_div(share.parts)
  prove every screen: Int {
    has_room(layout, screen, share) == (layout.page_width(screen) >= needed)
  }

  with_page_under(layout, needed, screens)
}

// The screens that are too small for what the layout reserves.
pub fn overflowing(layout: Layout, screens: Widths) -> Widths? {
  claim every screen: Int {
    (result is some(found) and found.has(screen))
      == (screens.has(screen) and overflows(layout, screen))
  }

  claim if result is some(found) { found.from == screens.from }

  with_page_under(layout, reserved_width(layout), screens)
}

// Those of the screens on which the page is less than `limit` pixels wide.
fn with_page_under(layout: Layout, limit: Int, screens: Widths) -> Widths? {
  claim every screen: Int {
    (result is some(found) and found.has(screen))
      == (screens.has(screen) and layout.page_width(screen) < limit)
  }

  claim if result is some(found) { found.from == screens.from }

  if layout.page_width(limit) < limit { return screens }
  if limit <= screens.from { return none }
  Widths { from: screens.from, until: min(limit, screens.until else limit) }
}
