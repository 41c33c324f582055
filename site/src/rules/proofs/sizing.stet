// Why the share that fills a width is the one that the claims mean. Columns never shrink as a share
// grows, and they stand still only while all of them are at their least widths.
part of sizing

spec fn is_at_most(a: Share, b: Share) -> Bool { a.pixels * b.parts <= b.pixels * a.parts }

// How many parts the columns have beyond their fixed and least widths.
spec fn excess(columns: [Track], share: Share) -> Int {
  parts_in(columns, share) - parts_in(columns, no_share) * share.parts
}

proof fn excess_needs_shares(columns: [Track], share: Share) {
  claim excess(columns, share) >= 0
  claim if columns.sum(track => track.shares()) == 0 { excess(columns, share) == 0 }

  if columns.size > 0 { excess_needs_shares(columns[..columns.size - 1], share) }
}

proof fn some_have_less_excess(columns: [Track], from: Size, until: Size, share: Share) {
  require from <= until <= columns.size
  claim excess(columns[from..until], share) <= excess(columns, share)

  excess_needs_shares(columns[..from], share)
  excess_needs_shares(columns[until..], share)
}

proof fn some_are_narrower(columns: [Track], from: Size, until: Size, share: Share) {
  require from <= until <= columns.size
  claim parts_in(columns[from..until], share) <= parts_in(columns, share)
}

proof fn one_grows(track: Track, small: Share, large: Share) {
  require is_at_most(small, large)

  (before, after) = (column_parts(track, small), column_parts(track, large))
  claim before * large.parts <= after * small.parts
  claim if not is_at_most(large, small) and before * large.parts == after * small.parts {
    after == column_parts(track, no_share) * large.parts
  }

  // Over a common denominator, both are the larger of the same least width and their own shares.
  (least, shares) = (track.least(), track.shares())
  (low, high) = (small.pixels * large.parts, large.pixels * small.parts)
  held = least * small.parts * large.parts
  prove before == max(least * small.parts, shares * small.pixels)
  prove after * small.parts == max(held, shares * high)
}

proof fn all_grow(columns: [Track], small: Share, large: Share) {
  require is_at_most(small, large)

  (before, after) = (parts_in(columns, small), parts_in(columns, large))
  claim before * large.parts <= after * small.parts
  claim if not is_at_most(large, small) and before * large.parts == after * small.parts {
    excess(columns, large) == 0
  }

  if columns.last() is some(last) {
    all_grow(columns[..columns.size - 1], small, large)
    one_grows(last, small, large)
  }
}

spec fn held_width(track: Track, share: Share) -> Int {
  if track.shares() * share.pixels < track.least() * share.parts { track.least() } else { 0 }
}

spec fn free_shares(track: Track, share: Share) -> Int {
  if track.shares() * share.pixels < track.least() * share.parts { 0 } else { track.shares() }
}

proof fn held_and_sharing_add_up(columns: [Track], share: Share) {
  claim parts_in(columns, share)
    == columns.sum(track => held_width(track, share)) * share.parts
      + columns.sum(track => free_shares(track, share)) * share.pixels

  if columns.size > 0 { held_and_sharing_add_up(columns[..columns.size - 1], share) }
}

// No share that there's room for gives some of the columns more than the largest one does.
proof fn none_gives_more(columns: [Track], from: Size, until: Size, largest: Share, other: Share) {
  require from <= until <= columns.size
  require parts_in(columns, other) * largest.parts <= parts_in(columns, largest) * other.parts

  spanned = columns[from..until]
  claim parts_in(spanned, other) * largest.parts <= parts_in(spanned, largest) * other.parts

  if is_at_most(other, largest) {
    all_grow(spanned, other, largest)
  } else {
    all_grow(columns, largest, other)
    some_have_less_excess(columns, from, until, other)
    excess_needs_shares(spanned, other)
    excess_needs_shares(spanned, largest)
    prove parts_in(spanned, other) == parts_in(spanned, no_share) * other.parts
  }
}

// A share that gives some of the columns as much as the smallest that will do needs as much room.
proof fn none_needs_less(columns: [Track], spanned: [Track], smallest: Share, other: Share) {
  require excess(spanned, smallest) > 0
  require parts_in(spanned, smallest) * other.parts <= parts_in(spanned, other) * smallest.parts
  claim parts_in(columns, smallest) * other.parts <= parts_in(columns, other) * smallest.parts

  if is_at_most(smallest, other) {
    all_grow(columns, smallest, other)
  } else {
    all_grow(spanned, other, smallest)
  }
}

spec fn spanned_by(layout: Layout, rect: Rect) -> [Track] {
  require rect.fits(layout.grid)

  layout.grid.columns[rect.left..rect.right + 1]
}

proof fn room_for(layout: Layout, screen: Int, share: Share) {
  columns = layout.grid.columns
  room = layout.page_width(screen) - 2 * layout.margin - layout.gap * (columns.size - 1)
  claim has_room(layout, screen, share) == (parts_in(columns, share) <= room * share.parts)
}

// The share fills the room exactly, or else it's nothing and none that fits would add anything.
proof fn largest_share_decides(layout: Layout, rect: Rect, screen: Int, largest: Share) {
  columns = layout.grid.columns
  room = layout.page_width(screen) - 2 * layout.margin - layout.gap * (columns.size - 1)

  require rect.fits(layout.grid)
  require parts_in(columns, largest) == room * largest.parts
    or (largest == no_share
      and (room <= parts_in(columns, no_share) or columns.sum(track => track.shares()) == 0))

  spanned = spanned_by(layout, rect)
  claim every min_width: Int {
    gets_less(layout, rect, screen, min_width)
      == (parts_across(layout, spanned, largest) < min_width * largest.parts)
  }

  prove largest == no_share or has_room(layout, screen, largest)
  prove every other: Share {
    if other == no_share or has_room(layout, screen, other) {
      parts_across(layout, spanned, other) * largest.parts
        <= parts_across(layout, spanned, largest) * other.parts
    }
  } by {
    excess_needs_shares(columns, other)
    excess_needs_shares(columns, largest)
    prove other == no_share or parts_in(columns, other) <= room * other.parts
    none_gives_more(columns, rect.left, rect.right + 1, largest, other)
  }
}

proof fn least_widths_decide(layout: Layout, rect: Rect, min_width: Int) {
  require rect.fits(layout.grid)

  spanned = spanned_by(layout, rect)
  is_short = parts_across(layout, spanned, no_share) < min_width
  claim if not is_short or spanned.sum(track => track.shares()) == 0 {
    every screen: Int { gets_less(layout, rect, screen, min_width) == is_short }
  }

  prove every share: Share {
    if is_short and spanned.sum(track => track.shares()) == 0 {
      parts_across(layout, spanned, share) < min_width * share.parts
    }
  } by {
    excess_needs_shares(spanned, share)
  }
}

// The share gives the rectangle just enough, which its least widths alone don't.
proof fn smallest_share_decides(layout: Layout, rect: Rect, min_width: Int, smallest: Share) {
  require rect.fits(layout.grid)

  (columns, spanned) = (layout.grid.columns, spanned_by(layout, rect))

  require parts_across(layout, spanned, no_share) < min_width
  require parts_across(layout, spanned, smallest) == min_width * smallest.parts

  claim every screen: Int {
    gets_less(layout, rect, screen, min_width) == not has_room(layout, screen, smallest)
  }

  prove every screen: Int {
    every other: Share {
      if has_room(layout, screen, other)
          and parts_across(layout, spanned, other) >= min_width * other.parts {
        has_room(layout, screen, smallest)
      }
    }
  } by {
    none_needs_less(columns, spanned, smallest, other)
    room = layout.page_width(screen) - 2 * layout.margin - layout.gap * (columns.size - 1)
    room_for(layout, screen, other)
    prove parts_in(columns, other) * smallest.parts <= room * other.parts * smallest.parts
  }
}
