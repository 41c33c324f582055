// The layouts of a design, which divide all the screen widths between them.
import json { Json }
import ./grid { Grid }

pub const max_layouts = 6
pub const max_breakpoint = 3840
pub const max_spacing = 400
pub const max_page_width = 4000

pub type Breakpoint = Int where 0 <= it <= max_breakpoint
pub type Spacing = Int where 0 <= it <= max_spacing
pub type PageWidth = Int where 1 <= it <= max_page_width

// The gap is between tracks, and the margin is around the whole grid. The maximum width includes
// the margins.
pub data Layout {
  name: Text,
  grid: Grid,
  gap: Spacing = 16,
  margin: Spacing = 16,
  max_width: PageWidth? = none,
}

pub fn Layout.page_width(self, screen: Int) -> Int { min(screen, @max_width else screen) }

// Screen widths that begin at `from` and stop just short of `until`, or go on forever.
pub data Widths { from: Int, until: Int? }

pub fn Widths.has(self, width: Int) -> Bool {
  @from <= width and (@until is not some(until) or width < until)
}

pub fn Widths.label(self) -> Text {
  until = @until else return if @from == 0 { "every width" } else { "{@from} px and up" }
  if until == @from + 1 { "{@from} px" } else { "{@from}–{until - 1} px" }
}

pub fn Widths.middle(self) -> Int {
  claim if @from >= 0 and @has(@from) { @has(result) }

  (@from + (@until else @from)) / 2
}

pub fn Widths.nearest(self, width: Int) -> Int {
  claim every other: Int {
    if @has(other) {
      @has(result) and (result - width).abs() <= (other - width).abs()
    }
  }

  max(@from, if @until is some(until) { min(width, until - 1) } else { width })
}

// Only the width at which each layout starts is kept. It ends where the next one starts, so there
// is no way to write down a gap or an overlap.
pub type Layouts { pub readonly all: List<Layout>, pub readonly starts: List<Breakpoint> }
  claim 1 <= @all.size <= max_layouts and @starts.size == @all.size
  claim @starts[0] == 0
  // allow(slow-guard): There are at most six layouts.
  claim every later in 0..@starts.size {
    every earlier in 0..later { @starts[earlier] < @starts[later] }
  }

pub Layouts is Json

pub fn Layouts.new(take only: Layout) -> Layouts { Layouts { all: [only], starts: [0] } }

pub fn Layouts.widths(self, index: Size) -> Widths {
  require index < @all.size

  until: Int? = if index + 1 < @starts.size { @starts[index + 1] } else { none }
  Widths { from: @starts[index], until }
}

// Each screen width belongs to this layout, and to no other.
pub fn Layouts.index_at(self, width: Int) -> Size {
  require width >= 0
  claim result < @all.size
  claim every index in 0..@all.size { @widths(index).has(width) == (index == result) }

  @starts.find_last_where(start => start <= width) else panic("the first layout starts at 0")
}

pub fn Layouts.set(edit self, index: Size, take layout: Layout) {
  require index < @all.size
  claim @all == (old @all).with_item_at(index, old layout) and @starts == old @starts

  @all[index] = layout
}

// The breakpoint stops short of its neighbors, so that every layout keeps at least one width.
pub fn Layouts.move_start(edit self, index: Size, wanted: Int) {
  require 1 <= index < @all.size
  claim @all == old @all
  claim every other in 0..@all.size { other == index or @starts[other] == old @starts[other] }

  // No width between its neighbors is nearer to the one that was wanted.
  claim every width: Breakpoint {
    if @starts[index - 1] < width and (index + 1 == @starts.size or width < @starts[index + 1]) {
      (@starts[index] - wanted).abs() <= (width - wanted).abs()
    }
  }

  highest = if index + 1 < @starts.size { @starts[index + 1] - 1 } else { max_breakpoint }
  @starts[index] = wanted.clamp(@starts[index - 1] + 1, highest)
}

pub fn Layouts.can_split(self, width: Int) -> Bool {
  @all.size < max_layouts and 0 < width <= max_breakpoint and not @starts.has(width)
}

pub fn Layouts.unused_name(self) -> Text {
  claim every layout in @all { layout.name != result }

  var number = @all.size + 1
  while @all.any(layout => layout.name == "Layout {number}") { number += 1 }
  "Layout {number}"
}

spec fn looks_alike(a: Layout, b: Layout) -> Bool {
  a.grid == b.grid and a.gap == b.gap and a.margin == b.margin and a.max_width == b.max_width
}

// Starts a new layout at this width, as a copy of the one that had it.
pub fn Layouts.split(edit self, width: Int, name: Str) {
  require @can_split(width)

  spec added = (old self).index_at(width) + 1
  claim @all.without(added) == old @all and @starts.without(added) == old @starts
  claim @starts[added] == width and @all[added].name == name

  // Until the new layout is painted, no screen looks any different.
  claim every screen: Size {
    looks_alike(@all[@index_at(screen)], (old @all)[(old self).index_at(screen)])
  }

  index = @index_at(width)
  @all.insert(index + 1, Layout { ..@all[index], name })
  @starts.insert(index + 1, width)
}

// Its widths go to the layout before it, or to the one after if it was the first.
pub fn Layouts.remove(edit self, index: Size) {
  require index < @all.size and @all.size > 1
  claim @all == (old @all).without(index)

  // Only the removed layout's own screens get a different one.
  spec heir = if index == 0 { 1 } else { index - 1 }
  claim every screen: Size {
    had = (old self).index_at(screen)
    @all[@index_at(screen)] == (old @all)[if had == index { heir } else { had }]
  }

  _ = @all.remove(index)
  _ = @starts.remove(max(index, 1))
}
