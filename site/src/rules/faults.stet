// What the findings have to say about a design. The claims in findings.stet hold the checks to
// this, so it's written from the paint and the tracks, and calls none of the checks.
import ./design { Design }
import ./findings { Finding, Squeeze }
import ./order { Jump, goes_backward, is_backward_step, is_in_order }
import ./regions { Region }
import ./shape { Rect, fills, is_left_out, is_misshapen }
import ./sizing { gets_less, overflows }

// The screen belongs to this layout, and isn't below the narrowest one that matters.
pub spec fn is_checked(design: Design, index: Size, screen: Int) -> Bool {
  require index < design.layouts.all.size

  design.layouts.widths(index).has(screen) and screen >= design.narrowest
}

// All that the finding says is so. A range of screens is never empty, and has exactly the checked
// screens that have the fault.
pub spec fn is_true(design: Design, index: Size, finding: Finding) -> Bool {
  require index < design.layouts.all.size

  (layout, regions) = (design.layouts.all[index], design.regions.all)
  match finding {
    :hidden(region) => regions.has(region) and is_left_out(layout.grid, region.id)
    :misshapen(region) => regions.has(region) and is_misshapen(layout.grid, region.id)
    :jump(jump) => goes_backward(layout.grid, regions, jump)
    :narrow(squeeze) => regions.has(squeeze.region) and any rect: Rect {
      fills(layout.grid, squeeze.region.id, rect) and describes(design, index, rect, squeeze)
    }
    :overflow(screens) => screens.has(screens.from) and every screen: Int {
      screens.has(screen) == (is_checked(design, index, screen) and overflows(layout, screen))
    }
  }
}

spec fn describes(design: Design, index: Size, rect: Rect, squeeze: Squeeze) -> Bool {
  require index < design.layouts.all.size

  (layout, screens) = (design.layouts.all[index], squeeze.screens)
  screens.has(screens.from)
    and every screen: Int {
      screens.has(screen)
        == (is_checked(design, index, screen)
          and gets_less(layout, rect, screen, squeeze.region.min_width))
    }
    and every min_width: Int {
      gets_less(layout, rect, screens.from, min_width) == (squeeze.smallest < min_width)
    }
}

// Each fault that the layout has is among the findings.
pub spec fn misses_nothing(design: Design, index: Size, found: [Finding]) -> Bool {
  require index < design.layouts.all.size

  (layout, regions) = (design.layouts.all[index], design.regions.all)
  every region in regions { covers_region(design, index, region, found) }
    and (is_in_order(layout.grid, regions) or found.any(it => it is :jump(_)))
    and every jump: Jump {
      if is_backward_step(layout.grid, regions, jump) { found.has(:jump(jump)) }
    }
    and every screen: Int {
      if is_checked(design, index, screen) and overflows(layout, screen) {
        found.any(it => it is :overflow(_))
      }
    }
}

pub spec fn covers_region(design: Design, index: Size, region: Region, found: [Finding]) -> Bool {
  require index < design.layouts.all.size

  layout = design.layouts.all[index]
  if is_left_out(layout.grid, region.id) { return found.has(:hidden(region)) }
  if is_misshapen(layout.grid, region.id) { return found.has(:misshapen(region)) }
  not is_squeezed(design, index, region)
    or found.any(it => it is :narrow(squeeze) and squeeze.region == region)
}

// The region is solid, and has less than its minimum width on some checked screen.
spec fn is_squeezed(design: Design, index: Size, region: Region) -> Bool {
  require index < design.layouts.all.size

  layout = design.layouts.all[index]
  any rect: Rect {
    fills(layout.grid, region.id, rect) and any screen: Int {
      is_checked(design, index, screen) and gets_less(layout, rect, screen, region.min_width)
    }
  }
}

pub proof fn more_miss_nothing(design: Design, index: Size, found: [Finding], more: [Finding]) {
  require index < design.layouts.all.size and misses_nothing(design, index, found)
  require every finding in found { more.has(finding) }
  claim misses_nothing(design, index, more)
}
