// Runs every check on the layouts, and lists what they find.
import ./design { Design }
import ./layouts { Widths }
import ./order { Jump }
import ./regions { Region }
import ./shape { is_left_out, shape_of }
import ./sizing

// `smallest` is the region's width on the first of the screens.
pub data Squeeze { region: Region, screens: Widths, smallest: Int }

pub type Finding =
  | misshapen(Region)
  | overflow(Widths)
  | narrow(Squeeze)
  | jump(Jump)
  | hidden(Region)

// Only an error holds back the style rules. The tone is the class that colors it.
pub table Severity | tone: Literal {
  error            | "danger"
  warning          | "warning"
  note             | "muted"
}

pub fn Finding.severity(self) -> Severity {
  match self {
    :misshapen(_) => :error
    :overflow(_) | :narrow(_) | :jump(_) => :warning
    :hidden(_) => :note
  }
}

// The screen widths that it's about, if it's about width.
pub fn Finding.screens(self) -> Widths? {
  match self {
    :overflow(screens) => screens
    :narrow(squeeze) => squeeze.screens
    :misshapen(_) | :jump(_) | :hidden(_) => none
  }
}

// A finding, and the index of the layout that it's in.
pub data Entry { index: Size, finding: Finding }

// The findings of all the layouts, with the most serious first.
pub fn report(design: Design) -> List<Entry> {
  var entries = List<Entry>()
  for index in 0..design.layouts.all.size {
    entries += findings_in(design, index).map(finding => Entry { index, finding })
  }

  entries.sorted_by(entry => Int(entry.finding.severity()))
}

// The most serious come first.
pub fn findings_in(design: Design, index: Size) -> List<Finding> {
  require index < design.layouts.all.size

  // A region never goes missing without a word.
  claim every region in design.regions.all {
    if is_left_out(design.layouts.all[index].grid, region.id) { result.has(:hidden(region)) }
  }

  grid = design.layouts.all[index].grid
  var found = design.regions.all.filter_map(region => check_region(design, index, region))
  if check_overflow(design, index) is some(screens) { found.insert(0, :overflow(screens)) }
  jumps = order.order_warnings(grid, design.regions)
  found += jumps.map(jump => Finding.jump(jump))
  found.sorted_by(finding => Int(finding.severity()))
}

fn check_region(design: Design, index: Size, region: Region) -> Finding? {
  layout = design.layouts.all[index]
  match shape_of(layout.grid, region.id) {
    :left_out => :hidden(region)
    :misshapen => :misshapen(region)
    :solid(rect) => {
      size = sizing.sizing_of(layout, rect)
      screens = try size.too_narrow(region.least_width, try checked_screens(design, index))
      :narrow(Squeeze { region, screens, smallest: size.width_at(screens.from) })
    }
  }
}

fn check_overflow(design: Design, index: Size) -> Widths? {
  sizing.overflowing(design.layouts.all[index], try checked_screens(design, index))
}

// The layout's widths, apart from those below the narrowest screen that matters.
fn checked_screens(design: Design, index: Size) -> Widths? {
  widths = design.layouts.widths(index)
  from = max(widths.from, design.narrowest)
  if widths.has(from) { Widths { ..widths, from } } else { none }
}
