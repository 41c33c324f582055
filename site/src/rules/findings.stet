// Runs every check on the layouts, and lists what they find.
import ./design { Design }
import ./faults { covers_region, is_checked, is_true, misses_nothing }
import ./layouts { Widths }
import ./order { Jump }
import ./regions { Region }
import ./shape { is_misshapen, shape_of }
import ./sheet { sheet_for }
import ./sizing

// `smallest` is the region's width on the first of the screens.
pub data Squeeze { region: Region, screens: Widths, smallest: Int }

pub type Finding =
  | misshapen(Region)
  | overflow(Widths)
  | narrow(Squeeze)
  | jump(Jump)
  | hidden(Region)

// Only an error holds back the style rules. The tone is the class that colors it.
pub table Severity | tone: Literal {
  error            | "danger"
  warning          | "warning"
  note             | "muted"
}

pub fn Finding.severity(self) -> Severity {
  claim (result is :error) == (self is :misshapen(_))

  match self {
    :misshapen(_) => :error
    :overflow(_) | :narrow(_) | :jump(_) => :warning
    :hidden(_) => :note
  }
}

// The screen widths that it's about, if it's about width.
pub fn Finding.screens(self) -> Widths? {
  match self {
    :overflow(screens) => screens
    :narrow(squeeze) => squeeze.screens
    :misshapen(_) | :jump(_) | :hidden(_) => none
  }
}

// A finding, and the index of the layout that it's in.
pub data Entry { index: Size, finding: Finding }

spec fn listed_under(entries: [Entry], index: Size) -> [Finding] {
  claim every entry in entries {
    if entry.index == index { result.has(entry.finding) }
  }

  entries.filter(entry => entry.index == index).map(entry => entry.finding)
}

// The findings of all the layouts, with the most serious first.
pub fn report(design: Design) -> List<Entry> {
  claim every entry in result {
    entry.index < design.layouts.all.size and is_true(design, entry.index, entry.finding)
  }

  claim every index in 0..design.layouts.all.size {
    misses_nothing(design, index, listed_under(result, index))
  }

  // Nothing that `findings_in` finds is lost on the way to the page.
  claim every index in 0..design.layouts.all.size {
    findings_in(design, index) returns _
      and every finding in findings_in(design, index) { result.has(Entry { index, finding }) }
  }

  // The page uses each entry as its row's key.
  claim result.all_distinct(entry => entry)
  claim every at in 1..result.size {
    Int(result[at - 1].finding.severity()) <= Int(result[at].finding.severity())
  }

  var entries = List<Entry>()
  for index in 0..design.layouts.all.size {
    entries += findings_in(design, index).map(finding => Entry { index, finding })
  }

  sorted = entries.sorted_by(entry => Int(entry.finding.severity()))
  prove every index in 0..design.layouts.all.size {
    findings_in(design, index) returns _
      and every finding in findings_in(design, index) { sorted.has(Entry { index, finding }) }
  }

  prove every index in 0..design.layouts.all.size {
    misses_nothing(design, index, listed_under(sorted, index))
  } by {
    faults.more_miss_nothing(design, index, findings_in(design, index), listed_under(sorted, index))
  }

  sorted
}

// The style rules are never held back without an error to say why, nor given out despite one.
pub proof fn errors_hold_back_the_rules(design: Design) {
  claim if report(design) returns entries and sheet_for(design) returns rules {
    (rules is none) == entries.any(entry => entry.finding.severity() is :error)
  }

  prove every index in 0..design.layouts.all.size {
    every region in design.regions.all {
      if report(design) returns entries
          and is_misshapen(design.layouts.all[index].grid, region.id) {
        listed_under(entries, index).has(:misshapen(region))
          and entries.has(Entry { index, finding: :misshapen(region) })
      }
    }
  }
}

// The most serious come first.
pub fn findings_in(design: Design, index: Size) -> List<Finding> {
  require index < design.layouts.all.size
  claim misses_nothing(design, index, result)
  claim every finding in result { is_true(design, index, finding) }
  claim result.all_distinct(finding => finding)
  claim every at in 1..result.size { Int(result[at - 1].severity()) <= Int(result[at].severity()) }

  grid = design.layouts.all[index].grid
  var found = check_regions(design, index)
  if check_overflow(design, index) is some(screens) { found.insert(0, :overflow(screens)) }
  jumps = order.order_warnings(grid, design.regions)
  found += jumps.map(jump => Finding.jump(jump))

  sorted = found.sorted_by(finding => Int(finding.severity()))
  prove every finding in check_regions(design, index) { sorted.has(finding) }
  prove every jump in jumps { sorted.has(:jump(jump)) }
  sorted
}

spec fn is_about(finding: Finding, region: Region) -> Bool {
  match finding {
    :hidden(other) | :misshapen(other) => other == region
    :narrow(squeeze) => squeeze.region == region
    :overflow(_) | :jump(_) => false
  }
}

fn check_regions(design: Design, index: Size) -> List<Finding> {
  require index < design.layouts.all.size
  claim every region in design.regions.all { covers_region(design, index, region, result) }
  claim every finding in result {
    is_true(design, index, finding) and finding is not :overflow(_) | :jump(_)
  }

  claim result.all_distinct(finding => finding)

  design.regions.all.filter_map(region => check_region(design, index, region))
}

fn check_region(design: Design, index: Size, region: Region) -> Finding? {
  require index < design.layouts.all.size
  claim covers_region(design, index, region, if result is some(finding) { [finding] } else { [] })
  claim if result is some(finding) { is_about(finding, region) }
  claim if result is some(finding) and design.regions.all.has(region) {
    is_true(design, index, finding)
  }

  layout = design.layouts.all[index]
  match shape_of(layout.grid, region.id) {
    :left_out => :hidden(region)
    :misshapen => :misshapen(region)
    :solid(rect) => {
      checked = try checked_screens(design, index)
      screens = try sizing.too_narrow(layout, rect, region.min_width, checked)
      :narrow(Squeeze { region, screens, smallest: sizing.width_at(layout, rect, screens.from) })
    }
  }
}

fn check_overflow(design: Design, index: Size) -> Widths? {
  sizing.overflowing(design.layouts.all[index], try checked_screens(design, index))
}

// The layout's widths, apart from those below the narrowest screen that matters.
fn checked_screens(design: Design, index: Size) -> Widths? {
  require index < design.layouts.all.size
  claim every screen: Int {
    (result is some(found) and found.has(screen)) == is_checked(design, index, screen)
  }

  claim if result is some(found) { found.has(found.from) }

  widths = design.layouts.widths(index)
  from = max(widths.from, design.narrowest)
  if widths.has(from) { Widths { ..widths, from } } else { none }
}
