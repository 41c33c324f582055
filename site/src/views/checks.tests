import test_tabs { BrowserTab, css, open_tab }
import ../rules/examples { Example }
import ../rules/layouts { Layout, Layouts }
import ../rules/pictures { grid_of }
import ../rules/track { Track }
import ../steps {
  cell, checks, enter, open_design, open_example, pick_layout, picture, resize_track, stroke,
}

with test_tabs

fn headlines(tab: BrowserTab) -> List<Text> { tab.texts(css(".finding b")) }

const all_clear = "Every region is solid, wide enough and in reading order."

test "the first design's findings are listed, and counted on the ruler" {
  tab = open_tab("/")
  expect checks(tab) == [
    "article is seen before menu, but read after it. Tab and screen readers will jump back.",
    "sidebar is too narrow at 600–723 px. It needs 220 px, and gets as little as 178 px.",
    "sidebar is left out of Phone. The CSS hides it there.",
  ]
  expect tab.texts(css(".place")) == ["Phone", "Tablet", "Phone"]
  expect tab.texts(css(".tally")) == ["2 to review", "1 to review"]
  expect not tab.is_visible(all_clear)
}

test "every kind of finding is worded, placed and ranked" {
  tab = open_example("A tangle to mend")
  expect tab.texts(css(".is-error p")) == [
    "footer isn’t one solid rectangle. The smallest repair adds 1 cell.",
    "menu isn’t one solid rectangle. The smallest repair erases 1 cell.",
    "article isn’t one solid rectangle. The smallest repair adds 1 cell.",
  ]

  // The phone has 2 * 180 in columns and 3 * 16 in spacing. A tablet's share is (width - 64) / 4.
  expect tab.texts(css(".is-warning p")) == [
    "The grid doesn’t fit the screen at 320–407 px. Its fixed columns and spacing take 408 px.",
    "header is too narrow at 320–599 px. It needs 240 px, and gets as little as 180 px.",
    "sidebar is seen before article, but read after it. Tab and screen readers will jump back.",
    "menu is too narrow at 600–703 px. It needs 160 px, and gets as little as 134 px.",
    "article is too narrow at 600–623 px. It needs 280 px, and gets as little as 268 px.",
    "sidebar is too narrow at 600–943 px. It needs 220 px, and gets as little as 134 px.",
  ]
  expect tab.texts(css(".is-note p")) == ["footer is left out of Phone. The CSS hides it there."]
  expect tab.texts(css(".place")).join(" ")
    == "Tablet Desktop Desktop Phone Phone Phone Tablet Tablet Tablet Phone"

  // On the ruler, a layout has the color of its worst finding, and the overflow has stripes too.
  expect tab.texts(css(".band:has(.tally.warning) b")) == ["Phone"]
  expect tab.texts(css(".band:has(.tally.danger) b")) == ["Tablet", "Desktop"]
  expect tab.count(css(".tight")) == 5
}

test "a long list is shown in full" {
  var design = Example.blank.design()
  for number in 6..=12 { _ = design.regions.add("part-{number}") }
  for width in [1400, 1600, 1800] { design.layouts.split(width, "From {width}") }
  tab = open_design(design)
  expect headlines(tab).size == 72
  expect headlines(tab)[71] == "part-12 is left out of From 1800."
}

test "a finding leads to its layout and its region" {
  tab = open_tab("/")
  tab.click(css(".is-note .place"))
  expect tab.value("Layout name") == "Phone" and tab.value("Name") == "sidebar"
}

test "a later start is offered only if it leaves the layout some widths, and isn't the first's" {
  tab = open_example("A tangle to mend")
  tab.press_in("Paint sidebar", "enter")
  enter(tab, "Min. width", "240")
  expect headlines(tab).has("sidebar is too narrow at 600–1023 px.")
  expect tab.texts(css(".fix"))
    == ["Read in Phone’s order", "Start Tablet at 704 px", "Start Tablet at 624 px"]
}

test "a repair is pictured before and after, and the region in hand is the one that's outlined" {
  tab = open_example("A tangle to mend")
  footer_repair = ".finding:first-child .repair"
  expect tab.count(css("{footer_repair} .thumbnail:first-of-type rect")) == 8
  expect tab.count(css("{footer_repair} .thumbnail:last-of-type rect")) == 9

  tab.press_in("Paint article", "enter")
  expect (tab.count(css(".added")), tab.count(css(".erased"))) == (1, 0)
  tab.press_in("Paint menu", "enter")
  expect (tab.count(css(".added")), tab.count(css(".erased"))) == (0, 1)
}

test "the stripes on the ruler cover the widths that are too narrow" {
  tab = open_tab("/")
  (ruler, stripes) = (tab.bounding_box(css("#ruler")), tab.bounding_box(css(".tight")))
  expect ((stripes.x - ruler.x) * 1920.0 / ruler.width).round() == 600.0
  expect (stripes.width * 1920.0 / ruler.width).round() == 124.0
}

test "a repair is outlined, and then does what it said" {
  tab = open_tab("/")
  tab.click(cell(3, 4))
  tab.click("Eraser")
  tab.click(cell(1, 2))
  expect tab.texts(css(".is-error p"))
    == ["header isn’t one solid rectangle. The smallest repair adds 1 cell and erases 1 cell."]
  outline = tab.bounding_box(css(".outline"))
  expect outline.width.round() == tab.bounding_box(css(".canvas")).width.round()
  expect outline.height.round() == tab.bounding_box(cell(1, 1)).height.round()
  expect tab.bounding_box(css(".added")).overlaps(tab.bounding_box(cell(1, 2)))
  expect tab.bounding_box(css(".erased")).overlaps(tab.bounding_box(cell(3, 4)))

  pick_layout(tab, "Phone")
  tab.click("Repair header")
  expect picture(tab) == "hhhh/maas/maa./mfff"
  expect tab.count(css(".is-error")) == 0 and tab.count(css(".outline")) == 0
}

// In the picture, "a" is the header, "b" the menu, "c" the article and "d" the sidebar.
fn open_magazine_painted(desktop: Str) -> BrowserTab {
  var design = Example.magazine.design()
  design.change_layout(2, it => it.grid = grid_of(desktop))
  open_design(design)
}

test "a repair says whose cell it takes, and then takes it" {
  tab = open_magazine_painted("aad/ccd/ccc/ccc")
  expect tab.texts(css(".is-error p")) == [
    "article isn’t one solid rectangle. The smallest repair adds 1 cell. It takes 1 cell from sidebar.",
  ]
  tab.click("Repair article")
  expect picture(tab) == "hhs/aaa/aaa/aaa"
}

fn article_repair(tab: BrowserTab) -> Text? {
  headline = "article isn’t one solid rectangle. "
  tab.texts(css(".is-error p")).filter_map(text => text.strip_prefix(headline)).first()
}

test "the regions that lose cells are named in reading order" {
  tab = open_magazine_painted("baad/bccd/cccc")
  expect article_repair(tab)
    == "The smallest repair adds 2 cells. It takes 1 cell from menu and 1 cell from sidebar."

  tab.press_in("Move sidebar", "space")
  for key in ["up", "up", "space"] { tab.press(key) }
  expect tab.texts(css(".swatch .name")) == ["header", "sidebar", "menu", "article", "footer"]
  expect article_repair(tab)
    == "The smallest repair adds 2 cells. It takes 1 cell from sidebar and 1 cell from menu."
}

test "misshapen regions that lose cells are named too, each with its own count" {
  tab = open_magazine_painted("cccccc/caabdc/cc.ccc/cccccc/abd..c")
  expect article_repair(tab)
    == "The smallest repair adds 5 cells and erases 1 cell. "
      + "It takes 2 cells from header, 1 cell from menu and 1 cell from sidebar."
}

test "a repair that takes nobody's cells says no more" {
  expect article_repair(open_magazine_painted("ccc/c.c/ccc")) == "The smallest repair adds 1 cell."
}

test "following one layout's order puts the others out of order" {
  tab = open_tab("/")
  expect tab.count(css("path.backward")) == 0
  tab.click("Read in Phone’s order")
  expect tab.texts(css(".swatch .name")) == ["header", "article", "menu", "sidebar", "footer"]
  expect tab.count(css(".finding"), showing: "menu is seen before article") == 2
  expect tab.count(css("path.backward")) == 1
}

test "fixed columns that don't fit are reported, and can be looked at" {
  tab = open_tab("/")
  tab.click("Column 1: 220px")
  enter(tab, "Size", "700")
  tab.press("escape")

  // That's 700 + 280 in columns and 5 * 24 in spacing. The article then has one gap of 24.
  expect headlines(tab)[2] == "The grid doesn’t fit the screen at 1024–1099 px."
  expect tab.has_text(css(".checks"), "Its fixed columns and spacing take 1100 px.")
  expect headlines(tab)[3] == "article is too narrow at 1024–1355 px."
  tab.click(css(".finding:nth-child(4) .place"))
  expect tab.value("Screen width") == "1024" and tab.value("Name") == "article"
}

test "a region's minimum width decides where it's too narrow" {
  tab = open_tab("/")
  tab.click("Paint menu")
  enter(tab, "Min. width", "221")
  expect headlines(tab)[2] == "menu is too narrow at 1024 px and up."
}

test "a smaller narrowest screen finds more" {
  tab = open_tab("/")
  enter(tab, "Narrowest screen", "300")
  expect headlines(tab)[0] == "article is too narrow at 300–311 px."
}

test "every finding can be cleared" {
  tab = open_tab("/")
  tab.click("Start Tablet at 724 px")
  pick_layout(tab, "Phone")
  tab.click("Add a row")
  for row, name in ["menu", "article", "sidebar"] {
    tab.click("Paint {name}")
    stroke(tab, cell(row + 2, 1), cell(row + 2, 2))
  }

  expect tab.is_visible(all_clear)
  expect tab.count(css(".tight")) == 0
}

fn about_width(tab: BrowserTab) -> List<Text> { checks(tab).filter(text => text.contains(" px")) }

// The captions' widths in reading order, on one screen.
fn widths_at(tab: BrowserTab, screen: Int) -> Text {
  enter(tab, "Screen width", "{screen}")
  tab.texts(css(".caption span")).join(", ")
}

test "a least width can clear one region's warning, and squeeze another" {
  tab = open_tab("/")
  pick_layout(tab, "Tablet")
  resize_track(tab, "Column 3: 1fr", "At least", "220")
  expect about_width(tab).is_empty() and tab.count(css(".tight")) == 0
  expect widths_at(tab, 600) == "568 px, 568 px, 332 px, 220 px, 568 px"
  expect widths_at(tab, 1000) == "968 px, 968 px, 640 px, 312 px, 968 px"

  resize_track(tab, "Column 3: 1fr, at least 220px", "At least", "300")
  expect about_width(tab)
    == ["article is too narrow at 600–627 px. It needs 280 px, and gets as little as 252 px."]
  (ruler, stripes) = (tab.bounding_box(css("#ruler")), tab.bounding_box(css(".tight")))
  expect (stripes.width * 1920.0 / ruler.width).round() == 28.0
  tab.click("Start Tablet at 628 px")
  expect about_width(tab).is_empty()
}

test "least widths count toward a grid that doesn't fit" {
  var grid = grid_of("bdc")
  for at, (shares, least) in [(1, 300), (1, 210), (2, 0)] {
    grid.resize_track(:column, at, Track.sharing(shares, least))
  }

  var design = Example.magazine.design()
  design.layouts = Layouts(Layout { name: "Only", grid, gap: 0, margin: 0 })
  design.regions.set_min_width(3, 200)
  design.regions.set_min_width(2, 400)
  tab = open_design(design)
  expect about_width(tab) == [
    "The grid doesn’t fit the screen at 320–509 px. Its fixed columns, least widths and spacing take 510 px.",
    "article is too narrow at 320–909 px. It needs 400 px, and gets as little as 0 px.",
  ]

  // The article is read before the sidebar.
  expect widths_at(tab, 900) == "300 px, 390 px, 210 px"
  expect widths_at(tab, 1020) == "300 px, 480 px, 240 px"
}

test "a maximum can leave a region too narrow on every wider screen" {
  tab = open_tab("/")
  enter(tab, "Max. page width", "1200")
  expect widths_at(tab, 1100) == "1052 px, 220 px, 504 px, 280 px, 808 px"
  expect widths_at(tab, 1920) == "1152 px, 220 px, 604 px, 280 px, 908 px"
  tab.click("Paint article")
  enter(tab, "Min. width", "640")
  need = "It needs 640 px, and gets as little as 428 px."
  expect about_width(tab).last() == "article is too narrow at 1024 px and up. {need}"
  expect not tab.has_text(css(".checks"), "Start Desktop")
  ruler = tab.bounding_box(css("#ruler"))
  expect tab.bounding_boxes(css(".tight"))
      .last()
      .map(it => (it.width * 1920.0 / ruler.width).round())
    == 896.0

  for maximum in ["1236", ""] {
    enter(tab, "Max. page width", maximum)
    expect about_width(tab).last() == "article is too narrow at 1024–1235 px. {need}"
    expect tab.is_visible("Start Desktop at 1236 px")
  }
}

test "a grid that doesn't fit its maximum says so, and isn't offered a later start" {
  tab = open_tab("/")
  narrow = "article is too narrow at 1024 px and up. It needs 280 px, and gets as little as 24 px."
  enter(tab, "Max. page width", "600")
  expect about_width(tab)[1..] == [
    "The grid doesn’t fit its maximum width of 600 px. Its fixed columns and spacing take 620 px.",
    narrow,
  ]
  expect tab.texts(css(".fix")) == ["Read in Phone’s order", "Start Tablet at 724 px"]
  enter(tab, "Max. page width", "620")
  expect about_width(tab)[1..] == [narrow]

  // A layout that has another after it has no later start to offer either.
  pick_layout(tab, "Tablet")
  resize_track(tab, "Column 3: 1fr", "At least", "700")
  enter(tab, "Max. page width", "763")
  expect about_width(tab)[0]
    == "The grid doesn’t fit its maximum width of 763 px. "
      + "Its fixed columns, least widths and spacing take 764 px."
  expect tab.texts(css(".fix")) == ["Read in Phone’s order"]
}

test "a double click on a repair makes only that repair" {
  tab = open_example("A tangle to mend")
  tab.double_click("Repair menu")
  expect tab.texts(css(".repair button")) == ["Repair footer", "Repair article"]
}
