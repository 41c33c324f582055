// What the page tests do and read again and again. Rows and columns count from 1, as on the page.
import json
import test_tabs { BrowserTab, css, open_blank_tab, open_tab }
import ./rules/design { Design }

// The magazine's desktop layout, which is what a first visit shows.
pub const first_picture = "hhhh/maas/maas/mfff"

// Every number field, after the button that opens its panel if it has one.
pub const number_fields: List<(Text, Text)> = [
  ("Column 1: 220px", "Size"),
  ("Row 2: 1fr", "Shares"),
  ("Row 1: fit the content, at least 96px", "At least"),
  ("Column 2: 1fr", "At least"),
  ("", "From"),
  ("", "Gap"),
  ("", "Margin"),
  ("", "Max. page width"),
  ("", "Min. width"),
  ("", "Narrowest screen"),
  ("", "Screen width"),
]

pub fn cell(row: Int, column: Int) -> Text { css("#cell-{row - 1}-{column - 1}") }

pub fn enter(tab: BrowserTab, field: Str, text: Str) {
  tab.type(field, text)
  tab.press("enter")
}

pub fn pick_layout(tab: BrowserTab, name: Str) { tab.click(css(".band", showing: name)) }

pub fn choose_example(tab: BrowserTab, title: Str) {
  tab.click("Examples")
  tab.click(title)
}

pub fn open_example(title: Str) -> BrowserTab {
  tab = open_tab("/")
  choose_example(tab, title)
  tab
}

pub fn open_design(opened: Design) -> BrowserTab {
  tab = open_tab("/")
  keep_text(tab, json.encode(opened))
  tab
}

pub fn open_with_steps_both_ways() -> BrowserTab {
  tab = open_tab("/")
  for row in [3, 4] { tab.press_in(cell(row, 1), "enter") }
  tab.press("ctrl+z")
  tab
}

// Presses on one cell and moves to another, without letting go.
pub fn begin_stroke(tab: BrowserTab, from: Str, to: Str) {
  tab.hover(from)
  tab.pointer_down()
  tab.point_at(to, 12.0, 12.0)
}

pub fn stroke(tab: BrowserTab, from: Str, to: Str) {
  begin_stroke(tab, from, to)
  tab.pointer_up()
}

pub type Pointer = mouse | finger

// All that can be dragged, with how far to drag it.
pub table Draggable | selector: Str                                     | across: F64 | down: F64 {
  canvas            | "#cell-1-0"                                       | 300.0       | 0.0
  breakpoint        | "[aria-label='Start of Tablet']"                  | -150.0      | 0.0
  slider            | "#ruler input"                                    | -300.0      | 0.0
  preview_edge      | ".handle"                                         | -200.0      | 0.0
  region            | ".region-rows li:first-child button:not(.swatch)" | 0.0         | 90.0
}

pub fn drag_with(tab: BrowserTab, pointer: Pointer, part: Draggable) {
  hold_and_move(tab, pointer, part)
  if pointer is :mouse { tab.pointer_up() } else { tab.finger_up() }
}

pub fn hold_and_move(tab: BrowserTab, pointer: Pointer, part: Draggable) {
  box = tab.bounding_box(css(part.selector))
  (page, x, y) = (css("html"), box.x + box.width / 2.0, box.y + box.height / 2.0)
  match pointer {
    :mouse => {
      tab.point_at(page, x, y)
      tab.pointer_down()
      tab.point_at(page, x + part.across, y + part.down)
    }
    :finger => {
      tab.finger_down(page, x, y)
      tab.finger_move(page, x + part.across, y + part.down)
    }
  }
}

// The canvas, with the first letter of each cell's region, or a dot if it's empty.
pub fn picture(tab: BrowserTab) -> Text {
  rows = tab.count(css(".cell[id$='-0']"))
  columns = tab.count(css(".cell[id^='cell-0-']"))
  var letters = ""
  for row in 1..=rows {
    if row > 1 { letters.add("/") }
    for column in 1..=columns {
      label = tab.name_of(cell(row, column))
      name = label.cut_text(": ").1 else panic("a cell's label names its region")
      letters.add(if name == "empty" { "." } else { name.first_bytes(1) })
    }
  }

  letters
}

pub fn row_labels(tab: BrowserTab) -> List<Text> { tab.texts(css(".along-row .track")) }
pub fn column_labels(tab: BrowserTab) -> List<Text> { tab.texts(css(".along-column .track")) }
pub fn checks(tab: BrowserTab) -> List<Text> { tab.texts(css(".finding p")) }

pub fn column_and_gap(tab: BrowserTab) -> (Text, Text) { (column_labels(tab)[0], tab.value("Gap")) }

// Opens a track's panel, enters one of its sizes, and closes it.
pub fn resize_track(tab: BrowserTab, track: Str, field: Str, size: Str) {
  tab.click(track)
  enter(tab, field, size)
  tab.press("escape")
}

pub fn downloaded(tab: BrowserTab) -> Text {
  tab.click("Download")
  tab.downloads().last()?.text() else panic("nothing was downloaded")
}

// No other test knows where the browser keeps the design.
const design_key = "design"

pub fn kept_text(tab: BrowserTab) -> Text? { tab.stored(:unsent, design_key) }

// The page takes this for another tab's save, unless `is_heard` is false.
pub fn keep_text(tab: BrowserTab, text: Str?, is_heard: Bool = true) {
  tab.store(:unsent, design_key, text, is_heard: is_heard)
}

// Where an edit puts the text of a design that couldn't be read.
pub fn unread_text(tab: BrowserTab) -> Text? { tab.stored(:unsent, "{design_key}.unread") }

// The design that an earlier version of the page kept.
pub fn earlier_text(tab: BrowserTab) -> Text? { tab.stored(:local, design_key) }

pub fn open_with_earlier(text: Str) -> BrowserTab {
  tab = open_blank_tab()
  tab.store(:local, design_key, text)
  tab.visit("/")
  tab
}
