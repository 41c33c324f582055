import json
import test_tabs { BrowserTab, css, open_tab }
import ../rules/examples { Example }
import ../steps {
  choose_example, earlier_text, enter, first_picture, keep_text, kept_text, open_with_earlier,
  open_with_steps_both_ways, picture,
}

with test_tabs

type Pointer = mouse | finger

// All that can be dragged, with how far to drag it.
table Draggable | selector: Str                                     | across: F64 | down: F64 {
  canvas        | "#cell-1-0"                                       | 300.0       | 0.0
  breakpoint    | "[aria-label='Start of Tablet']"                  | -150.0      | 0.0
  slider        | "#ruler input"                                    | -300.0      | 0.0
  preview_edge  | ".handle"                                         | -200.0      | 0.0
  region        | ".region-rows li:first-child button:not(.swatch)" | 0.0         | 90.0
}

fn drag_with(tab: BrowserTab, pointer: Pointer, part: Draggable) {
  hold_and_move(tab, pointer, part)
  if pointer is :mouse { tab.pointer_up() } else { tab.finger_up() }
}

fn hold_and_move(tab: BrowserTab, pointer: Pointer, part: Draggable) {
  box = tab.bounding_box(css(part.selector))
  (page, x, y) = (css("html"), box.x + box.width / 2.0, box.y + box.height / 2.0)
  match pointer {
    :mouse => {
      tab.point_at(page, x, y)
      tab.pointer_down()
      tab.point_at(page, x + part.across, y + part.down)
    }
    :finger => {
      tab.finger_down(page, x, y)
      tab.finger_move(page, x + part.across, y + part.down)
    }
  }
}

// Gives the design and the width in view, and then starts the page afresh.
fn take_outcome(tab: BrowserTab) -> (Text?, Text) {
  tab.focus("Help")
  outcome = (kept_text(tab), tab.value("Screen width"))
  keep_text(tab, none)
  tab.type("Slide through the widths", "1280")
  outcome
}

// Text and numbers, for a region, for a layout and for the view.
const typed_entries: List<(Text, Text)> = [
  ("Name", "top"), ("Layout name", "Wide"), ("Gap", "40"), ("Screen width", "1300"),
]

test "leaving a field for any drag comes to the same as pressing Enter first" {
  set_time_limit(5m)
  (pointer, part) = (each(Pointer.all), each(Draggable.all))
  tab = open_tab("/")
  for (field, text) in typed_entries {
    tab.type(field, text)
    tab.press("enter")
    drag_with(tab, pointer, part)
    wanted = take_outcome(tab)

    tab.type(field, text)
    drag_with(tab, pointer, part)
    expect (field, take_outcome(tab)) == (field, wanted)
  }
}

test "a drag that changes the design is neither lost nor added to by a stray touch" {
  set_time_limit(3m)
  part = each(Draggable.canvas, Draggable.breakpoint)
  touched = css(each("#cell-3-3", "[aria-label='Start of Desktop']"))
  tab = open_tab("/")
  drag_with(tab, :mouse, part)
  wanted = take_outcome(tab)
  expect wanted.0 is not none

  for is_rejected in [false, true] {
    hold_and_move(tab, :mouse, part)
    tab.finger_down(touched, 9.0, 12.0)
    tab.finger_move(touched, 40.0, 12.0)
    if is_rejected { tab.cancel_touch() } else { tab.finger_up() }
    tab.pointer_up()
    expect take_outcome(tab) == wanted
  }
}

// Each of the ways in which the editor comes to save.
type Edit = change | adjust | drag | undo | redo

fn make_edit(tab: BrowserTab, kind: Edit) {
  match kind {
    :change => enter(tab, "Gap", "40")
    :adjust => {
      tab.click("Column 1: 220px")
      tab.click("Share the leftover")
    }
    :drag => drag_with(tab, :mouse, :canvas)
    :undo => tab.click("Undo")
    :redo => tab.click("Redo")
  }
}

test "no edit is saved over a design that this tab hasn't seen, and the tab then shows that one" {
  set_time_limit(2m)
  kind = each(Edit.all)
  tab = open_with_steps_both_ways()
  newer = json.encode(Example.dashboard.design())
  keep_text(tab, newer, is_heard: false)
  make_edit(tab, kind)
  expect kept_text(tab) == newer
  expect picture(tab) == "mttt/mttt/mcca/mooa"
  expect tab.is_disabled("Undo") and tab.is_disabled("Redo")
  expect tab.is_visible("Another tab has changed this design, so your last change wasn’t made.")
}

test "every edit is still made while the browser can't save it" {
  set_time_limit(2m)
  kind = each(Edit.all)
  var files = List<Text>()
  for is_full in [false, true] {
    tab = open_with_steps_both_ways()
    tab.set_storage_full(is_full)
    for key in ["ctrl+shift+z", "up", "up", "enter", "ctrl+z"] { tab.press(key) }
    make_edit(tab, kind)
    tab.click("Save")
    files.push(tab.downloads()[0].text())
    keep_text(tab, none)
    tab.close()
  }

  expect files[1] == files[0]
}

const dashboard_picture = "mttt/mttt/mcca/mooa"
const unreadable = "The design that this browser kept couldn’t be read, so here’s an example."

test "a design that an earlier version kept opens in every tab, and they share its edits" {
  first = open_with_earlier(json.encode(Example.dashboard.design()))
  second = open_tab("/")
  expect picture(first) == dashboard_picture and picture(second) == dashboard_picture
  enter(first, "Gap", "40")
  enter(second, "Margin", "50")
  first.reload()
  for tab in [first, second] {
    expect (picture(tab), tab.value("Gap"), tab.value("Margin")) == (dashboard_picture, "40", "50")
  }
}

test "an earlier version's design doesn't come back once it has been replaced" {
  tab = open_with_earlier(json.encode(Example.dashboard.design()))
  choose_example(tab, "Magazine article")
  tab.reload()
  expect picture(tab) == first_picture
}

test "an earlier version's design doesn't pass for one that can't be read, but can be opened" {
  tab = open_with_earlier(json.encode(Example.dashboard.design()))
  keep_text(tab, "[]")
  tab.reload()
  expect picture(tab) == first_picture and tab.is_visible(unreadable)
  choose_example(tab, "Dashboard")
  tab.reload()
  expect picture(tab) == dashboard_picture and not tab.is_visible(unreadable)
}

test "an earlier version's design that can't be read is reported until the first edit, and is kept" {
  tab = open_with_earlier("[]")
  expect picture(tab) == first_picture and tab.is_visible(unreadable)
  enter(tab, "Gap", "40")
  expect not tab.is_visible(unreadable) and earlier_text(tab) == "[]"
}
