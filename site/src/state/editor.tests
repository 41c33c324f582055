// How a drag gets on with typing, and with a second pointer.
import test_tabs { BrowserTab, css, open_tab }
import ../steps { Draggable, Pointer, drag_with, hold_and_move, keep_text, kept_text }

with test_tabs

// Gives the design and the width in view, and then starts the page afresh.
fn take_outcome(tab: BrowserTab) -> (Text?, Text) {
  tab.focus("Help")
  outcome = (kept_text(tab), tab.value("Screen width"))
  keep_text(tab, none)
  tab.type("Slide through the widths", "1280")
  outcome
}

// Text and numbers, for a region, for a layout and for the view.
const typed_entries: List<(Text, Text)> = [
  ("Name", "top"), ("Layout name", "Wide"), ("Gap", "40"), ("Screen width", "1300"),
]

test "leaving a field for any drag comes to the same as pressing Enter first" {
  set_time_limit(5m)
  (pointer, part) = (each(Pointer.all), each(Draggable.all))
  tab = open_tab("/")
  for (field, text) in typed_entries {
    tab.type(field, text)
    tab.press("enter")
    drag_with(tab, pointer, part)
    wanted = take_outcome(tab)

    tab.type(field, text)
    drag_with(tab, pointer, part)
    expect (field, take_outcome(tab)) == (field, wanted)
  }
}

test "a drag that changes the design is neither lost nor added to by a stray touch" {
  set_time_limit(3m)
  part = each(Draggable.canvas, Draggable.breakpoint)
  touched = css(each("#cell-3-3", "[aria-label='Start of Desktop']"))
  tab = open_tab("/")
  drag_with(tab, :mouse, part)
  wanted = take_outcome(tab)
  expect wanted.0 is not none

  for is_rejected in [false, true] {
    hold_and_move(tab, :mouse, part)
    tab.finger_down(touched, 9.0, 12.0)
    tab.finger_move(touched, 40.0, 12.0)
    if is_rejected { tab.cancel_touch() } else { tab.finger_up() }
    tab.pointer_up()
    expect take_outcome(tab) == wanted
  }
}
