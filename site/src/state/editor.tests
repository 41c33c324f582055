import test_tabs { BrowserTab, css, open_tab }
import ../steps { cell }

with test_tabs

type Pointer = mouse | finger

// All that can be dragged, with how far to drag it.
table Draggable | selector: Str                                     | across: F64 | down: F64 {
  canvas        | "#cell-1-0"                                       | 300.0       | 0.0
  breakpoint    | "[aria-label='Start of Tablet']"                  | -150.0      | 0.0
  slider        | "#ruler input"                                    | -300.0      | 0.0
  preview_edge  | ".handle"                                         | -200.0      | 0.0
  region        | ".region-rows li:first-child button:not(.swatch)" | 0.0         | 90.0
}

fn drag_with(tab: BrowserTab, pointer: Pointer, part: Draggable) {
  box = tab.bounding_box(css(part.selector))
  (page, x, y) = (css("html"), box.x + box.width / 2.0, box.y + box.height / 2.0)
  match pointer {
    :mouse => {
      tab.point_at(page, x, y)
      tab.pointer_down()
      tab.point_at(page, x + part.across, y + part.down)
      tab.pointer_up()
    }
    :finger => {
      tab.finger_down(page, x, y)
      tab.finger_move(page, x + part.across, y + part.down)
      tab.finger_up()
    }
  }
}

// Gives the design and the width in view, and then starts the page afresh.
fn take_outcome(tab: BrowserTab) -> (Text?, Text) {
  tab.focus("Help")
  outcome = (tab.stored(:local, "design"), tab.value("Screen width"))
  tab.store(:local, "design", none)
  tab.type("Slide through the widths", "1280")
  outcome
}

// Text and numbers, for a region, for a layout and for the view.
const typed_entries: List<(Text, Text)> = [
  ("Name", "top"), ("Layout name", "Wide"), ("Gap", "40"), ("Screen width", "1300"),
]

test "leaving a field for any drag comes to the same as pressing Enter first" {
  set_time_limit(5m)
  (pointer, part) = (each(Pointer.all), each(Draggable.all))
  tab = open_tab("/")
  for (field, text) in typed_entries {
    tab.type(field, text)
    tab.press("enter")
    drag_with(tab, pointer, part)
    wanted = take_outcome(tab)

    tab.type(field, text)
    drag_with(tab, pointer, part)
    expect (field, take_outcome(tab)) == (field, wanted)
  }
}
