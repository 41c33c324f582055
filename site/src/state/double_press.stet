// A press on a panel, a menu or a dialog can leave the canvas or the slider under the pointer,
// where the rest of a double click would act. Stet drops such a click, but those two act before a
// click.
import browser

const longest_pause_ms = 500.0

// A finger doesn't come down twice as exactly as a mouse does.
const farthest_mouse_slip = 16.0
const farthest_finger_slip = 32.0

data Press { x: F64, y: F64, time_ms: F64 }

var first: Press? = none

// The page calls this as any press begins and ends. A double click on a cell is meant to paint, so
// one on anything that's marked `data-drags` doesn't count.
pub fn note(event: PointerEvent) {
  target = browser.event_of(event.handle)?.target?.as<Element>()
  if target?.closest("[data-drags]") is none {
    @first = Press { x: event.client_x, y: event.client_y, time_ms: event.time_stamp }
  }
}

pub fn is_second(event: PointerEvent) -> Bool {
  earlier = @first else return false
  slip = max((event.client_x - earlier.x).abs(), (event.client_y - earlier.y).abs())
  farthest = if event.touch or event.pen { farthest_finger_slip } else { farthest_mouse_slip }
  event.time_stamp - earlier.time_ms < longest_pause_ms and slip <= farthest
}
