// What has to be settled before a press of a mouse, a finger or a pen may begin a drag. Whatever
// can be dragged is marked `data-drags`.
import browser
import ./editor

const longest_pause_ms = 500.0

// A finger doesn't come down twice as exactly as a mouse does.
const farthest_mouse_slip = 16.0
const farthest_finger_slip = 32.0

data Press { x: F64, y: F64, time_ms: F64 }

// The latest press on something that can't be dragged. A double click on a cell is meant to paint.
var first: Press? = none

// The layout that was in view as the latest press on something draggable began.
var pressed_layout: Size = 0

fn is_on_draggable(event: Event?) -> Bool {
  event?.target?.as<Element>()?.closest("[data-drags]") is not none
}

// Takes in what's being typed before a drag begins, by hearing the press before its target does. A
// field only reports its typing as it loses the focus, which with a mouse is too late, and with a
// finger is never.
pub fn enter_typing_before_drags(app: HTMLElement) {
  app.on_pointerdown(event => {
    if not is_on_draggable(event) { return }
    @pressed_layout = editor.index
    if app.query_selector("input:focus") is some(field) { field.blur() }
  }, capture: true)
}

// The page calls this as any press begins and ends.
pub fn note(event: PointerEvent) {
  if not is_on_draggable(browser.event_of(event.handle)) {
    @first = Press { x: event.client_x, y: event.client_y, time_ms: event.time_stamp }
  }
}

// A press on a panel, a menu or a dialog can leave the canvas or the slider under the pointer,
// where the rest of a double click would act. Stet drops such a click, but those two act before a
// click.
pub fn is_second(event: PointerEvent) -> Bool {
  earlier = @first else return false
  slip = max((event.client_x - earlier.x).abs(), (event.client_y - earlier.y).abs())
  farthest = if event.touch or event.pen { farthest_finger_slip } else { farthest_mouse_slip }
  event.time_stamp - earlier.time_ms < longest_pause_ms and slip <= farthest
}

// A typed width that this press took in may have brought up another layout than the one it was on.
pub fn may_paint(event: PointerEvent) -> Bool {
  event.button == 0 and editor.index == @pressed_layout and not is_second(event)
}
