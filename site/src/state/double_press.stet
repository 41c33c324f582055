// A panel that follows its track leaves the canvas under the pointer, where the rest of a double
// click would paint. Stet drops such a press on other controls, but a stroke begins before a click.
const longest_pause_ms = 500.0
const farthest_slip = 16.0

data Press { x: F64, y: F64, time_ms: F64 }

var first: Press? = none

pub fn note_first(event: PointerEvent) {
  @first = Press { x: event.client_x, y: event.client_y, time_ms: event.time_stamp }
}

pub fn is_second(event: PointerEvent) -> Bool {
  earlier = @first else return false
  slip = max((event.client_x - earlier.x).abs(), (event.client_y - earlier.y).abs())
  event.time_stamp - earlier.time_ms < longest_pause_ms and slip <= farthest_slip
}
