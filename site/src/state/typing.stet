// Takes in what's being typed before a drag begins. A field only reports that as it loses the
// focus, which with a mouse is too late, and with a finger is never.
import browser
import ./editor

var layout_at_press: Size = 0

// A typed width may bring up another layout than the one that was pressed on.
pub live has_changed_layout = editor.index != @layout_at_press

// This hears a press before its target does. Whatever can be dragged is marked `data-drags`.
pub fn finish_before_drags(app: HTMLElement) {
  app.on_pointerdown(event => {
    if event.target?.as<Element>()?.closest("[data-drags]") is none { return }
    @layout_at_press = editor.index
    if app.query_selector("input:focus") is some(field) { field.blur() }
  }, capture: true)
}
