// A field for a whole number, which only ever passes on one from `least` to `most`.
import browser
import widgets/toasts

// With `is_instant` it does so at each key. A field in a popover needs that, since a press
// elsewhere removes it before the browser has reported its change. `on.finish` says that a new
// number was entered, or that the focus has left it. With `is_optional` it may be emptied,
// which `on.clear` reports.
pub view NumberField(
  label: Str,
  number: Int?,
  least: Int,
  most: Int,
  unit: Str = "px",
  is_instant: Bool = false,
  is_optional: Bool = false,
  on.set: Int,
  on.clear,
  on.finish,
) {
  var unfinished: Text? = none
  var before_typing = number
  var input: HTMLInputElement? = none

  fn number_in(typed: Str) -> Int? {
    entered = try typed.trim().to_int()
    if least <= entered <= most { entered } else { none }
  }

  // The first digits of a number that's refused have taken effect, and have to be taken back.
  fn outcome_of(typed: Str) -> Int? { number_in(typed) else @before_typing }

  fn note(typed: Str) {
    // A number that didn't come from this typing, such as another tab's, is the one to go back to.
    is_from_typing = @unfinished is some(so_far) and outcome_of(so_far) == number
    if not is_from_typing { @before_typing = number }
    @unfinished = typed
    if is_instant and outcome_of(typed) is some(outcome) { on.set(outcome) }
  }

  fn refuse() {
    toasts.show("“{label}” takes a whole number from {least} to {most}.", kind: :warning)
  }

  // The browser gives text such as "3e" as empty, and that mustn't pass for emptying the field.
  fn has_bad_text() -> Bool { @input is some(field) and field.validity.bad_input }

  fn enter(typed: Str) {
    @unfinished = none
    match number_in(typed) {
      some(entered) => on.set(entered)
      none if is_optional and typed.is_empty() and not has_bad_text() => on.clear()
      none => refuse()
    }
  }

  fn finish() {
    // In a field that was empty, the browser doesn't report bad text as a change at all.
    if number is none and has_bad_text() and @input is some(field) {
      field.value = ""
      refuse()
    }

    if number != @before_typing { on.finish() }
  }

  fn leave() {
    @unfinished = none
    finish()
  }

  <label class="field">
    <span>{label}</span>
    <span class="input">
      <input
        type="number"
        aria-label={label}
        min={least}
        max={most}
        placeholder={if is_optional { "none" } else { none }}
        value={@unfinished else number.map(shown => "{shown}") else ""}
        on.mount={@input = element.as<HTMLInputElement>()}
        on.input={note(value)}
        on.keydown.enter={finish()}
        on.blur={leave()}
        on.change={enter(value)}
      />
      <span class="muted">{unit}</span>
    </span>
  </label>
}
