// A field for a whole number, which only ever passes on one from `least` to `most`.
import browser
import widgets/toasts
import ../state/drafts
import ./draft_input { DraftInput }

// With `is_instant` it does so at each key. A field in a popover needs that, since a press
// elsewhere removes it before the browser has reported its change. `on.finish` says that a new
// number was entered, or that the focus has left it. With `is_optional` it may be emptied,
// which `on.clear` reports.
pub view NumberField(
  label: Str,
  number: Int?,
  least: Int,
  most: Int,
  unit: Str = "px",
  is_instant: Bool = false,
  is_optional: Bool = false,
  on.set: Int,
  on.clear,
  on.finish,
) {
  var before_typing = number
  var input: HTMLInputElement? = none
  live draft = drafts.draft(
    on.type: pass_on(value.text, value.replaced),
    on.take_back: take_back(value),
    on.bring_back: pass_on(value, none),
  )
  live shown = number.map(it => "{it}") else ""

  fn number_in(typed: Str) -> Int? {
    entered = try typed.trim().to_int()
    if least <= entered <= most { entered } else { none }
  }

  // The first digits of a number that's refused have taken effect, and have to be taken back.
  fn outcome_of(typed: Str) -> Int? { number_in(typed) else @before_typing }

  // `so_far` is the typing that `typed` takes the place of.
  fn pass_on(typed: Str, so_far: Str?) {
    // A number that didn't come from this typing, such as another tab's, is the one to go back to.
    is_from_typing = so_far is some(earlier) and outcome_of(earlier) == number
    if not is_from_typing { @before_typing = number }
    if is_instant and outcome_of(typed) is some(outcome) { on.set(outcome) }
  }

  // Empty text is no number, so it leaves the one from before the typing.
  fn take_back(typed: Str) {
    pass_on("", typed)
    clear_bad_text()
  }

  // The browser gives text such as "3e" as empty, and that mustn't pass for emptying the field.
  fn has_bad_text() -> Bool { @input is some(field) and field.validity.bad_input }

  // Drawing an empty value wouldn't remove it.
  fn clear_bad_text() {
    if has_bad_text() and @input is some(field) { field.value = @shown }
  }

  fn refuse() {
    clear_bad_text()
    toasts.show("“{label}” takes a whole number from {least} to {most}.", kind: :warning)
  }

  fn enter() {
    typed = @draft.end() else return
    match number_in(typed) {
      some(entered) => on.set(entered)
      none if is_optional and typed.is_empty() and not has_bad_text() => on.clear()
      none => refuse()
    }
  }

  // The browser doesn't report every entry as a change, such as one that Redo brought back.
  fn finish() {
    enter()
    if number != @before_typing { on.finish() }
  }

  <label class="field">
    <span>{label}</span>
    <span class="input">
      <DraftInput
        draft={@draft}
        shown={@shown}
        type="number"
        aria-label={label}
        min={least}
        max={most}
        placeholder={if is_optional { "none" } else { none }}
        on.appear={@input = value.as<HTMLInputElement>()}
        on.keydown.enter={finish()}
        on.blur={finish()}
        on.change={enter()}
      />
      <span class="muted">{unit}</span>
    </span>
  </label>
}
