// A field for a whole number, which only ever passes on one from `least` to `most`.
import widgets/toasts

pub view NumberField(
  label: Str,
  number: Int,
  least: Int,
  most: Int,
  unit: Str = "px",
  on.set: Int,
) {
  fn enter(typed: Str) {
    match typed.trim().to_int() {
      some(entered) if least <= entered <= most => on.set(entered)
      else => toasts.show("“{label}” takes a whole number from {least} to {most}.", kind: :warning)
    }
  }

  <label class="field">
    <span>{label}</span>
    <span class="input">
      <input
        type="number"
        aria-label={label}
        min={least}
        max={most}
        value={"{number}".trim()}
        on.change={enter(value)}
      />
      <span class="muted">{unit}</span>
    </span>
  </label>
}
