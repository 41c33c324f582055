// How the design is kept in the browser. There's one for all the tabs, and each edit saves it.
//
// It's in the area `:unsent`, the only one that's on disk in time to outlast a killed browser.
// Earlier versions of the page kept it in `:local`. That design is only read, and stands in until
// the first edit. Copying it as the page opens could replace what's yet to come back after a crash.
import storage
import ../rules/design { Design, read_design }
import ../rules/examples { Example }

// Another tab has saved a design that this one hadn't seen.
pub data Outdated {}

const design_key = "design"

// `on.outside_change` says that the design is now another tab's, or one that a crash had taken.
pub helper kept_design(on.outside_change) {
  live earlier = storage.slot(design_key, Example.magazine.design(), from_text: read_design)
  var is_earlier_outdated = Storage.get(:unsent, design_key) is not none

  live current = storage.slot(
    design_key,
    if @is_earlier_outdated { Example.magazine.design() } else { @earlier.value },
    from_text: read_design,
    area: :unsent,
    on.outside_change: on.outside_change(),
  )

  // This is the magazine if nothing is kept, or if that can't be read.
  pub live value = @current.value

  pub live is_unreadable =
    @current.is_unreadable or (@current.found is none and @earlier.is_unreadable)

  // A tab that was frozen may have missed another's saves, and mustn't put its old design back. It
  // then fails with `Outdated`, and `value` is the newer design.
  pub fn write(next: Design) {
    seen = copy @value
    @current.change(newest => {
      if newest != seen { fail Outdated {} }
      newest = next
    }) catch outdated {
      @current.read_again()
      fail outdated
    }
  }
}
