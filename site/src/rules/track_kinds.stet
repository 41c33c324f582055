// The three ways to size a track, and what a track becomes when it's changed from one to another.
import ./grid { Axis, suits }
import ./track { Track }

pub table Kind | label: Str {
  fixed        | "Fixed size"
  sharing      | "Share the leftover"
  fitting      | "Fit the content"
}

pub table kind_of(track: Track) -> Kind {
  :fixed(_)                          => :fixed
  :share(_) or :share_at_least(_, _) => :sharing
  :fit(_)                            => :fitting
}

pub fn is_offered(kind: Kind, axis: Axis) -> Bool { kind is not :fitting or axis is :row }

// Returns none if the track is already of that kind. A row's size and its least height carry over
// between fixed and fitting, and nothing else does.
pub fn changed_to(track: Track, kind: Kind, axis: Axis) -> Track? {
  require is_offered(kind, axis)
  claim (result is none) == (kind_of(track) == kind)
  claim if result is some(changed) { kind_of(changed) == kind and suits(changed, axis) }

  if kind_of(track) == kind { return none }
  match kind {
    :fixed if track is :fit(least) and least > 0 => :fixed(least)
    :fixed => :fixed(if axis is :row { 80 } else { 200 })
    :sharing => :share(1)
    :fitting => :fit(track.least())
  }
}
