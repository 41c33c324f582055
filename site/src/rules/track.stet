// A track is one row or one column of a grid.
import json { Json }

pub const max_pixels = 4000
pub const max_shares = 24

pub type Pixels = Int where 1 <= it <= max_pixels
pub type Shares = Int where 1 <= it <= max_shares
pub type LeastSize = Int where 0 <= it <= max_pixels

// A track has a fixed size, or takes some shares of the space that the others leave. A row can
// instead fit its content, with a least height.
pub type Track = fixed(Pixels) | share(Shares) | fit(LeastSize)
pub Track is Json

// The pixels that it has however little room there is.
pub fn Track.least(self) -> LeastSize {
  match self {
    :fixed(pixels) => pixels
    :fit(least) => least
    :share(_) => 0
  }
}

pub fn Track.shares(self) -> Int {
  if self is :share(shares) { shares } else { 0 }
}

// How it's sized, apart from any least size.
pub fn Track.label(self) -> Text {
  match self {
    :fixed(pixels) => "{pixels}px"
    :share(shares) => "{shares}fr"
    :fit(_) => "fit"
  }
}
