// A track is one row or one column of a grid.
import json { Json }

pub const max_pixels = 4000
pub const max_shares = 24

pub type Pixels = Int where 1 <= it <= max_pixels
pub type Shares = Int where 1 <= it <= max_shares
pub type LeastSize = Int where 0 <= it <= max_pixels

// A track has a fixed size, or takes some shares of the space that the others leave. A sharing
// column can have a least width, and a row can fit its content, with a least height.
pub type Track = fixed(Pixels) | share(Shares) | share_at_least(Shares, Pixels) | fit(LeastSize)
pub Track is Json

// A least width of 0 is none, so a sharing track without one is saved as it always was.
pub fn Track.sharing(shares: Shares, least: LeastSize) -> Track {
  claim result.shares() == shares and result.least() == least

  if least == 0 { :share(shares) } else { :share_at_least(shares, least) }
}

// The pixels that it has however little room there is.
pub fn Track.least(self) -> LeastSize {
  match self {
    :fixed(pixels) | :share_at_least(_, pixels) => pixels
    :fit(least) => least
    :share(_) => 0
  }
}

pub fn Track.shares(self) -> Int {
  if self is :share(shares) | :share_at_least(shares, _) { shares } else { 0 }
}

// How it's sized, apart from any least size.
pub fn Track.label(self) -> Text {
  match self {
    :fixed(pixels) => "{pixels}px"
    :share(shares) | :share_at_least(shares, _) => "{shares}fr"
    :fit(_) => "fit"
  }
}
