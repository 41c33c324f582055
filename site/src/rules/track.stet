// A track is one row or one column of a grid.
import json { Json }

pub const max_pixels = 4000
pub const max_shares = 24

pub type Pixels = Int where 1 <= it <= max_pixels
pub type Shares = Int where 1 <= it <= max_shares

// A track has a fixed size, or takes some shares of the space that the fixed ones leave.
pub type Track = fixed(Pixels) | share(Shares)
pub Track is Json

pub fn Track.pixels(self) -> Int {
  if self is :fixed(pixels) { pixels } else { 0 }
}

pub fn Track.shares(self) -> Int {
  if self is :share(shares) { shares } else { 0 }
}

pub fn Track.label(self) -> Text {
  match self {
    :fixed(pixels) => "{pixels}px"
    :share(shares) => "{shares}fr"
  }
}
