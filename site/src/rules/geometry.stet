// Where the tracks lie on the canvas. Positions are percentages of its width or its height.
import ./grid { Cell }
import ./track { Track }

// A row that fits is drawn as if it had this much content, and the preview gives it as much.
const content_height = 48

fn drawn_pixels(track: Track) -> Int {
  if track is :fit(least) { max(least, content_height) } else { track.least() }
}

// The edges before, between and after the tracks, on a screen that has `room` pixels for them.
// They only roughly follow the true sizes, since even a thin track has to be easy to paint.
pub fn edges_of(tracks: [Track], room: Int) -> List<F64> {
  unshared = tracks.filter(track => track.shares() == 0)
  leftover = F64(max(1, room - unshared.sum(drawn_pixels)))
  one_share = leftover / F64(max(1, tracks.sum(track => track.shares())))
  sizes = tracks.map(track => max(F64(drawn_pixels(track)), one_share * F64(track.shares())))

  count = F64(tracks.size)
  least = min(11.0, 96.0 / count)
  scale = (100.0 - least * count) / sizes.sum()
  var edges: List<F64> = [0.0]
  for at, size in sizes { edges.push(edges[at] + least + size * scale) }
  edges
}

// This is -1 before the first track, and the number of tracks after the last.
pub fn track_at(edges: [F64], position: F64) -> Int { edges.count(edge => edge <= position) - 1 }

// The cells along a straight line, so that a quick stroke leaves no gaps.
pub fn cells_along(from: Cell, to: Cell) -> List<Cell> {
  steps = max((to.row - from.row).abs(), (to.column - from.column).abs())
  if steps == 0 { return [to] }

  List.filled_by(steps + 1, step => Cell {
    row: part_way(from.row, to.row, step, steps),
    column: part_way(from.column, to.column, step, steps),
  })
}

// Rounds to the nearest whole number.
fn part_way(from: Int, to: Int, step: Int, steps: Int) -> Int {
  from + (2 * (to - from) * step + steps).floor_div(2 * steps)
}
