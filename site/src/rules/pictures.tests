// Tests write a grid as a picture such as "aab/a.b". A slash ends a row, "a" is region 0, "b" is
// region 1, and a dot is an empty cell.
import ./grid { Cell, Grid }
import ./track { Track }

pub fn grid_of(picture: Str) -> Grid {
  lines = picture.split('/').list()
  even = Track.share(1)
  var painted = Grid(List.filled(lines[0].size, even), List.filled(lines.size, even))
  for row, line in lines {
    for column, letter in line.bytes {
      if letter != '.' { painted.paint(Cell { row, column }, Int(letter - 'a')) }
    }
  }

  painted
}

pub fn picture_of(painted: Grid) -> Text {
  painted.owners.map(line => line.map(letter_of).join("")).join("/")
}

fn letter_of(owner: Int?) -> Text {
  if owner is some(id) { "{Char('a' + u8(id))}" } else { "." }
}
