// What's written over the paint: each region's name, joined up in reading order.
import ../rules/order { Stop, reading_path }
import ../rules/shape { Rect, shape_of }
import ../state/editor
import ./canvas
import ./colors { hue_of }

// Where a label goes, and the width that it has there.
data Spot { x: F64, y: F64, room: F64 }

live path = reading_path(editor.grid, editor.regions)

// The middle of a misshapen region may not be in it, so that one is labeled on its first cell.
fn spot_for(stop: Stop) -> Spot {
  (columns, rows) = (canvas.column_edges, canvas.row_edges)
  rect = match shape_of(editor.grid, stop.region.id) {
    :solid(whole) => whole
    else => Rect.between(stop.cell, stop.cell)
  }

  Spot {
    x: (columns[rect.left] + columns[rect.right + 1]) / 2.0,
    y: (rows[rect.top] + rows[rect.bottom + 1]) / 2.0,
    room: columns[rect.right + 1] - columns[rect.left],
  }
}

// A backward step bows to one side, or in a single column it would lie on top of the others.
fn curve(from: Spot, to: Spot, is_backward: Bool) -> Text {
  bow = if is_backward { 0.9 } else { 0.0 }
  x = ((from.x + to.x) / 2.0 + (from.y - to.y) * bow).clamp(0.0, 100.0)
  y = ((from.y + to.y) / 2.0 + (from.x - to.x) * bow).clamp(0.0, 100.0)
  "M {from.x} {from.y} Q {x} {y} {to.x} {to.y}"
}

pub view RegionLabels() {
  live spots = @path.map(stop => spot_for(stop))

  <div class="labels" aria-hidden="true">
    <svg viewBox="0 0 100 100" preserveAspectRatio="none">
      for at in 1..@path.size {
        is_backward = @path[at].is_seen_before(@path[at - 1])
        <path class.backward={is_backward} d={curve(@spots[at - 1], @spots[at], is_backward)}/>
      }
    </svg>
    for at, stop in @path key stop.region.id {
      position = editor.regions.position(stop.region.id) else continue
      <span
        class="label tinted"
        class.misshapen={shape_of(editor.grid, stop.region.id) is :misshapen}
        style.--hue={hue_of(stop.region.id)}
        style.left="{@spots[at].x}%"
        style.top="{@spots[at].y}%"
        style.max-width="{@spots[at].room}%"
      >
        <b class="ordinal">"{position + 1}"</b>
        <span>{stop.region.name}</span>
      </span>
    }
  </div>
}
