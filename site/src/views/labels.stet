// What's written over the paint: each region's name, joined up in reading order.
import ../rules/order { Stop, reading_path }
import ../rules/shape { Rect, shape_of }
import ../state/editor
import ./canvas
import ./colors { hue_of }

data Point { x: F64, y: F64 }

live path = reading_path(editor.grid, editor.regions)

// The middle of a misshapen region may not be in it, so that one is labeled on its first cell.
fn label_point(stop: Stop) -> Point {
  (columns, rows) = (canvas.column_edges, canvas.row_edges)
  rect = match shape_of(editor.grid, stop.region.id) {
    :solid(whole) => whole
    else => Rect.between(stop.cell, stop.cell)
  }

  Point {
    x: (columns[rect.left] + columns[rect.right + 1]) / 2.0,
    y: (rows[rect.top] + rows[rect.bottom + 1]) / 2.0,
  }
}

pub view RegionLabels() {
  live points = @path.map(stop => label_point(stop))

  <div class="labels" aria-hidden="true">
    <svg width="100%" height="100%">
      for at in 1..@path.size {
        (from, to) = (@points[at - 1], @points[at])
        <line
          class.backward={@path[at].is_seen_before(@path[at - 1])}
          x1="{from.x}%"
          y1="{from.y}%"
          x2="{to.x}%"
          y2="{to.y}%"
        />
      }
    </svg>
    for at, stop in @path key stop.region.id {
      position = editor.regions.position(stop.region.id) else continue
      <span
        class="label tinted"
        class.misshapen={shape_of(editor.grid, stop.region.id) is :misshapen}
        style.--hue={hue_of(stop.region.id)}
        style.left="{@points[at].x}%"
        style.top="{@points[at].y}%"
      >
        <b class="ordinal">"{position + 1}"</b>
        <span>{stop.region.name}</span>
      </span>
    }
  </div>
}
