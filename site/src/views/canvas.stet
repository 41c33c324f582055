// The grid that regions are painted on, with a pointer or with the keys.
import ../rules/geometry { edges_of, track_at }
import ../rules/grid { Cell }
import ../state/editor
import ../state/painter
import ../state/presses
import ./colors { hue_of }
import ./labels { RegionLabels }
import ./repair_outline { RepairOutline }

const typical_height = 800

pub live column_edges = edges_of(editor.grid.columns, editor.layout.page_width(editor.width))
pub live row_edges = edges_of(editor.grid.rows, typical_height)

var last_focused = Cell { row: 0, column: 0 }

// The one cell that Tab stops at.
live cursor = if editor.grid.has(@last_focused) {
  @last_focused
} else {
  Cell { row: 0, column: 0 }
}

fn cell_under(event: PointerEvent) -> Cell {
  Cell {
    row: track_at(@row_edges, 100.0 * event.y / event.height),
    column: track_at(@column_edges, 100.0 * event.x / event.width),
  }
}

fn press(event: PointerEvent) {
  if presses.may_paint(event) { painter.press(event.id, cell_under(event)) }
}

fn move_cursor(event: KeyEvent) {
  next = match event.key {
    "ArrowUp" => @cursor.moved(-1, 0)
    "ArrowDown" => @cursor.moved(1, 0)
    "ArrowLeft" => @cursor.moved(0, -1)
    "ArrowRight" => @cursor.moved(0, 1)
    else => return
  }

  event.prevent_default()
  if not editor.grid.has(next) { return }
  if event.shift { painter.dab(next) }
  @last_focused = next
  Window.focus("cell-{next.row}-{next.column}")
}

pub view Canvas() {
  <div
    class="canvas tinted"
    class.erasing={painter.tool is :eraser}
    style.--hue={hue_of(painter.region?.id else 0)}
    role="group"
    aria-label="Grid to paint"
    data-drags=""
    on.pointerdown={press(event)}
    on.pointermove={painter.move(event.id, cell_under(event))}
    on.pointerup={painter.release(event.id)}
    on.pointercancel={painter.interrupt(event.id)}
    on.keydown={move_cursor(event)}
  >
    for cell in editor.grid.cells() key (cell.row, cell.column) { <CellButton cell={cell}/> }
    <RegionLabels/>
    <RepairOutline/>
  </div>
}

view CellButton(cell: Cell) {
  live owner = editor.grid.owner(cell)
  live name = editor.regions.all.first_where(region => @owner == region.id)?.name else "empty"

  <button
    id="cell-{cell.row}-{cell.column}"
    class="cell plain"
    aria-label="Row {cell.row + 1}, column {cell.column + 1}: {@name}"
    data-allow-double-press=""
    tabindex={if cell == @cursor { 0 } else { -1 }}
    style.top="{@row_edges[cell.row]}%"
    style.left="{@column_edges[cell.column]}%"
    style.height="{@row_edges[cell.row + 1] - @row_edges[cell.row]}%"
    style.width="{@column_edges[cell.column + 1] - @column_edges[cell.column]}%"
    on.focus={@last_focused = cell}
    // A pointer has painted by now, so this is only for a key or a screen reader.
    on.click={if event.click_count == 0 { painter.dab(cell) }}
  >
    if @owner is some(id) {
      <span
        class="paint tinted"
        style.--hue={hue_of(id)}
        class.joins-up={editor.grid.owner(cell.moved(-1, 0)) == id}
        class.joins-down={editor.grid.owner(cell.moved(1, 0)) == id}
        class.joins-left={editor.grid.owner(cell.moved(0, -1)) == id}
        class.joins-right={editor.grid.owner(cell.moved(0, 1)) == id}
      ></span>
    }
  </button>
}
