import ../rules/grid { Grid }
import ./colors { hue_of }

// A grid in miniature, with all of its tracks the same size.
pub view Thumbnail(grid: Grid) {
  <svg
    class="thumbnail"
    viewBox="0 0 {grid.columns.size} {grid.rows.size}"
    preserveAspectRatio="none"
    aria-hidden="true"
  >
    for cell in grid.cells() key (cell.row, cell.column) {
      id = grid.owner(cell) else continue
      <rect
        class="tinted"
        style.--hue={hue_of(id)}
        x={cell.column}
        y={cell.row}
        width="1"
        height="1"
      />
    }
  </svg>
}
