// Decides whether a region is one solid rectangle.
import ./grid { Cell, Grid, RegionId }

// All four edges are cells of the rectangle, so it's never empty.
pub data Rect { top: Int, left: Int, bottom: Int, right: Int } where top <= bottom and left <= right

pub fn Rect.between(a: Cell, b: Cell) -> Rect {
  Rect {
    top: min(a.row, b.row),
    left: min(a.column, b.column),
    bottom: max(a.row, b.row),
    right: max(a.column, b.column),
  }
}

pub fn Rect.has(self, cell: Cell) -> Bool {
  @top <= cell.row <= @bottom and @left <= cell.column <= @right
}

pub fn Rect.first(self) -> Cell { Cell { row: @top, column: @left } }
pub fn Rect.last(self) -> Cell { Cell { row: @bottom, column: @right } }
pub fn Rect.area(self) -> Int { (@bottom - @top + 1) * (@right - @left + 1) }

pub fn Rect.fits(self, grid: Grid) -> Bool {
  0 <= @top and @bottom < grid.rows.size and 0 <= @left and @right < grid.columns.size
}

fn Rect.stretched_to(self, cell: Cell) -> Rect {
  Rect {
    top: min(@top, cell.row),
    left: min(@left, cell.column),
    bottom: max(@bottom, cell.row),
    right: max(@right, cell.column),
  }
}

// The region has every cell of the rectangle, and no other.
pub spec fn fills(grid: Grid, id: RegionId, rect: Rect) -> Bool {
  every cell: Cell { (grid.owner(cell) == id) == rect.has(cell) }
}

pub spec fn is_left_out(grid: Grid, id: RegionId) -> Bool {
  every cell: Cell { grid.owner(cell) != id }
}

pub spec fn is_solid(grid: Grid, id: RegionId) -> Bool {
  any rect: Rect { fills(grid, id, rect) }
}

pub spec fn is_misshapen(grid: Grid, id: RegionId) -> Bool {
  not is_left_out(grid, id) and not is_solid(grid, id)
}

pub type Shape = left_out | solid(Rect) | misshapen

pub fn shape_of(grid: Grid, id: RegionId) -> Shape {
  claim (result is :left_out) == is_left_out(grid, id)
  claim if result is :solid(rect) { fills(grid, id, rect) and rect.fits(grid) }
  claim (result is :misshapen) == is_misshapen(grid, id)

  // A true rectangle is never called misshapen.
  claim every rect: Rect {
    if fills(grid, id, rect) { result == :solid(rect) }
  }

  cells = grid.cells()
  prove every rect: Rect {
    if fills(grid, id, rect) {
      grid.owner(rect.first()) == id
        and grid.owner(rect.last()) == id
        and cells.has(rect.first())
        and cells.has(rect.last())
    }
  }

  around = enclose(cells.filter(cell => grid.owner(cell) == id)) else return :left_out
  has_hole = cells.any(cell => around.has(cell) and grid.owner(cell) != id)
  if has_hole { :misshapen } else { :solid(around) }
}

fn enclose(cells: [Cell]) -> Rect? {
  claim (result is none) == cells.is_empty()
  claim if result is some(rect) {
    cells.all(cell => rect.has(cell))
      and cells.any(cell => cell.row == rect.top)
      and cells.any(cell => cell.row == rect.bottom)
      and cells.any(cell => cell.column == rect.left)
      and cells.any(cell => cell.column == rect.right)
  }

  first = try cells.first()
  var around = Rect.between(first, first)
  for cell in cells { around = around.stretched_to(cell) }
  around
}
