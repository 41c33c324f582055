// Decides whether a region is one solid rectangle.
import ./grid { Cell, Grid, RegionId }

// All four edges are cells of the rectangle, so it's never empty.
pub data Rect { top: Int, left: Int, bottom: Int, right: Int } where top <= bottom and left <= right

pub fn Rect.between(a: Cell, b: Cell) -> Rect {
  Rect {
    top: min(a.row, b.row),
    left: min(a.column, b.column),
    bottom: max(a.row, b.row),
    right: max(a.column, b.column),
  }
}

pub fn Rect.has(self, cell: Cell) -> Bool {
  @top <= cell.row <= @bottom and @left <= cell.column <= @right
}

pub fn Rect.first(self) -> Cell { Cell { row: @top, column: @left } }
pub fn Rect.last(self) -> Cell { Cell { row: @bottom, column: @right } }
pub fn Rect.area(self) -> Int { (@bottom - @top + 1) * (@right - @left + 1) }

pub fn Rect.fits(self, grid: Grid) -> Bool {
  0 <= @top and @bottom < grid.rows.size and 0 <= @left and @right < grid.columns.size
}

fn Rect.stretched_to(self, cell: Cell) -> Rect {
  Rect {
    top: min(@top, cell.row),
    left: min(@left, cell.column),
    bottom: max(@bottom, cell.row),
    right: max(@right, cell.column),
  }
}

// The region has every cell of the rectangle, and no other.
pub spec fn fills(grid: Grid, id: RegionId, rect: Rect) -> Bool {
  every cell: Cell { (grid.owner(cell) == id) == rect.has(cell) }
}

pub spec fn is_left_out(grid: Grid, id: RegionId) -> Bool {
  every cell: Cell { grid.owner(cell) != id }
}

pub type Shape = left_out | solid(Rect) | misshapen

pub fn shape_of(grid: Grid, id: RegionId) -> Shape {
  claim (result is :left_out) == is_left_out(grid, id)
  claim if result is :solid(rect) { fills(grid, id, rect) and rect.fits(grid) }

  cells = grid.cells()
  around = enclose(cells.filter(cell => grid.owner(cell) == id)) else return :left_out
  has_hole = cells.any(cell => around.has(cell) and grid.owner(cell) != id)
  if has_hole { :misshapen } else { :solid(around) }
}

// A true rectangle is never called misshapen.
pub proof fn rectangles_are_solid(grid: Grid, id: RegionId, rect: Rect) {
  require fills(grid, id, rect)
  claim if shape_of(grid, id) returns shape { shape == :solid(rect) }

  (first, last) = (rect.first(), rect.last())
  prove rect.has(first) and rect.has(last)
  prove (grid.owner(first) == id) == rect.has(first)
  prove (grid.owner(last) == id) == rect.has(last)
  prove if grid.cells() returns cells { cells.has(first) and cells.has(last) }
}

fn enclose(cells: [Cell]) -> Rect? {
  claim (result is none) == cells.is_empty()
  claim if result is some(rect) {
    cells.all(cell => rect.has(cell))
      and cells.any(cell => cell.row == rect.top)
      and cells.any(cell => cell.row == rect.bottom)
      and cells.any(cell => cell.column == rect.left)
      and cells.any(cell => cell.column == rect.right)
  }

  first = try cells.first()
  var around = Rect.between(first, first)
  for cell in cells { around = around.stretched_to(cell) }
  around
}
