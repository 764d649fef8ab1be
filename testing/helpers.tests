// Short ways to write and arrange the values in tests.
import /hexgrid { Cell, Point, grid_radius }

pub fn point(x: F64, y: F64) -> Point { Point { x, y } }

pub fn cells_of(pairs: [(Int, Int)]) -> List<Cell> { pairs.map(((q, r)) => Cell(q, r)) }

pub fn sorted_by_row(cells: [Cell]) -> List<Cell> { cells.sorted_by(cell => (cell.r, cell.q)) }

// The grid is a hexagon, and these are the cells at its six corners.
pub fn grid_tips() -> List<Cell> {
  Cell(0, 0).neighbors().map(step => Cell(step.q * grid_radius, step.r * grid_radius))
}

// The ends of each edge of a border, which is closed back to its first position.
pub fn ends_around(border: [Point]) -> List<(Point, Point)> {
  List.filled_by(border.size, i => (border[i], border[(i + 1) % border.size]))
}
