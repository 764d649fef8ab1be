// Runs the calls on large inputs, checks their answers, and prints how long each took. README.md's
// costs come from these.
import hexgrid { Cell, Layout, OffGrid, Point, Shape, TooManyCells }
import math { tau }
import random

// The board that most checks work on is this range, of about a million cells.
const center = Cell { q: -5, r: 9 }
const radius = 577

data Wrong { job: Text }

fn check(job: Str, is_right: fn() -> Bool fails OffGrid | TooManyCells) {
  start = Clock.monotonic()
  if not is_right() { fail Wrong { job } }
  Console.print("{job}: {Clock.monotonic() - start}")
}

fn main() {
  board = center.range(radius).cells()
  check_lists()
  check_longest_lists()
  check_turns(board)
  check_positions(board)
  check_outlines(board)
  check_shapes(board)
  check_zigzags()
}

// Lists of about a million cells.
fn check_lists() {
  check("range", () => center.range(radius).cells().size == 3 * radius * (radius + 1) + 1)
  check("ring", () => center.ring(166_667).size == 1_000_002)
  check("line", () => center.line_to(center.plus(Cell(1_000_000, -314_159))).size == 1_000_001)
}

// Lists of about ten million cells: the longest that need no number, and one that does.
fn check_longest_lists() {
  home = Cell(0, 0)
  check("longest line", () => home.line_to(Cell(9_999_999, 0)).size == 10_000_000)
  check("longer line", () => home.line_to(Cell(10_000_000, 0), 10_000_001).size == 10_000_001)
  check("largest ring", () => home.ring(1_666_666).size == 9_999_996)
  check("largest range", () => home.range(1825).cells().size == 9_997_351)
}

fn check_turns(board: [Cell]) {
  check("turn", () => hexgrid.turn(hexgrid.turn(board, center, 2), center, 4) == board)
  check("turn in place", () => hexgrid.turn_in_place(board, 1) == hexgrid.turn(board, center, 1))
  check("turn in place, at the grid's edge", () => {
    far = Cell(hexgrid.grid_radius - radius, 0)
    piece = far.range(radius).cells()
    hexgrid.turn_in_place(piece, 1) == hexgrid.turn(piece, far, 1)
  })
}

fn check_positions(board: [Cell]) {
  layout = Layout(:flat, 0.3)
  check("positions", () => board.all(cell => layout.cell_at(layout.center(cell)) == cell))
}

fn check_outlines(board: [Cell]) {
  check("one solid outline", () => {
    hexgrid.outlines(board).map(outline => outline.outer.size) == [12 * radius + 6]
  })

  // No two of these are neighbors.
  spots = board.filter(cell => is_spot(cell) and center.distance(cell) < radius)
  check("densest islands", () => hexgrid.outlines(spots).size == spots.size)
  check("a million islands", () => {
    hexgrid.outlines(board.map(cell => cell.plus(cell))).size == board.size
  })

  check("most holes", () => {
    sieve = board.filter(cell => not is_spot(cell) or center.distance(cell) == radius)
    hexgrid.outlines(sieve).map(outline => outline.holes.size) == [spots.size]
  })
}

fn is_spot(cell: Cell) -> Bool { (cell.q - cell.r) % 3 == 0 }

// Shapes with about a million cells or edges.
fn check_shapes(board: [Cell]) {
  layout = Layout(:flat, 0.3)
  smooth = coastline(layout, roughness: 0.002)
  check("coastline", () => {
    cover = layout.cover(smooth, 2_000_000)
    [cover.whole, cover.centered, cover.reached].all(list => 990_000 < list.size < 1_010_000)
  })

  // Each edge crosses about a hundred cells, which many of the others cross too.
  jagged = coastline(layout, roughness: 0.5)
  check(
    "jagged coastline",
    () => 990_000 < layout.cover(jagged, 2_000_000).centered.size < 1_050_000,
  )

  check("refusal", () => {
    _ = layout.cover(smooth, 900_000) catch TooManyCells(_) { return true }
    false
  })

  check("cover of an outline", () => {
    border = hexgrid.outlines(board)[0].outer.map(corner => layout.position(corner))
    cover = layout.cover(Shape { borders: [border] }, 2_000_000)
    cover.centered == board and cover.whole == board
  })

  check("a million edges, far apart", () => {
    specks = board[..250_000].map(cell => Cell(cell.q * 1_000_000_000, cell.r * 1_000_000_000))
    half = Point { x: 0.1, y: 0.1 }
    borders = specks.flat_map(cell => {
      Shape.rectangle(layout.center(cell) - half, layout.center(cell) + half).borders
    })

    layout.cover(Shape { borders }, specks.size).centered == specks
  })
}

// A border of 100,000 edges around about a million cells.
fn coastline(layout: Layout, roughness: F64) -> Shape {
  var rng = random.new(1)
  border = List.filled_by(100_000, i => {
    angle = tau * F64(i) / 100_000.0
    reach = 909.0 * layout.size * (1.0 + roughness * (rng.float() - 0.5))
    Point { x: angle.cos(), y: angle.sin() } * reach
  })

  Shape { borders: [border] }
}

// Shapes of about 2,000 cells, whose every edge crosses a whole row of them. README.md's figures
// for limiting a shape's positions come from these, with more positions.
fn check_zigzags() {
  layout = Layout(:pointy, 1.0)
  var rng = random.new(1)
  zigzag = List.filled_by(10_000, i => Point { x: F64(i % 2) * 1700.0, y: rng.float() })
  check("zigzag", () => layout.cover(Shape { borders: [zigzag] }, 2000).reached.size == 1964)

  // At this height, each center is so near to a tie that it takes exact arithmetic.
  ties = List.filled_by(1000, i => Point { x: F64(i % 2) * 3450.0, y: 9e-7 })
  check("zigzag of ties", () => layout.cover(Shape { borders: [ties] }, 2000).reached.size == 1993)
}
