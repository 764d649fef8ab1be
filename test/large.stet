// Runs each call that builds a list on about a million cells, and prints how long it took.
import hexgrid { Cell, Layout, OffGrid }

data Wrong { job: Text }

fn check(job: Str, is_right: fn() -> Bool fails OffGrid) {
  start = Clock.monotonic()
  if not is_right() { fail Wrong { job } }
  Console.print("{job}: {Clock.monotonic() - start}")
}

fn main() {
  center = Cell(-5, 9)
  radius = 577
  cells = center.range(radius).cells()
  layout = Layout(:flat, 0.3)

  check("range", () => center.range(radius).cells().size == 3 * radius * (radius + 1) + 1)
  check("ring", () => center.ring(166_667).size == 1_000_002)
  check("line", () => center.line_to(center.plus(Cell(1_000_000, -314_159))).size == 1_000_001)
  check("turn", () => hexgrid.turn(hexgrid.turn(cells, center, 2), center, 4) == cells)
  check("positions", () => cells.all(cell => layout.cell_at(layout.center(cell)) == cell))

  check("one solid outline", () => {
    hexgrid.outlines(cells).map(outline => outline.outer.size) == [12 * radius + 6]
  })

  // No two of these are neighbors.
  spots = cells.filter(cell => is_spot(cell) and center.distance(cell) < radius)
  check("densest islands", () => hexgrid.outlines(spots).size == spots.size)
  check("a million islands", () => {
    hexgrid.outlines(cells.map(cell => cell.plus(cell))).size == cells.size
  })

  check("most holes", () => {
    sieve = cells.filter(cell => not is_spot(cell) or center.distance(cell) == radius)
    hexgrid.outlines(sieve).map(outline => outline.holes.size) == [spots.size]
  })
}

fn is_spot(cell: Cell) -> Bool { (cell.q - cell.r) % 3 == 0 }
