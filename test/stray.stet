// A program that asks for lists that no machine has room for. It has to catch each refusal, and go
// on to its end. The second time, even the cells that it allows are too many to visit or to store,
// so it can only get there if a refusal does neither.
import hexgrid { Cell, OffGrid, TooManyCells }

data NotRefused { job: Text }

fn check_refusal(job: Str, list: fn() -> List<Cell> fails OffGrid | TooManyCells) {
  start = Clock.monotonic()
  _ = list() catch TooManyCells(_) {
    Console.print("{job}: refused in {Clock.monotonic() - start}")
    return
  }

  fail NotRefused { job }
}

fn main() {
  far = 50_000_000_000_000
  (home, stray) = (Cell(0, 0), Cell(far, 0))
  shared = home.range(far).intersection(stray.range(far))
  for max_cells in [hexgrid.default_max_cells, far] {
    check_refusal("line", () => home.line_to(stray, max_cells))
    check_refusal("ring", () => home.ring(far, max_cells))
    check_refusal("range", () => home.range(far).cells(max_cells))
    check_refusal("intersection", () => shared.cells(max_cells))
  }
}
