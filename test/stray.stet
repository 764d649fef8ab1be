// A program that asks for lists that no machine has room for. It has to catch each refusal, and go
// on to its end.
import hexgrid { Cell, OffGrid, TooManyCells }

data NotRefused { job: Text }

fn check_refusal(job: Str, list: fn() -> List<Cell> fails OffGrid | TooManyCells) {
  start = Clock.monotonic()
  _ = list() catch TooManyCells(_) {
    Console.print("{job}: refused in {Clock.monotonic() - start}")
    return
  }

  fail NotRefused { job }
}

fn main() {
  far = 50_000_000_000_000
  (home, stray) = (Cell(0, 0), Cell(far, 0))
  check_refusal("line", () => home.line_to(stray))
  check_refusal("ring", () => home.ring(far))
  check_refusal("range", () => home.range(far).cells())
  check_refusal("intersection", () => home.range(far).intersection(stray.range(far)).cells())
}
