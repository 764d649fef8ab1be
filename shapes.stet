// Shapes in the plane, and their edges.
part of hexgrid

// Each border is a list of positions, joined by straight edges and closed back to its first. A
// position is in the shape if a ray from it crosses the edges an odd number of times. So holes and
// islands need no marking, and borders may run either way, cross or touch.
pub data Shape { borders: List<List<Point>> }

// Returns the upright rectangle that has these two opposite corners, in any order.
pub fn Shape.rectangle(a: Point, b: Point) -> Shape {
  Shape { borders: [[a, Point { x: b.x, y: a.y }, b, Point { x: a.x, y: b.y }]] }
}

// The ends are in order of x and then y, so that no rounding depends on which way a border runs.
data Edge { left: Point, right: Point }

fn Edge.between(a: Point, b: Point) -> Edge {
  if (a.x, a.y) <= (b.x, b.y) { Edge { left: a, right: b } } else { Edge { left: b, right: a } }
}

fn Shape.edges(self) -> List<Edge> {
  var edges = List<Edge>()
  for border in @borders {
    for i, start in border {
      edges.push(Edge.between(start, border[(i + 1) % border.size]))
    }
  }

  edges
}

// More than rounding can change a difference of two products, for each unit of their sizes. Each
// product has two subtractions and two divisions behind it. With its own rounding and that of the
// difference, that's 6 times 2^-53, or 6.7e-16.
const product_rounding = 1e-15

// A gap that's too small for a normal F64 is off by up to 5e-324, however small it is. This is more
// than that times the largest gap, which is 2e14 cell sizes.
const underflow_rounding = 1e-300

// Whether the point is on the edge's line, or lower on the screen. The answer is exact, since two
// edges with a sliver between them have to agree on where a point is. Gaps are measured in cell
// sizes so that their products can't overflow.
fn Edge.is_at_or_above(self, point: Point, size: F64) -> Bool fails OffGrid {
  (along, toward) = ((@right - @left) / size, (point - @left) / size)
  (below, above) = (along.x * toward.y, along.y * toward.x)

  // Exact arithmetic is slow, so it's only used where rounding could have changed the answer.
  rounding = product_rounding * (below.abs() + above.abs()) + underflow_rounding
  if (below - above).abs() > rounding { return below > above }

  exact_below = exact_gap(@left.x, @right.x).mul(exact_gap(@left.y, point.y))
  exact_above = exact_gap(@left.y, @right.y).mul(exact_gap(@left.x, point.x))
  exact_below.compare(exact_above) >= 0
}

fn exact_gap(from: F64, to: F64) -> Integer fails OffGrid { as_whole(to).sub(as_whole(from)) }

// An F64 has this many binary digits, so moving its fraction that far left makes it whole.
const significant_bits = 53

// `frexp` gives exponents from -1073 up, so adding this makes each one a shift to the left. Any
// larger number would do, since both sides of a comparison are scaled alike.
const exponent_offset = 1100

// Multiplies by a power of two that makes every finite F64 a whole number.
fn as_whole(value: F64) -> Integer fails OffGrid {
  (fraction, exponent) = value.frexp()
  digits = fraction.ldexp(significant_bits).to_int() else fail OffGrid {}
  Integer.from_int(digits).shl(exponent + exponent_offset)
}
