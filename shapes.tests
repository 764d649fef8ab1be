import random
import ./testing/helpers { point }

test "a border is closed back to its first position, however few it has" {
  (a, b, c) = (point(0.0, 0.0), point(0.0, 2.0), point(3.0, 1.0))
  expect Shape { borders: [[a, b, c], [], [c], [b, a]] }.edges()
      .map(edge => (edge.left, edge.right))
    == [(a, b), (b, c), (a, c), (c, c), (a, b), (a, b)]
}

test "a rectangle has the same edges from any two opposite corners" {
  corners = [point(1.0, 2.0), point(5.0, 2.0), point(5.0, 3.0), point(1.0, 3.0)]
  i = each(0..4)
  edges = Shape.rectangle(corners[i], corners[(i + 2) % 4]).edges()
  expect edges.size == 4
  expect Shape { borders: [corners] }.edges().all(edge => edges.has(edge))
}

test "a point that's one F64 off a line is on the right side of it" (seed: u64) {
  var rng = random.new(seed)
  size = 1.0.ldexp(each(-990, 0, 960))

  // These three are exactly on the line y = 3x, but the gaps between them are rounded.
  on_line = List.filled_by(3, _ => {
    x = F64(rng.between(1, 1 << 50)).ldexp(-rng.between(10, 70))
    point(x, 3.0 * x) * size
  })

  edge = Edge.between(-on_line[0], on_line[1])
  (x, y) = (on_line[2].x, on_line[2].y)
  expect edge.is_at_or_above(point(x, y), size)
  expect edge.is_at_or_above(point(x, y.nextafter(F64.infinity())), size)
  expect not edge.is_at_or_above(point(x, y.nextafter(0.0)), size)
  expect edge.is_at_or_above(point(x, y + size), size)
  expect not edge.is_at_or_above(point(x, y - size), size)
}

test "the smallest F64 is enough to be off a line, however large the cells" {
  (least, size) = (F64.from_bits(1), each(1.0, 1e290))
  edge = Edge.between(point(-size, -size), point(size, size))
  expect edge.is_at_or_above(point(-least, 0.0), size)
  expect not edge.is_at_or_above(point(least, 0.0), size)
}
