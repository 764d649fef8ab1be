import random { Rng }
import ./testing/draws { accepted_layouts, any_middle, point_near }
import ./testing/helpers { cells_of, ends_around, point, sorted_by_row }
import ./testing/hexagon_model { tie_margin }
import ./testing/places { Place }

fn centered(layout: Layout, borders: [List<Point>]) -> List<Cell> {
  runs = layout.centered_runs(Shape { borders }.edges())
  sorted_by_row(layout.cells_in(runs).keys())
}

test "two triangles share out the centers on the edge between them" (place: Place) {
  (layout, base) = (Layout(:pointy, place.layout().size, place.layout().origin), place.cell())
  [a, b, c, d] = cells_of([(0, 0), (3, 0), (3, 3), (0, 3)])
      .map(cell => layout.center(base.plus(cell)))
    else return

  expect centered(layout, [[a, b, d]]).map(cell => cell.minus(base))
    == cells_of([(1, 0), (2, 0), (1, 1)])
  expect centered(layout, [[b, c, d]]).map(cell => cell.minus(base))
    == cells_of([(3, 0), (2, 1), (3, 1), (1, 2), (2, 2), (3, 2)])
  expect centered(layout, [[a, b, c, d]]).map(cell => cell.minus(base))
    == cells_of([(1, 0), (2, 0), (3, 0), (1, 1), (2, 1), (3, 1), (1, 2), (2, 2), (3, 2)])
}

// A model in whole numbers, which count the half steps across and down from cell (0, 0) to a corner
// or a center. Stretching the plane doesn't change what's inside a shape.
fn in_halves(orientation: Orientation, q_thirds: Int, r_thirds: Int) -> (Int, Int) {
  match orientation {
    :pointy => ((2 * q_thirds + r_thirds) / 3, r_thirds)
    :flat => (q_thirds, (q_thirds + 2 * r_thirds) / 3)
  }
}

// The point is moved a thousandth down and a millionth to the right, and its ray goes to the left.
fn is_inside(border: [(Int, Int)], center: (Int, Int)) -> Bool {
  million = 1_000_000
  var crossed = 0
  for i, (x, y) in border {
    (next_x, next_y) = border[(i + 1) % border.size]
    (across, down) = ((center.0 - x) * million + 1, (center.1 - y) * million + 1000)
    if (down > 0) == (down > (next_y - y) * million) { continue }
    if (across * (next_y - y) > down * (next_x - x)) == (next_y > y) { crossed += 1 }
  }

  crossed % 2 == 1
}

// Whether the center is off an edge's line, but so near that it may count as on it.
fn is_in_doubt(layout: Layout, border: [(Int, Int)], center: (Int, Int), margin: F64) -> Bool {
  half = if layout.orientation == :pointy { point(0.866, 0.5) } else { point(0.5, 0.866) }
  ends = border.map(((x, y)) => point(F64(x - center.0), F64(y - center.1)))
  for (start, end) in ends_around(ends) {
    area = start.cross(end).abs() * half.x * half.y
    if 0.0 < area <= margin * (end - start).times(half).length() { return true }
  }

  false
}

test "a center on an edge or at its end counts as lower, and then to the right" (
  place: Place,
  seed: u64,
) {
  (layout, base) = (place.layout(), place.cell())
  var rng = random.new(seed), border = List<Point>(), model = List<(Int, Int)>()
  for _ in 0..rng.between(3, 7) {
    cell = base.plus(Cell(rng.between(-2, 2), rng.between(-2, 2)))
    if rng.chance(0.75) {
      border.push(layout.center(cell))
      model.push(in_halves(layout.orientation, 3 * cell.q, 3 * cell.r))
    } else {
      corner = cell.corner(rng.below(6))
      border.push(layout.position(corner))
      model.push(in_halves(layout.orientation, corner.q_thirds, corner.r_thirds))
    }
  }

  found = centered(layout, [border])
  expect found.all(cell => base.distance(cell) <= 5)
  for cell in base.range(5).cells() {
    center = in_halves(layout.orientation, 3 * cell.q, 3 * cell.r)
    expect found.has(cell) == is_inside(model, center)
      or is_in_doubt(layout, model, center, tie_margin(layout, border[0]))
  }
}

// The position itself, or an F64 that's next to it, on each axis.
fn misrounded(edit rng: Rng, position: Point) -> Point {
  position.map(value => value.nextafter([-F64.infinity(), value, F64.infinity()][rng.below(3)]))
}

test "a rectangle has the centers on its top and left, however it's rounded" (seed: u64) {
  var rng = random.new(seed)
  for layout in accepted_layouts(edit rng).first_items(20) {
    base = layout.cell_at(any_middle(edit rng, layout))
    (from, to) = (layout.center(base), layout.center(base.plus(Cell(2, 2))))
    border = Shape.rectangle(from, to).borders[0].map(corner => misrounded(edit rng, corner))
    expect centered(layout, [border]) == base.range(6).cells().filter(cell => {
      center = layout.center(cell)
      from.x <= center.x < to.x and from.y <= center.y < to.y
    })
  }
}

test "near the limit, a left edge that's one F64 past a center still has it" {
  layout = Layout(:pointy, 1.0, point(each(3.6e13, -9.9e13), 0.0))
  from = point(layout.origin.x.nextafter(F64.infinity()), 0.0)
  expect centered(layout, Shape.rectangle(from, from + point(0.5, 0.5)).borders) == [Cell(0, 0)]
}

test "down outweighs right on a very steep edge, but an upright one may be rounded" {
  layout = Layout(each(Orientation.all), 10.0)
  (top, bottom, west) = (point(0.0, 0.0), point(0.0, 100.0), point(-5.0, 100.0))
  expect centered(layout, [[top, bottom + point(1e-4, 0.0), west]]).has(Cell(0, 0))
  expect not centered(layout, [[top, bottom + point(1e-14, 0.0), west]]).has(Cell(0, 0))
}

test "a center that's clear of an edge by the margin isn't taken for a tie" {
  layout = Layout(each(Orientation.all), 10.0)
  (near, far) = (1.1e-5, 5.0)
  expect centered(layout, Shape.rectangle(point(-far, near), point(far, far)).borders) == []
  expect centered(layout, Shape.rectangle(point(near, -far), point(far, far)).borders) == []
  expect centered(layout, Shape.rectangle(point(-near, -near), point(near, near)).borders)
    == [Cell(0, 0)]
}

test "pieces share out the centers, even if some are slivers that pass by one" (seed: u64) {
  var rng = random.new(seed)
  for layout in accepted_layouts(edit rng).first_items(20) {
    cell = layout.cell_at(any_middle(edit rng, layout))
    aim = if rng.chance(0.5) { layout.center(cell) } else { layout.probe(cell) }

    // The pieces are a fan, from a tip on one side of the center to a level edge on the other.
    way = point(if rng.chance(0.5) { 0.0 } else { rng.float() - 0.5 }, 1.0) * layout.size
    reach = if rng.chance(0.5) { 2.0 } else { -2.0 }
    (tip, end) = (aim + way * reach, aim - way * reach)
    spread = 1.0.ldexp(-rng.below(60))
    xs = List.filled_by(8, _ => point_near(edit rng, layout, end, spread).x)
    rim = (xs + [end.x - 4.0 * layout.size, end.x + 4.0 * layout.size]).sorted()
      .map(x => point(x, end.y))
    pieces = List.filled_by(rim.size - 1, i => centered(layout, [[tip, rim[i], rim[i + 1]]]))

    all = centered(layout, [[tip, rim[0], rim[rim.size - 1]]])
    expect all.has(cell)
    expect sorted_by_row(pieces.flat_map(piece => piece)) == all
  }
}

// How far an edge has to lean, across for each unit down, for README.md to promise its ties.
fn least_lean(layout: Layout, position: Point) -> F64 {
  out = position.abs().max(layout.origin.abs()).max_abs_component() / layout.size
  min(3e-9 * max(out, 1000.0), if out <= 1e13 { 0.1 } else { 0.3 })
}

test "a tie is settled on an edge that leans as little as README.md allows" (seed: u64) {
  var rng = random.new(seed)
  for layout in accepted_layouts(edit rng).first_items(50) {
    cell = layout.cell_at(any_middle(edit rng, layout))
    center = layout.center(cell)
    lean = least_lean(layout, center) * if rng.chance(0.5) { 1.0 } else { -1.0 }
    way = point(lean, 1.0) * layout.size
    (top, bottom) = (center - way * (20.0 * rng.float()), center + way * (1.0 + 20.0 * rng.float()))
    west = center - point(9.0 * layout.size, 0.0)
    expect centered(layout, [[top, bottom, west]]).has(cell) == (lean > 0.0)
  }
}
