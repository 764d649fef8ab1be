// Layouts, positions, cells and shapes that are drawn from a seed. They have every magnitude, and
// many are at the limits or beyond, which the parameters in places.tests never reach.
import random { Rng }
import /hexgrid { Cell, Layout, Orientation, Point, Shape, grid_radius }
import ./helpers { point }

// A number of cell sizes. Rounding is worst close to the limit, so half of these are near it.
fn any_distance(edit rng: Rng) -> F64 {
  sign = if rng.chance(0.5) { 1.0 } else { -1.0 }
  match rng.below(6) {
    0 => 0.0
    1 | 2 => sign * rng.float().ldexp(rng.below(70))
    3 => sign * 1e14
    else => sign * (0.7 + 0.35 * rng.float()) * 1e14
  }
}

pub fn any_point(edit rng: Rng, size: F64) -> Point {
  point(any_distance(edit rng), any_distance(edit rng)) * size
}

// Half of these are about as far from the origin as a position within the limit can be.
pub fn any_cell(edit rng: Rng) -> Cell {
  reach = if rng.chance(0.5) { 200_000_000_000_000 } else { (grid_radius / 2) >> rng.below(60) }
  Cell(rng.between(-reach, reach), rng.between(-reach, reach))
}

// Tries a thousand layouts with sizes and origins of every magnitude, and returns those that are
// accepted.
pub fn accepted_layouts(edit rng: Rng) -> List<Layout> {
  var layouts = List<Layout>()
  for _ in 0..1000 {
    orientation: Orientation = if rng.chance(0.5) { :pointy } else { :flat }
    size = (1.0 + rng.float()).ldexp(rng.below(2098) - 1074)
    layout = Layout(orientation, size, any_point(edit rng, size)) catch _ { continue }
    layouts.push(layout)
  }

  expect layouts.size > 100
  layouts
}

// A position that's up to `sizes` cell sizes from `middle` on each axis.
pub fn point_near(edit rng: Rng, layout: Layout, middle: Point, sizes: F64) -> Point {
  middle + point(2.0 * rng.float() - 1.0, 2.0 * rng.float() - 1.0) * sizes * layout.size
}

// A position with room around it, within the limit, for a shape that's 100 cell sizes across.
pub fn any_middle(edit rng: Rng, layout: Layout) -> Point {
  room = (1e14 - 100.0) * layout.size
  far = if rng.chance(0.25) { layout.origin } else { any_point(edit rng, layout.size) }
  far.map(value => value.clamp(-room, room))
}

// Up to three borders within 6 cell sizes of `middle`. Centers, corners and edges that are level or
// upright are common, since they make ties.
pub fn any_shape(edit rng: Rng, layout: Layout, middle: Point) -> Shape {
  var borders = List<List<Point>>()
  for _ in 0..rng.between(1, 3) {
    var border = List<Point>()
    for _ in 0..rng.below(7) {
      free = point_near(edit rng, layout, middle, 4.0)
      last = border.last() else free
      border.push(match rng.below(6) {
        0 => layout.center(layout.cell_at(free))
        1 => layout.hexagon(layout.cell_at(free))[rng.below(6)]
        2 => point(last.x, free.y)
        3 => point(free.x, last.y)
        else => free
      })
    }

    borders.push(border)
  }

  Shape { borders }
}

// A border around (0, 0), with most of its positions squashed toward one axis or both. Only there
// can two positions be so close that their gap, or a slope, has few digits or none.
pub fn squashed_shape(edit rng: Rng, layout: Layout) -> Shape {
  halvings = if rng.chance(0.25) { rng.below(1080) } else { rng.between(1072, 1077) }
  (in_x, in_y) = [(halvings, 0), (0, halvings), (halvings, halvings)][rng.below(3)]
  border = List.filled_by(rng.between(2, 4), _ => {
    free = point_near(edit rng, layout, Point.zero(), 4.0)
    if rng.chance(0.25) { free } else { point(free.x.ldexp(-in_x), free.y.ldexp(-in_y)) }
  })

  Shape { borders: [border] }
}
