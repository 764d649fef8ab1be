// A model of the cells that a shape covers, which looks at every cell near it.
import /hexgrid { Layout, Point, Shape }
import ./helpers { ends_around }
import ./hexagon_model { meets, tie_margin }

// Compares the lists with a model that looks at every cell, for a shape that's near `middle`.
pub fn expect_right_cover(layout: Layout, shape: Shape, middle: Point) {
  (cover, edges) = (layout.cover(shape, 1000), ends_of(shape))
  (board, margin) = (layout.cell_at(middle).range(6).cells(), tie_margin(layout, middle))
  for list in [cover.reached, cover.centered, cover.whole] {
    expect list == board.filter(cell => list.has(cell))
  }

  for cell in board {
    (center, is_centered) = (layout.center(cell), cover.centered.has(cell))
    expect is_centered == is_in_shape(layout, shape, center)
      or edges.any(((a, b)) => distance_to_edge(layout, center, a, b) <= margin)

    if edges.any(((a, b)) => meets(layout, a, b, cell, -margin)) {
      expect cover.reached.has(cell) and not cover.whole.has(cell)
    } else if not edges.any(((a, b)) => meets(layout, a, b, cell, 0.0)) {
      expect cover.whole.has(cell) == is_centered
    }

    if not edges.any(((a, b)) => meets(layout, a, b, cell, 1.25 * margin)) {
      expect cover.reached.has(cell) == is_centered
    }
  }
}

// A model of whether a position is in a shape, by a ray that goes to the left. The gaps are exact
// far out, and good to about 1e-15 elsewhere.
pub fn is_in_shape(layout: Layout, shape: Shape, position: Point) -> Bool {
  crossed = ends_of(shape).count(((a, b)) => {
    (from, to) = ((a - position) / layout.size, (b - position) / layout.size)
    (from.y > 0.0) != (to.y > 0.0) and (from.cross(to) < 0.0) == (to.y > 0.0)
  })

  crossed % 2 == 1
}

// How many sizes a position is from an edge.
fn distance_to_edge(layout: Layout, position: Point, a: Point, b: Point) -> F64 {
  (from, way) = ((a - position) / layout.size, (b - a) / layout.size)
  share = if a == b { 0.0 } else { (-from.dot(way) / way.length_squared()).clamp(0.0, 1.0) }
  (from + way * share).length()
}

pub fn ends_of(shape: Shape) -> List<(Point, Point)> {
  shape.borders.flat_map(border => ends_around(border))
}
