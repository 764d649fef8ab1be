import random
import ./testing/draws { accepted_layouts, any_middle, any_shape, point_near, squashed_shape }
import ./testing/helpers { cells_of, point, sorted_by_row }
import ./testing/shape_model { ends_of, expect_right_cover, is_in_shape }

fn pointy() -> Layout { Layout(:pointy, 10.0) }

fn rectangle(x: F64, y: F64, other_x: F64, other_y: F64) -> Shape {
  Shape.rectangle(point(x, y), point(other_x, other_y))
}

fn polygon(pairs: [(F64, F64)]) -> Shape { Shape { borders: [pairs.map(((x, y)) => point(x, y))] } }

fn outlined(layout: Layout, cells: [Cell]) -> Shape {
  borders = outlines(cells).flat_map(outline => [outline.outer] + outline.holes)
  Shape { borders: borders.map(border => border.map(corner => layout.position(corner))) }
}

test "a rectangle reaches nine cells, which is as many as the caller has to allow" {
  shape = each(rectangle(0.0, 0.0, 40.0, 30.0), rectangle(0.0, 30.0, 40.0, 0.0))
  reached = cells_of([(0, 0), (1, 0), (2, 0), (0, 1), (1, 1), (2, 1), (-1, 2), (0, 2), (1, 2)])
  expect pointy().cover(shape, each(9, 1000, Int.max_value()))
    == Cover { reached, centered: reached[..5], whole: cells_of([(0, 1), (1, 1)]) }
  expect pointy().cover(shape, 8) fails TooManyCells { max_cells: 8 }
}

test "a rectangle in a flat layout" {
  cover = Layout(:flat, 10.0, point(100.0, 50.0)).cover(rectangle(100.0, 50.0, 145.0, 80.0), 1000)
  expect cover.reached
    == cells_of([(2, -1), (3, -1), (0, 0), (1, 0), (2, 0), (3, 0), (0, 1), (1, 1), (2, 1), (0, 2)])
  expect cover.centered == cells_of([(2, -1), (0, 0), (1, 0), (2, 0), (0, 1), (1, 1)])
  expect cover.whole == cells_of([(1, 0), (2, 0)])
}

fn centered_within(pairs: [(Int, Int)]) -> List<Cell> {
  border = cells_of(pairs).map(cell => pointy().center(cell))
  pointy().cover(Shape { borders: [border] }, 1000).centered
}

test "a parallelogram has the centered cells of its two triangles" {
  expect centered_within([(0, 0), (3, 0), (0, 3)]) == cells_of([(1, 0), (2, 0), (1, 1)])
  expect centered_within([(3, 0), (3, 3), (0, 3)])
    == cells_of([(3, 0), (2, 1), (3, 1), (1, 2), (2, 2), (3, 2)])
  expect centered_within([(0, 0), (3, 0), (3, 3), (0, 3)])
    == cells_of([(1, 0), (2, 0), (3, 0), (1, 1), (2, 1), (3, 1), (1, 2), (2, 2), (3, 2)])
}

test "a hexagon covers its own cell, and reaches three more that own parts of its border" {
  cover = pointy().cover(Shape { borders: [pointy().hexagon(Cell(0, 0))] }, 1000)
  expect cover.centered == [Cell(0, 0)] and cover.whole == [Cell(0, 0)]
  expect cover.reached == cells_of([(0, 0), (1, 0), (-1, 1), (0, 1)])
}

test "a ring's outline covers the ring, and reaches the cell in its hole" {
  cover = pointy().cover(outlined(pointy(), Cell(0, 0).ring(1)), 1000)
  ring = cells_of([(0, -1), (1, -1), (-1, 0), (1, 0), (-1, 1), (0, 1)])
  expect cover.centered == ring and cover.whole == ring
  expect cover.reached.size == 14 and cover.reached.has(Cell(0, 0))
}

test "a border inside another is a hole, whichever way each runs" {
  outer = rectangle(-30.0, -28.0, 30.0, 28.0).borders[0]
  inner = rectangle(-12.0, -12.0, 12.0, 12.0).borders[0]
  borders = [each(outer, outer.reversed()), each(inner, inner.reversed())]
  cover = pointy().cover(Shape { borders }, 1000)
  expect (cover.reached.size, cover.centered.size, cover.whole.size) == (22, 10, 0)
  expect not cover.reached.has(Cell(0, 0))
}

test "a border inside a hole is an island" {
  borders = [61.0, 37.0, 12.0].flat_map(half => rectangle(-half, -half, half, half).borders)
  cover = Layout(:flat, 10.0).cover(Shape { borders }, 1000)
  expect (cover.reached.size, cover.centered.size, cover.whole.size) == (73, 45, 11)
  expect cover.whole.has(Cell(0, 0))
  expect cover.reached.has(Cell(1, 0)) and not cover.centered.has(Cell(1, 0))
  expect not cover.reached.has(Cell(1, 1))
}

test "a border that's listed twice encloses nothing, but its edges still reach cells" {
  border = rectangle(0.0, 0.0, 40.0, 30.0).borders[0]
  reached = cells_of([(0, 0), (1, 0), (2, 0), (0, 1), (2, 1), (-1, 2), (0, 2), (1, 2)])
  expect pointy().cover(Shape { borders: [border, border] }, 1000)
    == Cover { reached, centered: [], whole: [] }
}

test "a border covers the same cells if it's listed three times, or ends with its first position" {
  border = rectangle(0.0, 0.0, 40.0, 30.0).borders[0]
  once = pointy().cover(Shape { borders: [border] }, 1000)
  expect (once.reached.size, once.centered.size, once.whole.size) == (9, 5, 2)
  expect pointy().cover(Shape { borders: [border, border, border] }, 1000) == once
  expect pointy().cover(Shape { borders: [border + [border[0]]] }, 1000) == once
}

test "a border may cross itself" {
  shape = polygon([(-20.0, -12.0), (20.0, 12.0), (20.0, -12.0), (-20.0, 12.0)])
  expect pointy().cover(shape, 1000).centered == cells_of([(-1, 0), (1, 0)])
}

test "an edge cuts a cell even if the shape is on both sides of it" {
  outer = rectangle(-12.0, -12.0, 12.0, 12.0).borders[0]
  scratch = each([point(1.0, 2.0), point(3.0, 2.0)][..], [point(1.0, 2.0)][..])
  expect pointy().cover(Shape { borders: [outer] }, 1000).whole == [Cell(0, 0)]
  cover = pointy().cover(Shape { borders: [outer, scratch] }, 1000)
  expect cover.centered == [Cell(0, 0)] and cover.whole == []
}

test "an empty shape has no cells, and needs none to be allowed" {
  shape = each(Shape { borders: [] }, polygon([]))
  expect pointy().cover(shape, 0) == Cover { reached: [], centered: [], whole: [] }
  expect pointy().cover(shape, -1) fails TooManyCells { max_cells: -1 }
}

test "a position or a line reaches cells, but has no center in it" {
  expect pointy().cover(polygon([(0.0, 10.0)]), each(1, 1000))
    == Cover { reached: [Cell(0, 1)], centered: [], whole: [] }
  reached = cells_of([(0, 0), (1, 0), (2, 0), (0, 1), (1, 1)])
  expect pointy().cover(polygon([(0.0, 7.0), (30.0, 7.0)]), 1000)
    == Cover { reached, centered: [], whole: [] }
}

test "a rectangle with no width reaches cells, but has no center in it" {
  expect pointy().cover(rectangle(0.0, 0.0, 0.0, 30.0), 1000)
    == Cover { reached: cells_of([(0, 0), (0, 1), (-1, 2)]), centered: [], whole: [] }
}

test "a huge shape is refused at once, even if a great many cells are allowed" {
  shape = each(rectangle(-1e14, -1e14, 1e14, 1e14), polygon([(0.0, 1.0), (1e14, 1.0)]))
  max_cells = each(1000, 1_000_000_000_000)
  expect pointy().cover(shape, max_cells) fails TooManyCells { .. }
}

test "a shape whose edges are within the limit is refused without listing what's inside" {
  shape = rectangle(0.0, 0.0, 300_000.0, 300_000.0)
  expect pointy().cover(shape, 300_000_000) fails TooManyCells { max_cells: 300_000_000 }
}

test "the failure's message gives the number that was allowed" {
  expect "{TooManyCells { max_cells: 1234 }}"
    == "the shape reaches more cells than the 1234 allowed"
}

test "a bad position is reported before too many cells" {
  bad = each(
    rectangle(0.0, 0.0, 1e17, 30.0),
    polygon([(0.0, 0.0), (F64.nan(), 1.0)]),
    polygon([(0.0, -F64.infinity())]),
    polygon([(0.0, 1e15.nextafter(F64.infinity()))]),
  )

  huge = rectangle(-1e14, -1e14, 1e14, 1e14)
  shape = each(bad, Shape { borders: huge.borders + bad.borders })
  expect pointy().cover(shape, each(0, 1000)) fails OffGrid {}
}

test "a shape may go right up to the limit, with the origin at the opposite one" {
  size = each(1e-300, 0.7, 1e290)
  corner = point(each(1e14, -1e14), each(1e14, -1e14)) * size
  layout = Layout(each(Orientation.all), size, -corner)
  cover = layout.cover(Shape.rectangle(corner, corner * (1.0 - 1e-13)), 1000)
  expect cover.reached.has(layout.cell_at(corner)) and cover.whole.size > 15
}

test "the space between borders costs nothing" {
  near = rectangle(-1.0, -1.0, 1.0, 1.0)
  far = rectangle(-1.0, 14999999999999.0, 1.0, 15000000000001.0)
  cells = cells_of([(0, 0), (-500000000000, 1000000000000)])
  expect pointy().cover(Shape { borders: near.borders + far.borders }, 2)
    == Cover { reached: cells, centered: cells, whole: [] }
}

test "in any layout, the lists agree with a model that looks at every cell" (seed: u64) {
  var rng = random.new(seed)
  for layout in accepted_layouts(edit rng).first_items(5) {
    middle = any_middle(edit rng, layout)
    shape = any_shape(edit rng, layout, middle)
    expect_right_cover(layout, shape, middle)
  }
}

// Rounding does its worst just where the answer changes, which chance would never hit. So this
// closes in on such a place, until the two origins are as near as F64s get.
test "a shape gets its cells wherever the origin is, even just where they change" (seed: u64) {
  var rng = random.new(seed)
  for any_layout in accepted_layouts(edit rng).first_items(20) {
    (orientation, size) = (any_layout.orientation, any_layout.size)
    shape = squashed_shape(edit rng, any_layout)
    var near = Layout(orientation, size, point_near(edit rng, any_layout, Point.zero(), 2.0))
    var far = Layout(orientation, size, point_near(edit rng, any_layout, Point.zero(), 2.0))
    cover = near.cover(shape, 1000)
    for _ in 0..60 {
      between = Layout(orientation, size, near.origin + (far.origin - near.origin) / 2.0)
      if between.cover(shape, 1000) == cover { near = between } else { far = between }
    }

    for layout in [near, far] { expect_right_cover(layout, shape, Point.zero()) }
  }
}

test "the cell of any position in a shape, or on an edge, is reached" (seed: u64) {
  var rng = random.new(seed)
  for layout in accepted_layouts(edit rng).first_items(10) {
    middle = any_middle(edit rng, layout)
    shape = any_shape(edit rng, layout, middle)
    reached = Set.of(layout.cover(shape, 1000).reached)
    for (a, b) in ends_of(shape) {
      expect reached.has(layout.cell_at(a))
      for i in 1..60 {
        expect reached.has(layout.cell_at(a + (b - a) * (F64(i) / 60.0)))
      }
    }

    for _ in 0..100 {
      position = point_near(edit rng, layout, middle, 5.0)
      if is_in_shape(layout, shape, position) { expect reached.has(layout.cell_at(position)) }
    }
  }
}

test "a mesh of triangles shares out the centered cells of its border" (seed: u64) {
  var rng = random.new(seed)
  for layout in accepted_layouts(edit rng).first_items(5) {
    // Each knot is a center or a corner, near enough to its place that no triangle turns over.
    middle = any_middle(edit rng, layout)
    knots = List.filled_by(16, i => {
      cell = layout.cell_at(middle + point(F64(i % 4), F64(i / 4)) * 12.0 * layout.size)
      if rng.chance(0.7) { layout.center(cell) } else { layout.hexagon(cell)[rng.below(6)] }
    })

    var shared_out = List<Cell>()
    for i in [0, 1, 2, 4, 5, 6, 8, 9, 10] {
      for border in [
        [knots[i], knots[i + 1], knots[i + 5]],
        [knots[i], knots[i + 4], knots[i + 5]],
      ] {
        shared_out.append(layout.cover(Shape { borders: [border] }, 1000).centered)
      }
    }

    rim = [0, 1, 2, 3, 7, 11, 15, 14, 13, 12, 8, 4].map(i => knots[i])
    expect sorted_by_row(shared_out) == layout.cover(Shape { borders: [rim] }, 1000).centered
  }
}

test "in any layout, the outlines of a set of cells cover just that set" (seed: u64) {
  var rng = random.new(seed)
  for layout in accepted_layouts(edit rng).first_items(10) {
    density = rng.float()
    patches = List.filled_by(2, _ => layout.cell_at(any_middle(edit rng, layout)).range(3).cells())
    cells = Set.of(patches.flat_map(patch => patch).filter(_ => rng.chance(density))).keys()
    cover = layout.cover(outlined(layout, cells), 1000)
    expect cover.centered == sorted_by_row(cells)
    expect cover.whole == cover.centered
  }
}

test "it makes no difference how the borders are ordered, or where they start and run" (seed: u64) {
  var rng = random.new(seed)
  for layout in accepted_layouts(edit rng).first_items(10) {
    shape = any_shape(edit rng, layout, any_middle(edit rng, layout))
    var borders = shape.borders.map(border => {
      start = rng.between(0, border.size)
      turned = border[start..] + border[..start]
      if rng.chance(0.5) { turned } else { turned.reversed() }
    })

    rng.shuffle(edit borders)
    expect layout.cover(Shape { borders }, 1000) == layout.cover(shape, 1000)
  }
}

test "a shape is accepted with just as many cells as it reaches, and no fewer" (seed: u64) {
  var rng = random.new(seed)
  for layout in accepted_layouts(edit rng).first_items(20) {
    shape = any_shape(edit rng, layout, any_middle(edit rng, layout))
    cover = layout.cover(shape, 1000)
    expect layout.cover(shape, cover.reached.size) == cover
    expect layout.cover(shape, cover.reached.size - 1) fails TooManyCells { .. }
  }
}

test "a triangle with an edge that's level but for a few of the smallest F64s" {
  (size, height, rise) = each(
    (1.0, 0.9999995, 0.0),
    (1.0, 0.9999995, 1e-323),
    (1.0, 0.9999995, -1e-323),
    (1e20, 9.999995e19, 1e-303),
  )

  layout = Layout(:pointy, size, point(0.0, height))
  shape = polygon([(0.0, 0.0), (10.0 * size, rise), (10.0 * size, 10.0 * size)])
  cover = layout.cover(shape, each(34, 1000))
  expect (cover.reached.size, cover.centered.size, cover.whole.size) == (34, 18, 7)
  expect layout.cover(shape, 33) fails TooManyCells { max_cells: 33 }
}

test "an edge that's level but for a few of the smallest F64s has the cells of a level one" {
  layout = Layout(:pointy, 1.0, point(0.0, each(0.9999995, 0.5000005, -0.9999995)))
  expect layout.cover(polygon([(0.0, 0.0), (10.0, each(1e-323, -1e-323))]), 1000)
    == layout.cover(polygon([(0.0, 0.0), (10.0, 0.0)]), 1000)
}

test "an edge whose slope rounds to 0 reaches its own row, and a row whose tips it touches" {
  layout = Layout(:pointy, 1.0, point(0.0, 0.9999995))
  reached = List.filled_by(6, i => Cell(i + 1, -1)) + List.filled_by(6, i => Cell(i, 0))
  expect layout.cover(polygon([(0.0, 0.0), (10.0, 1e-323)]), 1000)
    == Cover { reached, centered: [], whole: [] }
}

// A level edge at this height reaches 7 cells.
test "an edge whose slope rounds to 0 doesn't reach a row whose tips it barely misses" {
  layout = Layout(:pointy, 1.0, point(0.0, 0.5000007499999244))
  expect layout.cover(polygon([(0.0, 0.0), (6.0, 1e-323)]), 1000).reached.size == 4
}
