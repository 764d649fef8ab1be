import ./helpers { cells_of, point }

fn pointy() -> Layout { Layout(:pointy, 10.0) }

fn rectangle(x: F64, y: F64, other_x: F64, other_y: F64) -> Shape {
  Shape.rectangle(point(x, y), point(other_x, other_y))
}

fn polygon(pairs: [(F64, F64)]) -> Shape { Shape { borders: [pairs.map(((x, y)) => point(x, y))] } }

fn outlined(layout: Layout, cells: [Cell]) -> Shape {
  borders = outlines(cells).flat_map(outline => [outline.outer] + outline.holes)
  Shape { borders: borders.map(border => border.map(corner => layout.position(corner))) }
}

test "a rectangle reaches nine cells, which is as many as the caller has to allow" {
  shape = each(rectangle(0.0, 0.0, 40.0, 30.0), rectangle(0.0, 30.0, 40.0, 0.0))
  reached = cells_of([(0, 0), (1, 0), (2, 0), (0, 1), (1, 1), (2, 1), (-1, 2), (0, 2), (1, 2)])
  expect pointy().cover(shape, each(9, 1000, Int.max_value()))
    == Cover { reached, centered: reached[..5], whole: cells_of([(0, 1), (1, 1)]) }
  expect pointy().cover(shape, 8) fails TooManyCells { max_cells: 8 }
}

test "a rectangle in a flat layout" {
  cover = Layout(:flat, 10.0, point(100.0, 50.0)).cover(rectangle(100.0, 50.0, 145.0, 80.0), 1000)
  expect cover.reached
    == cells_of([(2, -1), (3, -1), (0, 0), (1, 0), (2, 0), (3, 0), (0, 1), (1, 1), (2, 1), (0, 2)])
  expect cover.centered == cells_of([(2, -1), (0, 0), (1, 0), (2, 0), (0, 1), (1, 1)])
  expect cover.whole == cells_of([(1, 0), (2, 0)])
}

fn centered_within(pairs: [(Int, Int)]) -> List<Cell> {
  border = cells_of(pairs).map(cell => pointy().center(cell))
  pointy().cover(Shape { borders: [border] }, 1000).centered
}

test "a parallelogram has the centered cells of its two triangles" {
  expect centered_within([(0, 0), (3, 0), (0, 3)]) == cells_of([(1, 0), (2, 0), (1, 1)])
  expect centered_within([(3, 0), (3, 3), (0, 3)])
    == cells_of([(3, 0), (2, 1), (3, 1), (1, 2), (2, 2), (3, 2)])
  expect centered_within([(0, 0), (3, 0), (3, 3), (0, 3)])
    == cells_of([(1, 0), (2, 0), (3, 0), (1, 1), (2, 1), (3, 1), (1, 2), (2, 2), (3, 2)])
}

test "a hexagon covers its own cell, and reaches three more that own parts of its border" {
  cover = pointy().cover(Shape { borders: [pointy().hexagon(Cell(0, 0))] }, 1000)
  expect cover.centered == [Cell(0, 0)] and cover.whole == [Cell(0, 0)]
  expect cover.reached == cells_of([(0, 0), (1, 0), (-1, 1), (0, 1)])
}

test "a ring's outline covers the ring, and reaches the cell in its hole" {
  cover = pointy().cover(outlined(pointy(), Cell(0, 0).ring(1)), 1000)
  ring = cells_of([(0, -1), (1, -1), (-1, 0), (1, 0), (-1, 1), (0, 1)])
  expect cover.centered == ring and cover.whole == ring
  expect cover.reached.size == 14 and cover.reached.has(Cell(0, 0))
}

test "a border inside another is a hole, whichever way each runs" {
  outer = rectangle(-30.0, -28.0, 30.0, 28.0).borders[0]
  inner = rectangle(-12.0, -12.0, 12.0, 12.0).borders[0]
  borders = [each(outer, outer.reversed()), each(inner, inner.reversed())]
  cover = pointy().cover(Shape { borders }, 1000)
  expect (cover.reached.size, cover.centered.size, cover.whole.size) == (22, 10, 0)
  expect not cover.reached.has(Cell(0, 0))
}

test "a border may cross itself" {
  shape = polygon([(-20.0, -12.0), (20.0, 12.0), (20.0, -12.0), (-20.0, 12.0)])
  expect pointy().cover(shape, 1000).centered == cells_of([(-1, 0), (1, 0)])
}

test "an edge cuts a cell even if the shape is on both sides of it" {
  outer = rectangle(-12.0, -12.0, 12.0, 12.0).borders[0]
  scratch = each([point(1.0, 2.0), point(3.0, 2.0)][..], [point(1.0, 2.0)][..])
  expect pointy().cover(Shape { borders: [outer] }, 1000).whole == [Cell(0, 0)]
  cover = pointy().cover(Shape { borders: [outer, scratch] }, 1000)
  expect cover.centered == [Cell(0, 0)] and cover.whole == []
}

test "an empty shape has no cells, and needs none to be allowed" {
  shape = each(Shape { borders: [] }, polygon([]))
  expect pointy().cover(shape, 0) == Cover { reached: [], centered: [], whole: [] }
  expect pointy().cover(shape, -1) fails TooManyCells { max_cells: -1 }
}

test "a position or a line reaches cells, but has no center in it" {
  expect pointy().cover(polygon([(0.0, 10.0)]), each(1, 1000))
    == Cover { reached: [Cell(0, 1)], centered: [], whole: [] }
  reached = cells_of([(0, 0), (1, 0), (2, 0), (0, 1), (1, 1)])
  expect pointy().cover(polygon([(0.0, 7.0), (30.0, 7.0)]), 1000)
    == Cover { reached, centered: [], whole: [] }
}

test "a huge shape is refused at once, even if a great many cells are allowed" {
  shape = each(rectangle(-1e14, -1e14, 1e14, 1e14), polygon([(0.0, 1.0), (1e14, 1.0)]))
  max_cells = each(1000, 1_000_000_000_000)
  expect pointy().cover(shape, max_cells) fails TooManyCells { .. }
}

test "a shape whose edges are within the limit is refused without listing what's inside" {
  shape = rectangle(0.0, 0.0, 300_000.0, 300_000.0)
  expect pointy().cover(shape, 300_000_000) fails TooManyCells { max_cells: 300_000_000 }
}

test "the failure's message gives the number that was allowed" {
  expect "{TooManyCells { max_cells: 1234 }}"
    == "the shape reaches more cells than the 1234 allowed"
}

test "a bad position is reported before too many cells" {
  bad = each(
    rectangle(0.0, 0.0, 1e17, 30.0),
    polygon([(0.0, 0.0), (F64.nan(), 1.0)]),
    polygon([(0.0, -F64.infinity())]),
    polygon([(0.0, 1e15.nextafter(F64.infinity()))]),
  )

  huge = rectangle(-1e14, -1e14, 1e14, 1e14)
  shape = each(bad, Shape { borders: huge.borders + bad.borders })
  expect pointy().cover(shape, each(0, 1000)) fails OffGrid {}
}

test "a shape may go right up to the limit, with the origin at the opposite one" {
  size = each(1e-300, 0.7, 1e290)
  corner = point(each(1e14, -1e14), each(1e14, -1e14)) * size
  layout = Layout(each(Orientation.all), size, -corner)
  cover = layout.cover(Shape.rectangle(corner, corner * (1.0 - 1e-13)), 1000)
  expect cover.reached.has(layout.cell_at(corner)) and cover.whole.size > 15
}

test "the space between borders costs nothing" {
  near = rectangle(-1.0, -1.0, 1.0, 1.0)
  far = rectangle(-1.0, 14999999999999.0, 1.0, 15000000000001.0)
  cells = cells_of([(0, 0), (-500000000000, 1000000000000)])
  expect pointy().cover(Shape { borders: near.borders + far.borders }, 2)
    == Cover { reached: cells, centered: cells, whole: [] }
}
