// A program that uses the package. It counts sightings of gulls around a lake in hexagonal bins,
// outlines the busy areas, and prints the chart as an SVG picture that's filled with bins.
import hexgrid { Cell, Corner, Layout, Point, Shape }
import markup
import math { tau }
import random

const busy_count = 8
const picture_size = Point { x: 620.0, y: 440.0 }

// More bins than this would be too small to see.
const max_bins = 100_000

// Most gulls keep to the shore. The rest are on an island, or at a field to the east.
fn sightings() -> List<Point> {
  var rng = random.new(7), points = List<Point>()
  for (x, y, radius, count) in [(230, 220, 140, 5000), (230, 220, 0, 350), (520, 120, 20, 700)] {
    for _ in 0..count {
      angle = rng.float() * tau
      on_circle =
        Point { x: F64(x), y: F64(y) } + Point { x: angle.cos(), y: angle.sin() } * F64(radius)
      points.push(on_circle + Point { x: scatter(edit rng), y: scatter(edit rng) })
    }
  }

  points
}

fn scatter(edit rng: random.Rng) -> F64 { (rng.float() + rng.float() + rng.float() - 1.5) * 38.0 }

fn closed_path(layout: Layout, corners: [Corner]) -> Text {
  points = corners.map(corner => layout.position(corner))
  "M{points.map(point => "{point.x.to_fixed(1)},{point.y.to_fixed(1)}").join(" ")}Z"
}

fn chart(layout: Layout, points: [Point]) -> Html {
  var counts = Map<Cell, Int>(), shapes = List<Html>()
  for point in points { counts.increment(layout.cell_at(point)) }

  picture = Shape.rectangle(Point.zero(), picture_size)
  for cell in layout.cover(picture, max_bins).reached {
    if counts.has(cell) { continue }
    path = closed_path(layout, cell.corners())
    shapes.push("<path d='{path}' fill='whitesmoke' stroke='white'/>\n")
  }

  for cell, count in counts {
    path = closed_path(layout, cell.corners())
    opacity = (F64(count) / F64(count + 25)).to_fixed(2)
    shapes.push("<path d='{path}' fill='teal' fill-opacity='{opacity}' stroke='white'/>\n")
  }

  busy_cells = counts.filter((_, count) => count >= busy_count).keys()
  for outline in hexgrid.outlines(busy_cells) {
    path = ([outline.outer] + outline.holes).map(border => closed_path(layout, border)).join("")
    shapes.push("<path d='{path}' fill='none' stroke='darkslategray' stroke-width='2'/>\n")
  }

  view_box = "0 0 {picture_size.x} {picture_size.y}"
  "<svg xmlns='http://www.w3.org/2000/svg' viewBox='{view_box}'>\n{shapes}</svg>"
}

fn main() {
  Console.print(chart(Layout(:pointy, 11.0), sightings()).text())
}
