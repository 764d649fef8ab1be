test "the chart outlines the shore with its hole, the island and the field" {
  lines = chart(Layout(:pointy, 11.0), sightings()).text().lines()
  outlines = lines.filter(line => line.contains("fill='none'"))
  expect outlines.map(line => line.count("Z")).sorted() == [1, 1, 2]
}

test "every part of the picture has one bin, which is faint if it's empty" {
  (layout, points) = (Layout(:pointy, 11.0), sightings())
  lines = chart(layout, points).text().lines()
  expect lines[0].contains("viewBox='0 0 620 440'")

  var in_view = Set<Cell>()
  for y in 0..=220 {
    for x in 0..=310 {
      in_view.add(layout.cell_at(Point { x: F64(x), y: F64(y) } * 2.0))
    }
  }

  sighted = Set.of(points.map(point => layout.cell_at(point)))
  for (fill, cells) in [("whitesmoke", in_view.difference(sighted)), ("teal", sighted)] {
    drawn = lines
      .filter(line => line.contains("fill='{fill}'"))
      .filter_map(line => line.split('\'').get(1))
    expect drawn.map(path => "{path}").sorted()
      == cells.map(cell => closed_path(layout, cell.corners())).sorted()
  }
}
