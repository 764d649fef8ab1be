test "the chart outlines the shore with its hole, the island and the field" {
  lines = chart(Layout(:pointy, 11.0), sightings()).text().lines()
  outlines = lines.filter(line => line.contains("fill='none'"))
  expect outlines.map(line => line.count("Z")).sorted() == [1, 1, 2]
}
