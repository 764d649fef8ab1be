// The outlines of a set of cells.
part of hexgrid

// The shape of one connected group of cells. `outer` goes clockwise, and each hole
// counterclockwise, so the cells are always on the right. The first corner isn't repeated at the
// end.
pub data Outline { outer: List<Corner>, holes: List<List<Corner>> }

// Returns an outline for each connected group, including an island in another's hole. The order of
// the cells and any repeats make no difference: each border starts at its first corner in order of
// r and then q, and outlines and holes are in the order of those corners.
pub fn outlines(cells: [Cell]) -> List<Outline> {
  filled = Set.of(cells)
  var found = List<Outline>(), outline_of = Map<Cell, Size>(), ungrouped = copy filled
  for walk in closed_walks(filled) {
    invariant every _, index in outline_of { index < found.size }

    // A group's first corner is on its outside, so that walk comes before those around its holes.
    corners = walk.map(side => side.start())
    if outline_of.get(walk[0].cell) is some(index) {
      found[index].holes.push(corners)
    } else {
      for cell in remove_group(walk[0].cell, edit ungrouped) { outline_of[cell] = found.size }
      found.push(Outline { outer: corners, holes: [] })
    }
  }

  found
}
