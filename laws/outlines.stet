// A law about which cells an outline encloses. Its lemmas are in proofs/windings.stet.
part of hexgrid

// The holes of an outline take away all that its outer border has beyond its own group.
pub proof fn an_outline_encloses_its_group(
  outline: Outline,
  member: Cell,
  cell: Cell,
  filled: Set<Cell>,
) {
  require outline.traces_group_of(member, filled)

  claim outline.windings(cell) == Int(are_connected(member, cell, filled))

  prove every traced: Traced {
    if edges_of(outline.borders()) == traced.sides.map(side => side.edge())
        and are_sides_of_group(traced.sides, member, filled) {
      outline.windings(cell) == Int(are_connected(member, cell, filled))
    }
  } by {
    exposed_sides_enclose_the_group(traced.sides, member, cell, filled)
  }
}
