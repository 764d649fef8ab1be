// Invariants and a lemma for tracing.stet.
part of hexgrid

// Whether the sides are all exposed, and include either all of a walk or none of it.
spec fn has_whole_walks(sides: Set<Side>, filled: Set<Cell>) -> Bool {
  (every side in sides { is_exposed(side, filled) }) and every side: Side {
    if is_exposed(side, filled) { sides.has(side) == sides.has(side.next(filled)) }
  }
}

// The same, while the part of one walk from `start` up to `end` is missing.
spec fn is_whole_apart_from(sides: Set<Side>, start: Side, end: Side, filled: Set<Cell>) -> Bool {
  every side: Side {
    if is_exposed(side, filled) {
      Int(sides.has(side)) - Int(sides.has(side.next(filled)))
        == Int(side.next(filled) == start) - Int(side.next(filled) == end)
    }
  }
}

proof fn walks_never_merge(side: Side, filled: Set<Cell>) {
  require is_exposed(side, filled)

  claim every other: Side {
    if is_exposed(other, filled) and other.next(filled) == side.next(filled) { other == side }
  }
}
