# Notes

## Open questions
None.

## Rules that must always hold
1. In any layout that's accepted, a position gets its nearest cell, or the call fails. It fails only if the position isn't finite, or its x or y is more than 10^14 cell sizes from zero. The only exception is README.md's margin for ties, within which a position may count as on a border. A tie on a border is settled the same way everywhere.
2. Six turns restore a cell exactly, as do two reflections in one mirror. Neither changes the shape of a group.
3. A trip through row numbering and back restores a cell exactly.
4. A line has one more cell than its distance, each a neighbor of the last, and it runs from its start to its end.
5. A ring, a range or an intersection of ranges lists every cell that's in it, once, and no other.
6. The outlines of a set of cells enclose those cells and no others. Each border is closed, and each hole belongs to the group around it.
7. No coordinate ever wraps around or is clamped: an answer is right, or the call fails. For a position, the right answer is its nearest cell, with the margin for ties as the only exception.
8. In any layout that's accepted, a cell's center leads back to that cell, or the call fails. It never leads to another.
9. The cell that `cell_at` gives for any position in a shape, or on an edge, is among the shape's reached cells.
10. When a shape is cut into pieces that meet corner to corner, each of its centered cells is centered in exactly one piece.
11. A shape made from the outlines of any set of cells, within the limits, has exactly that set as its centered cells and as its whole cells.
12. Whole cells are centered, and centered cells are reached. Each list has its cells once, in a range's order, and doesn't depend on the order of the borders, or on where each starts or which way it runs.
13. A shape with a position that `cell_at` refuses fails in the same way. A shape whose positions all get a cell is never refused as off the grid, and is refused just when it reaches more cells than the caller allows. Time and memory never go by the empty space between its borders.
14. A group that's turned in place turns about its middle. No cell is nearer than that to the average of the group's centers, anywhere on the grid. A cell that's listed more than once counts once.
15. A piece turns in place the same way wherever it stands: moving it and then turning it gives the same cells as turning it and then moving it, so long as it stays on the grid.
16. Turning a piece in place doesn't change its middle, even in a tie. So rule 2 holds when the six turns are made one at a time, and a turn back undoes a turn.
17. Apart from a ring that leaves the grid, a line, a ring or a range is refused just when it has more cells than are allowed. Otherwise it's listed in full. A refusal comes at once, and spends no memory on cells.

## Other rules
- A layout is refused if its size isn't above zero, if its origin isn't finite, or if the two are so large that a far cell would have a corner with no finite position. Failing those, it's refused if its size is below 10^-300, and then if its origin's x or y is more than 10^14 cell sizes from zero. Every other layout is accepted.
- The limit of 10^14 cell sizes is the F64 `1e14 * size`, so that product is always accepted, and the next F64 never is.
- At the grid's edge, a range has just the cells that exist. A ring or `neighbors` fails instead, since callers count on its size and order.
- A ring of radius 0 is the cell itself.
- A negative number of turns goes counterclockwise. A group keeps its order when it's turned or mirrored.
- A turn in place keeps the group's order and repeats, and fails only if a cell would land off the grid. An empty group gives an empty group.
- Column 0 of row 0 is cell (0, 0) in every stagger.
- A range lists its cells in order of r, and then of q.
- A line has the same cells from either end.
- Outlines don't depend on the order of the cells, or on repeats. Each border starts at its first corner in order of r and then q, and doesn't repeat it at the end. Outlines and holes are in the order of those corners.
- An island in a hole has an outline of its own.
- A border with one position is an edge of no length. It reaches that position's cell, and cuts the cell if it's inside it.
- If the caller allows a negative number of cells, every line, ring, range and shape has too many, even an empty one.
- `TooManyCells` has the same message for a line, a ring or a range as for a shape.
- A shape is never refused for its number of positions, or for the time that it takes.
- A center on an edge that's almost upright, but not quite, may count as on either side of it, so that rule 10 holds where two such edges have a sliver between them. README.md says how steep the edge has to be.
- An edge in direction 1 that only grazes a cell's corner reaches that cell, whichever cell owns the corner. In a flat layout, that's an upright edge at a cell's left or right tip. Rule 9 needs many such cells, and they're all listed, so that rounding doesn't choose among them.
