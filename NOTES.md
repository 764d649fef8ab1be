# Notes

## Rules that must always hold
1. An answer is right, or the call fails: no coordinate ever wraps around or is clamped. In any layout that's accepted, a position gets its nearest cell, so a cell's center never leads to another. It's refused only if it isn't finite, or its x or y is more than 10^14 cell sizes from zero. The only exception is README.md's margin for ties, within which a position may count as on a border. A tie on a border is settled the same way everywhere.
2. Six turns restore a cell exactly, as do two reflections in one mirror, and neither changes the shape of a group. A turn in place doesn't change a piece's middle, even in a tie, so six of those restore it too when they're made one at a time, and a turn back undoes a turn.
3. A group turns in place about its middle. No cell is nearer than that to the average of the group's centers, in which a repeated cell counts once. It turns the same way anywhere on the grid: moving it and then turning it gives the same cells as turning it and then moving it, so long as it stays on the grid.
4. A trip through row numbering and back restores a cell exactly.
5. A line, a ring, a range or an intersection of ranges lists every cell that's in it, once, and no other. A line runs from its start to its end, and has one more cell than its distance, each a neighbor of the last. Apart from a ring that leaves the grid, each is refused just when it has more cells than are allowed. A refusal comes at once, and spends no memory on cells.
6. The outlines of a set of cells enclose those cells and no others. Each border is closed, and each hole belongs to the group around it. Within the limits, a shape that's made from them has exactly that set as its centered cells and as its whole cells.
7. A shape's whole cells are centered, and its centered cells are reached, as is the cell that `cell_at` gives for any position in it or on an edge. Each list has its cells once, in a range's order, and doesn't depend on the order of the borders, or on where each starts or which way it runs.
8. When a shape is cut into pieces that meet corner to corner, each of its centered cells is centered in exactly one piece.
9. A shape with a position that `cell_at` refuses fails in the same way. Any other shape is refused just when it reaches more cells than the caller allows, and never as off the grid, for its number of positions or for the time that it takes. Time and memory never go by the empty space between its borders.

## Other rules
- A layout is refused for the first of these that applies: its size isn't above zero, its origin isn't finite, the two are so large that a far cell would have a corner with no finite position, its size is too small, or its origin is too far out. Every other layout is accepted.
- The limit of 10^14 cell sizes is the F64 `1e14 * size`, so that product is always accepted, and the next F64 never is.
- A ring of radius 0 is the cell itself.
- Column 0 of row 0 is cell (0, 0) in every stagger.
- An island in a hole has an outline of its own.
- A border with one position is an edge of no length. It reaches that position's cell, and cuts the cell if it's inside it.
- A negative number of turns goes counterclockwise. A group keeps its order when it's turned or mirrored.
- At the grid's edge, a range has just the cells that exist. A ring or `neighbors` fails instead, since callers count on its size and order.
- If the caller allows a negative number of cells, every line, ring, range and shape has too many, even an empty one.
- An outline's border doesn't repeat its first corner at the end.
- An edge in direction 1 that only grazes a cell's corner reaches that cell, whichever cell owns the corner. Rule 7 needs many such cells, and they're all listed, so that rounding doesn't choose among them.
