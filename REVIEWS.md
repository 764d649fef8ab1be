# Reviews

## 2027-01-07, at 89cc731
No bug was found.

### For the owner to decide
README.md names each of these gaps, and none breaks a rule, but each could hurt a user.

1. **A piece creeps if it's sorted between turns.** Turn (0, 0), (1, 0) in place once, sort the result by r and then q, as a range or `cover` lists its cells, and do that six times. The piece ends at (-2, 0), (-1, 0), and every six turns take it two cells further. A player would expect it back where it began. Left unsorted, it is. The same two cells also turn differently if (1, 0) is listed first, so a program that reads its piece back from the board can meet this.
2. **`max_cells` doesn't limit the time that `cover` takes.** In a pointy layout of size 1, take one border of 100,000 positions whose x goes back and forth between 0 and 1700, with each y from 0 to 1, and allow 2,000 cells. It reaches 1,964 cells and takes 21 seconds. That goes by the edges and the cells that each crosses, as promised. But a program that takes shapes from outside has to limit their edges too.
3. **A stray position can end the program by way of a line.** `cell_at` accepts positions that are 10^14 cell sizes out, but `Cell(0, 0).line_to(Cell(50_000_000_000_000, 0))` stops with "The program ran out of memory". Unlike `cover`, lines, rings and ranges take no limit.

Two more gaps were tried, and seem harmless.
- In a flat layout of size 10, the rectangle from (0, 0) to (800, 600) reaches 34 cells whose tips it only touches, as NOTES.md says.
- Near the limit, a reached cell can be further from the shape than the margin of 0.3, which is only right if the margins of the edge and of the cell's border add up. In a flat layout of size 1 with origin (-1e14, -1e14), the edge from (99999999999152, 99999999999069) to (99999999999153, 99999999999071) reaches (133333333332769, 48803387171005), and passes 0.35 beyond its sides.

### What was tried
All calls were made from a built program that imports the package, and checked by separate models in Python.
- **Positions and shapes, against a model that works to 70 digits:** 24,000 layouts, with sizes from 1e-300 to 1e290, and origins and shapes out to the limit. They covered ties on sides and at corners, centers, the cover of a set's outlines, shapes moved by a few F64s or by parts of the margin, reversed borders, and `max_cells` at the exact count and one below it.
- **Ties, against an exact model:** 19,000 polygons through centers and corners, up to 10^12 cells out. `centered` and `whole` always agreed. `reached` never missed a cell, and its only extra cells were at corners that an edge passes, as README.md allows.
- **Turns in place, against an exact model:** 190,000 small groups with repeats and ties, some close to the grid's edge, with the largest and smallest numbers of turns.
- **Time and memory:** squares and thin strips of up to 10 million cells, refusals, a million repeats of one position, a row of a million cells to outline, and cells spaced by powers of two. Time grew about as the input did, and `cover` took 85 to 130 bytes a cell. The times in README.md held.
- **As a user:** `stet add` and `stet release` pass, README.md's three examples print what they say, and the demo's SVG parses.
