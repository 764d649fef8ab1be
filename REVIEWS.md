# Reviews

## 2027-01-07, at 89cc731
No bug was found.

### For the owner to decide
README.md names each of these gaps, and none breaks a rule, but each could hurt a user.

1. **A piece creeps if it's sorted between turns.** Turn (0, 0), (1, 0) in place once, sort the result by r and then q, as a range or `cover` lists its cells, and do that six times. The piece ends at (-2, 0), (-1, 0), and every six turns take it two cells further. A player would expect it back where it began. Left unsorted, it is. The same two cells also turn differently if (1, 0) is listed first, so a program that reads its piece back from the board can meet this.
2. **`max_cells` doesn't limit the time that `cover` takes.** In a pointy layout of size 1, take one border of 100,000 positions whose x goes back and forth between 0 and 1700, with each y from 0 to 1, and allow 2,000 cells. It reaches 1,964 cells and takes 21 seconds. That goes by the edges and the cells that each crosses, as promised. But a program that takes shapes from outside has to limit their edges too.
3. **A stray position can end the program by way of a line.** `cell_at` accepts positions that are 10^14 cell sizes out, but `Cell(0, 0).line_to(Cell(50_000_000_000_000, 0))` stops with "The program ran out of memory". Unlike `cover`, lines, rings and ranges take no limit.

Two more gaps were tried, and seem harmless.
- In a flat layout of size 10, the rectangle from (0, 0) to (800, 600) reaches 34 cells whose tips it only touches, as NOTES.md says.
- Near the limit, a reached cell can be further from the shape than the margin of 0.3, which is only right if the margins of the edge and of the cell's border add up. In a flat layout of size 1 with origin (-1e14, -1e14), the edge from (99999999999152, 99999999999069) to (99999999999153, 99999999999071) reaches (133333333332769, 48803387171005), and passes 0.35 beyond its sides.

### What was tried
All calls were made from a built program that imports the package, and checked by separate models in Python.
- **Positions and shapes, against a model that works to 70 digits:** 24,000 layouts, with sizes from 1e-300 to 1e290, and origins and shapes out to the limit. They covered ties on sides and at corners, centers, the cover of a set's outlines, shapes moved by a few F64s or by parts of the margin, reversed borders, and `max_cells` at the exact count and one below it.
- **Ties, against an exact model:** 19,000 polygons through centers and corners, up to 10^12 cells out. `centered` and `whole` always agreed. `reached` never missed a cell, and its only extra cells were at corners that an edge passes, as README.md allows.
- **Turns in place, against an exact model:** 190,000 small groups with repeats and ties, some close to the grid's edge, with the largest and smallest numbers of turns.
- **Time and memory:** squares and thin strips of up to 10 million cells, refusals, a million repeats of one position, a row of a million cells to outline, and cells spaced by powers of two. Time grew about as the input did, and `cover` took 85 to 130 bytes a cell. The times in README.md held.
- **As a user:** `stet add` and `stet release` pass, README.md's three examples print what they say, and the demo's SVG parses.

## 2027-01-07, at 13b7e62
This review looked where the one above didn't. It found one bug, which is unlikely to be met by chance. It has no gap to add to the three above.

### Bug: `cover` can fail with `OffGrid` for a small shape near zero
```stet
layout = Layout(:pointy, 1.0, origin: Point { x: 0.0, y: 0.9999995 })
border = [Point { x: 0.0, y: 0.0 }, Point { x: 10.0, y: 1e-323 }, Point { x: 10.0, y: 10.0 }]
cover = layout.cover(Shape { borders: [border] }, max_cells: 1000)
```

- **The right answer** is the triangle's cells. `cell_at` accepts all three positions, and the triangle reaches far fewer than 1,000 cells, so rule 13 in NOTES.md doesn't let it be refused. README.md also says that `cover` accepts every shape that's within the limits. With 0 or 5e-323 in place of 1e-323, it gives 34 reached, 18 centered and 7 whole cells.
- **What it does** is fail with `OffGrid`: "that's beyond the edge of the hexagonal grid, or isn't within 1e14 cell sizes of zero". It does so natively and as JavaScript.
- **How far it goes:** that triangle fails for a y from 5e-324 to 4e-323, and also if the origin's y is 0.5000005, but not if it's 0.9999994, 0.9999996 or 1. Similar triangles fail at sizes 10 and 20, with the origin scaled to match or negated. Of 3,000 that were aimed at such values, 128 failed. Every failure had both an edge that's level but for a few of the smallest F64s, and an origin within a few F64s of one of those values.

### What was tried
Calls were made from a built program that imports the package, and answers were checked by separate models in Python. Nothing else was wrong.
- **Calls on cells, against models that work on the screen:** 50,000 turns, mirrors, lines, rings, intersections, staggers and outlines, over half of them at the grid's sides and corners. They included ties on lines in both orientations, the largest radius, extreme offsets, and islands nested in holes.
- **Shapes as a drawing program makes them:** 6,000, with positions on half sizes, rounded to F32, or turned by right angles with `sin` and `cos`, and with -0.0 and the smallest F64s. The first 2,000 were compared with a model. None was refused, reversing the borders and dropping the signs of zeros changed nothing, and the cells of 54,000 positions on their edges were all reached.
- **Other builds:** the tests pass as JavaScript and as Wasm. On 59,000 calls, a development build and a JavaScript build gave the same output as a plain one.
- **Time and memory:** outlines and turns in place of 200,000 cells in patterns that might collide in a hash, 201 nested rings, and a comb each took under a second. With a million cells allowed, the refusals that were tried took up to 1.1 s and 177 MB, and the accepted shapes up to 1.9 s and 123 MB.
- **Getting around the limits:** a caller can't build or edit a `Layout` without `Layout.new`, or read a cell that's off the grid from JSON.
