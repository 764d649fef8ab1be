# hexgrid
Geometry for hexagonal grids, for boards and density charts. This Stet package converts between pixels, cells and staggered rows, turns and mirrors cells, lists lines, rings and ranges, traces the outlines of any set of cells, and lists the cells that a shape covers.

Add it to your project with `stet add PATH/TO/THIS/FOLDER local/hexgrid`, and then:

```stet
import local/hexgrid { Cell, Layout, Point }

fn main() {
  layout = Layout(:pointy, 20.0, origin: Point { x: 100.0, y: 100.0 })
  archer = Cell(0, 0)
  target = layout.cell_at(Point { x: 190.0, y: 128.0 })
  Console.print("{target}")                       // Cell { q: 2, r: 1 }
  Console.print("{target.to_offset(:odd_rows)}")  // Offset { column: 2, row: 1 }
  Console.print("{archer.line_to(target).size}")  // 4

  in_reach_of_both = archer.range(2).intersection(target.range(2))
  Console.print("{in_reach_of_both.cells().size}")  // 6

  for outline in hexgrid.outlines(archer.ring(1)) {
    points = outline.outer.map(corner => layout.position(corner))
    Console.print("{points.size} corners, {outline.holes.size} hole")  // 18 corners, 1 hole
  }
}
```

demo/main.stet prints a density chart as an SVG picture. Build it with `stet build demo/main.stet -o tmp/demo`, and run `tmp/demo > tmp/chart.svg`.

## The calls
| Call | What it gives |
|-|-|
| `Cell(q, r)` | A cell in axial coordinates. It can be a key in a Map or a Set. |
| `cell.neighbor(direction)`, `cell.neighbors()` | The cells that touch it. |
| `a.distance(b)`, `a.plus(b)`, `a.minus(b)` | The steps between cells, and shifts. |
| `cell.turned(center, turns)`, `hexgrid.turn(cells, center, turns)` | A cell or a group, turned clockwise by 60° for each turn. |
| `hexgrid.turn_in_place(cells, turns)` | A group, turned in the same way about its own middle. |
| `cell.mirrored(center, axis)`, `hexgrid.mirror(cells, center, axis)` | A cell or a group, reflected in `:through_side(n)` or `:through_corner(n)`. |
| `cell.to_offset(stagger)`, `Cell.from_offset(offset, stagger)` | A column and a row, and back. The stagger is `:odd_rows` or `:even_rows` for a pointy layout, and `:odd_columns` or `:even_columns` for a flat one. |
| `a.line_to(b, max_cells)` | The cells from `a` to `b`, including both. `max_cells` is optional here and in the next two rows: see [Long lists](#long-lists). |
| `cell.ring(radius, max_cells)` | The cells at that distance, clockwise from direction 0. |
| `cell.range(radius)` | The cells within that distance, as a Range with `has`, `intersection`, `is_empty` and `cells(max_cells)`. Only `cells` can fail, or costs more for a larger range. |
| `hexgrid.outlines(cells)` | For each connected group, its `outer` corners clockwise and its `holes` counterclockwise. |
| `cell.corner(n)`, `cell.corners()` | Exact corners, which are equal for the cells that share them. |
| `Layout(orientation, size, origin)` | A grid in the plane, `:pointy` or `:flat` on top. `size` runs from a cell's center to a corner, and `origin` is the center of cell (0, 0). |
| `layout.cell_at(point)` | The cell that a position belongs to. |
| `layout.center(cell)`, `layout.position(corner)`, `layout.hexagon(cell)` | Positions to draw at. |
| `Shape { borders }`, `Shape.rectangle(a, b)` | A shape in the plane, from lists of positions, or upright from two opposite corners. |
| `layout.cover(shape, max_cells)` | The shape's `reached`, `centered` and `whole` cells. |

## Long lists
```stet
import local/hexgrid { Cell, TooManyCells }

fn main() {
  archer = Cell(0, 0)
  Console.print("{archer.range(2000).cells(max_cells: 20_000_000).size}")  // 12006001

  path = archer.line_to(Cell(50_000_000_000_000, 0)) catch TooManyCells(_) {
    Console.print("That's too far.")  // That's too far.
    return
  }

  Console.print("{path.size} cells")
}
```

A line, a ring or a range, including an intersection, fails with `TooManyCells` if it has more than **10,000,000 cells**, which is `hexgrid.default_max_cells`. To raise or lower that limit, pass `max_cells` to `line_to`, `ring` or `cells`. Exactly that many cells are accepted, and a negative number refuses every list, even an empty one.

Only the cells that would be listed count, so a small intersection of huge ranges is accepted, and a range isn't charged for what's beyond the grid's edge. A ring that leaves the grid fails with `OffGrid`, whatever is allowed. A refusal comes at once, and spends no memory on cells.

## Turning in place
```stet
import local/hexgrid { Cell }

fn main() {
  bar = [Cell(0, 0), Cell(1, 0), Cell(2, 0)]
  turned = hexgrid.turn_in_place(bar, 1)
  Console.print("{turned.map(cell => (cell.q, cell.r))}")  // [(1, -1), (1, 0), (1, 1)]
}
```

A group's middle is the cell whose center is nearest to the average of the group's centers, in which a repeated cell counts once. It needn't be in the group. The result keeps the group's order and repeats, and the call fails with `OffGrid` only if a cell would land off the grid.

If several cells are equally near, the middle is the one that's fewest steps from the group's first cell. If two are as few steps away, it's the one that's clockwise from the other, going around the first cell. So a piece of two neighbors turns about its first. The first cell turns with the piece, so the middle stays where it is: six single turns restore a piece, and a turn back undoes a turn. **Keep the same cell first between turns.** If you sort the cells each time, a piece with a tie may creep across the board.

## Shapes
```stet
import local/hexgrid { Layout, Point, Shape, TooManyCells }

fn main() {
  layout = Layout(:pointy, 10.0)

  viewport = Shape.rectangle(Point { x: 0.0, y: 0.0 }, Point { x: 40.0, y: 30.0 })
  in_view = layout.cover(viewport, max_cells: 10_000) catch TooManyCells(_) {
    Console.print("Zoom in to see the board.")
    return
  }

  Console.print("{in_view.reached.size} cells to draw")  // 9 cells to draw

  park = [Point { x: -90.0, y: 60.0 }, Point { x: 0.0, y: -100.0 }, Point { x: 90.0, y: 60.0 }]
  pond = [Point { x: -25.0, y: 20.0 }, Point { x: 0.0, y: -25.0 }, Point { x: 25.0, y: 20.0 }]
  land = layout.cover(Shape { borders: [park, pond] }, max_cells: 10_000)
  Console.print("{land.reached.size} bins")                           // 65 bins
  Console.print("{land.centered.size} plots, {land.whole.size} dry")  // 52 plots, 26 dry
}
```

Each border is joined by straight edges, and closed back to its first position. A position is in the shape if a ray from it crosses the edges an odd number of times. So holes and islands need no marking, and borders may run either way, cross, touch, or have any number of positions.

| List | Its cells | What it suits |
|-|-|-|
| `reached` | Those that some position in the shape, or on an edge, belongs to. | Drawing a viewport with no gaps, and making a bin for every position in a region. |
| `centered` | Those whose center is in the shape. | Sharing out cells among regions that meet corner to corner, so that each cell goes to one. It also turns outlines back into their cells. |
| `whole` | The centered cells that no edge cuts into. Running along a side or touching a corner isn't a cut. | Placing things that have to fit, and comparing counts from bins that are all inside a region. |

Each list is in order of r and then q, as a range is. The call fails with `OffGrid` if `cell_at` would for any of the shape's positions. Otherwise it fails with `TooManyCells` if the shape reaches more than `max_cells`.

**`max_cells` doesn't limit the time. A program that takes shapes from outside has to limit their positions too,** counting those of all their borders. Every edge is followed through each cell that it crosses, however many other edges cross that cell. In a pointy layout of size 1, a border of 100,000 positions that goes back and forth between x = 0 and x = 1700, with each y from 0 to 1, reaches just 1,964 cells. It's accepted with 2,000 allowed, and takes over 20 seconds.

To choose a limit, allow **2 microseconds for each position, times `max_cells`**. So 2,000 allowed cells and a budget of one second leave room for 250 positions. That's for a shape that's made to be slow: the slowest that we found took 0.6 to 1.4 µs by that measure, and the border above takes about 0.1 µs. These figures are for a native, optimized build, and `test/large.stet` times both kinds on your machine.

## Directions and ties
As on a screen, y grows downward. Directions, sides and corners are numbered clockwise from 0 to 5, and side n runs from corner n to the next.

| Direction | 0 | 1 | 2 | 3 | 4 | 5 |
|-|-|-|-|-|-|-|
| Change in q, r | 1, 0 | 0, 1 | -1, 1 | -1, 0 | 0, -1 | 1, -1 |
| Pointy | east | southeast | southwest | west | northwest | northeast |
| Flat | southeast | south | southwest | northwest | north | northeast |

| Axis | To swap left and right | To swap top and bottom |
|-|-|-|
| Pointy | `:through_corner(2)` | `:through_side(0)` |
| Flat | `:through_side(1)` | `:through_corner(0)` |

A position on a border belongs to the cell whose center is lowest on the screen, and then to the one on the right. Lines follow the same rule. So that rounding can't decide a tie, a position that's less than about a millionth of the cell size from a border may count as on it. Rounding grows further out, so if the position or the origin is more than 10^8 cell sizes from the point (0, 0), that margin is up to 10^-14 of its distance, and never more than 0.3 of the cell size.

A center that's on a shape's edge, or at its end, counts as if it had moved a hair down the screen, and then far less to the right. So a rectangle has the centers on its top and left edges. Whatever is within the margin of an edge may count as on it. There are three kinds of tie where a stronger rule comes first:
- So that pieces never share a center, an edge that's almost upright may have its centers on either side. An upright edge is safe, and so is one that leans by 3 in a million, if it and the origin are within 1,000 cell sizes of (0, 0). The lean that's needed grows with that distance until it's 1 in 10, and beyond 10^13 cell sizes it's 3 in 10.
- So that no position's cell is missed, an edge that passes through a corner may reach all three cells there, since `cell_at` can give them for positions beside it. In a flat layout, an upright edge always reaches the cells whose left or right tips it passes.
- For the same reason, more than about 3 × 10^13 cell sizes out, an edge on a border may reach the cells on both sides.

## Limits
- The grid ends 10^18 steps from cell (0, 0). A call that needs a cell beyond that fails with `OffGrid`. Calls that take only cells reach the whole grid, and `center`, `position` and `hexagon` answer for every cell.
- Positions are F64s, which get coarser away from the point (0, 0). So `cell_at` fails with `OffGrid` if a position isn't finite, or if its x or y is more than 10^14 cell sizes from zero.
- A layout is refused with `:size_too_small` if its size is below 10^-300, and with `:origin_too_far` if its origin's x or y is more than 10^14 cell sizes from zero. A value that's exactly at a limit is accepted.
- Within these limits, a position gets its nearest cell, apart from the margin for ties. **At worst, it's 0.3 of the cell size outside the cell that it's given.** A cell's center leads back to that cell, unless the center is beyond the limit, where the call fails.
- Lists are built whole, and one that's allowed but doesn't fit in memory ends the program. So raise `max_cells` only as far as there's room. A line, a ring or a range takes 16 bytes a cell, and a ring may need three times that while it grows. A million cells take about 10 ms to list, and about 100 ms to turn in place. Outlining them takes about half a second if they're solid, and about four seconds and 700 MB if none touch.
- `cover` takes time and memory by the edges and the cells that they cross or enclose, and never by the space between borders. A coastline of 100,000 edges around a million cells takes about a third of a second, and two seconds if each edge crosses a hundred cells. A refusal costs about as much as the slowest shape with as many positions that's allowed, or less. So take `max_cells` from what fits in memory, at about 100 bytes a cell, and [limit the positions](#shapes) to limit the time.

## What's proved
These hold for every cell on the grid.
- A turn takes each direction to the next one, and a mirror swaps the directions on either hand of it. Either fails only if a cell would land off the grid, and otherwise keeps the distances between cells.
- Six turns restore a cell, as do two reflections in one mirror, unless it leaves the grid on the way. A mirror moves just the cells that aren't on it.
- A trip through row numbering and back restores a cell, and no two offsets name the same cell.
- A line has one more cell than its distance, starts and ends where it should, and each cell is a neighbor of the last. Each is the cell that's nearest to its point on the straight line, by the rule for ties, so a line is the same from either end.
- A ring, a range or an intersection lists each of its cells once, and no others. `is_empty` is exact.
- A ring fails with `OffGrid` just when it leaves the grid. Apart from that, a line, a ring, a range or an intersection fails just when it has more cells than `max_cells`.
- Every call ends, no integer overflows, and nothing panics, short of running out of memory or one of the caller's mistakes that are checked at run time.

These hold for `turn_in_place`, for any list of cells, anywhere on the grid. The last two need the piece's cells to stay in the same order, since a tie goes by the first.
- It turns the group as `turn` does, about its middle, and fails just when a cell would land off the grid. An empty group gives an empty group.
- No cell is nearer than the middle to the average of the group's distinct cells, and one that's as near has lost by the rule for ties.
- Moving a piece and then turning it gives the same cells as turning it and then moving it, so long as it stays on the grid.
- A turn keeps the middle, and two turns give what one turn by their sum does. So six single turns restore a piece, and a turn back undoes a turn, unless it leaves the grid on the way.

These hold for what `outlines` returns, for any list of cells.
- Each connected group has one outline. Its outer border and holes, each closed back to its first corner, run once along every side between the group and a cell outside it, with the group on their right. They have no other edges.
- Taken as a polygon with its holes, an outline encloses the centers of its group's cells, and of no others. So each of the given cells is in exactly one outline, and any other cell is in none.
- Each border starts at its first corner in order of r and then q. Outlines, and the holes of each, are in the order of those corners, and `outer` is the border that has the group's first corner.

These hold for `cover`, for any shape. That it accepts the shapes that it should, and which cells are in its lists, are only tested.
- Each list is in order, with no repeats. Whole cells are centered, centered cells are reached, and no more are reached than the caller allowed.
- It fails with `OffGrid` if a position's x or y isn't finite or is more than 10^14 cell sizes from zero, however many cells the shape reaches.

These hold for layouts and positions. The prover can't follow very large or very small floats, so some stop short of the limits above.
- A layout is refused if its size is below 10^-300, or if its origin's x or y isn't finite or is more than 10^14 cell sizes from zero. Any other layout with a size of up to 10^40 is accepted.
- `cell_at` fails for a position whose x or y is more than 10^14 cell sizes from zero.

These hold for `cell_at`, in any layout whose size is from 10^-30 to 10^30.
- Every position within the limit gets a cell.
- The position is in that cell's hexagon, or at most three millionths of the size beyond its sides, if it and the origin are within 10^8 cell sizes of (0, 0). Further out, the proof allows three quarters of the size, which doesn't rule out a neighbor of the right cell.
- A cell's center leads back to it if the center is within the limit, and the call fails otherwise. It's always within the limit if q and r are within ±10^13 and the origin is within 10^13 cell sizes of (0, 0).
- A corner's position goes to the cell that wins the tie there, if q and r are within ±10^7 and the origin is within 10^7 cell sizes of (0, 0). For other ties, the rule is proved only for the last step of `cell_at`, and only as if nothing were rounded.

## What's only tested
- That a line, a ring or a range is refused at once, with no memory spent on cells, and that its limit is 10,000,000 if none is given.
- That `cell_at` settles ties by the rule along a side, and at corners out to the limit, and that only a position within the stated margin of a border counts as on it.
- That a position is at most 0.3 of the size outside its cell, where the proof only gives three quarters.
- Positions and centers at other sizes, from 10^-300 to the largest.
- That a layout is refused as too large just when one of its corners would have no finite position.
- Where things are on the screen: the positions of centers and corners, that directions are numbered clockwise, that the cell that wins a tie on a border is the lowest and then the one on the right, that a tie for a group's middle goes clockwise, and that each stagger pushes the rows or columns that it names.
- That `outer` by itself goes clockwise and each hole counterclockwise, and that the order of the cells and any repeats make no difference. Outlines are compared with a model that treats them as polygons.
- That `cover` lists the right cells, settles ties as above, and accepts every shape that's within the limits. It's compared with a model that looks at every cell, at all sizes and out to the limit, and with edges that are level or upright but for the smallest F64s.
- That the cell of any position in a shape or on an edge is reached, that pieces share out the centered cells, that the outlines of a set of cells cover just that set, and that the order and direction of borders make no difference.

## What's checked at run time
A direction outside 0 to 5, a negative radius, or a `Cell { … }` or `Corner { … }` that's off the grid is the caller's mistake. It's checked where the caller writes it, unless their compiler proves it safe.
