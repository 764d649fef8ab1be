# hexgrid
This Stet package does the geometry of hexagonal grids, for game boards and density charts. It finds the cell that a position belongs to, and the positions to draw a cell at. It also turns and mirrors cells, lists lines, rings and ranges, traces the outlines of a set of cells, and lists the cells that a shape covers.

## Getting started
Add it to your project with `stet add PATH/TO/THIS/FOLDER local/hexgrid`. Then make a `Layout`, which says how large the cells are and where they lie, and use it to go from positions to cells and back.

```stet
import local/hexgrid { Cell, Layout, Point }

fn main() {
  layout = Layout(:pointy, 20.0, origin: Point { x: 100.0, y: 100.0 })

  // Find the cell under a click, and the way to it.
  target = layout.cell_at(Point { x: 190.0, y: 128.0 })
  Console.print("{target}")  // Cell { q: 2, r: 1 }
  path = Cell(0, 0).line_to(target)
  Console.print("{path.size} cells")  // 4 cells

  // Find the positions to draw a border around that path.
  for outline in hexgrid.outlines(path) {
    points = outline.outer.map(corner => layout.position(corner))
    Console.print("{points.size} corners")  // 18 corners
  }
}
```

For a whole program, see demo/main.stet, which prints a density chart as an SVG picture. Build it with `stet build demo/main.stet -o tmp/demo`, and run `tmp/demo > tmp/chart.svg`.

## What's proved and what's only tested
| Subject | Proved | Only tested |
|-|-|-|
| Turns and mirrors | They keep distances, and fail only if a cell would leave the grid. Otherwise six turns, or two reflections, restore a cell. | Which way is clockwise on the screen. |
| Turns in place | A group turns about its middle. While its cells keep their order and stay on the grid, it turns the same way wherever it stands, and six single turns restore it. | That a tie goes clockwise on the screen. |
| Row numbering | A trip there and back restores a cell, and no two offsets name one cell. | Which rows or columns each stagger pushes. |
| Lines | A line joins its ends, with one more cell than their distance. Each is a neighbor of the last, and nearest to its point on the straight line. It's the same from either end. | That it agrees with `cell_at`. |
| Rings and ranges | They list each of their cells once, and no others. So do intersections. | |
| Long lists | Apart from a ring that leaves the grid, a line, a ring or a range is refused just when it has too many cells. | The default limit, and that a refusal is at once. |
| Outlines | Each connected group has one, which runs once along each of its exposed sides, and encloses its cells and no others. Borders are in order. | Which way each border runs by itself, and that the cells' order and repeats don't matter. |
| Layouts | A size that's too small or an origin that's too far out is refused. Any other layout is accepted, up to a size of 10^40. | Larger sizes, and where centers and corners are on the screen. |
| Positions | A position gets a cell just when it's within the limit, and is in or near that cell. A center leads back to its cell, or is refused as beyond the limit. See below for how far this goes. | Ties along a side, which cell wins a tie on the screen, and the full margin for ties. |
| Shapes | The lists are in order, with no repeats, and no longer than allowed. Whole cells are centered, and centered ones are reached. A position beyond the limit is refused. | **Which cells are listed,** and that a shape is never wrongly refused. |

The proofs about positions cover cell sizes from 10^-30 to 10^30. A position that's within 10^8 cell sizes of (0, 0), along with the origin, is proved to be at most three millionths of the size beyond its cell's sides. Further out, the proof allows three quarters of the size, which doesn't rule out a neighbor of the right cell. Ties at corners are proved if q and r are within ±10^7, and the origin is within 10^7 cell sizes of (0, 0). Other sizes and distances are only tested.

It's also proved that every call ends, that no integer overflows, and that nothing panics, short of running out of memory or a mistake by the caller. Those mistakes are a direction outside 0 to 5, a negative radius, and a `Cell { … }` or `Corner { … }` that isn't on the grid. They're checked where the caller writes them.

## The calls
| Call | What it gives |
|-|-|
| `Cell(q, r)` | A cell in axial coordinates. It can be a key in a Map or a Set. |
| `cell.neighbor(direction)`, `cell.neighbors()` | The cells that touch it. |
| `a.distance(b)`, `a.plus(b)`, `a.minus(b)` | The steps between cells, and shifts. |
| `cell.turned(center, turns)`, `hexgrid.turn(cells, center, turns)` | A cell or a group, turned clockwise by 60° for each turn. |
| `hexgrid.turn_in_place(cells, turns)` | A group, turned in the same way about its own middle. |
| `cell.mirrored(center, axis)`, `hexgrid.mirror(cells, center, axis)` | A cell or a group, reflected in `:through_side(n)` or `:through_corner(n)`. |
| `cell.to_offset(stagger)`, `Cell.from_offset(offset, stagger)` | A column and a row, and back. The stagger is `:odd_rows` or `:even_rows` for a pointy layout, and `:odd_columns` or `:even_columns` for a flat one. |
| `a.line_to(b)` | The cells from `a` to `b`, including both. |
| `cell.ring(radius)` | The cells at that distance, clockwise from direction 0. |
| `cell.range(radius)` | The cells within that distance, as a Range with `has`, `intersection`, `is_empty` and `cells`, which lists them in order of r and then q. |
| `hexgrid.outlines(cells)` | For each connected group, its `outer` corners clockwise and its `holes` counterclockwise. Each border starts at its first corner in order of r and then q, and outlines and holes are in the order of those corners. |
| `cell.corner(n)`, `cell.corners()` | Exact corners, which are equal for the cells that share them. |
| `Layout(orientation, size, origin)` | A grid in the plane, `:pointy` or `:flat` on top. `size` runs from a cell's center to a corner, and `origin` is the center of cell (0, 0). |
| `layout.cell_at(point)` | The cell that a position belongs to. |
| `layout.center(cell)`, `layout.position(corner)`, `layout.hexagon(cell)` | Positions to draw at, for any cell on the grid. |
| `Shape { borders }`, `Shape.rectangle(a, b)` | A shape in the plane, from lists of positions, or upright from two opposite corners. |
| `layout.cover(shape, max_cells)` | The shape's `reached`, `centered` and `whole` cells. |

## Turning in place
A group's middle is the cell whose center is nearest to the average of its distinct cells' centers, and it needn't be in the group. So the bar (0, 0), (1, 0), (2, 0) turns into (1, -1), (1, 0), (1, 1). The result keeps the group's order and repeats, and an empty group stays empty. It fails only if a cell would land off the grid.

If several cells are equally near, the middle is the one that's fewest steps from the group's first cell. If two are as few, it's the one that's clockwise from the other, going around the first cell. **So keep the same cell first between turns. If you sort the cells each time, a piece with a tie may creep across the board.**

## Shapes
```stet
import local/hexgrid { Layout, Point, Shape, TooManyCells }

fn main() {
  park = [Point { x: -90.0, y: 60.0 }, Point { x: 0.0, y: -100.0 }, Point { x: 90.0, y: 60.0 }]
  pond = [Point { x: -25.0, y: 20.0 }, Point { x: 0.0, y: -25.0 }, Point { x: 25.0, y: 20.0 }]
  layout = Layout(:pointy, 10.0)
  land = layout.cover(Shape { borders: [park, pond] }, max_cells: 10_000) catch TooManyCells(_) {
    Console.print("That park is too large.")
    return
  }

  Console.print("{land.reached.size} bins")                           // 65 bins
  Console.print("{land.centered.size} plots, {land.whole.size} dry")  // 52 plots, 26 dry
}
```

Each border is joined by straight edges, and closed back to its first position. A position is in the shape if a ray from it crosses the edges an odd number of times. So holes and islands need no marking, and borders may run either way, cross, touch, or have any number of positions. Each list is in order of r and then q.

| List | Its cells | What it suits |
|-|-|-|
| `reached` | Those that some position in the shape, or on an edge, belongs to. | Drawing a viewport with no gaps, and making a bin for every position in a region. |
| `centered` | Those whose center is in the shape. | Sharing out cells among regions that meet corner to corner, and turning outlines back into their cells. |
| `whole` | The centered cells that no edge cuts into. Running along a side or touching a corner isn't a cut. | Placing things that have to fit, and comparing bins that are all inside a region. |

If your shapes come from outside, [limit their positions](#limits-and-costs).

## Directions and ties
As on a screen, y grows downward. Directions, sides and corners are numbered clockwise from 0 to 5, and side n runs from corner n to the next.

| Direction | 0 | 1 | 2 | 3 | 4 | 5 |
|-|-|-|-|-|-|-|
| Change in q, r | 1, 0 | 0, 1 | -1, 1 | -1, 0 | 0, -1 | 1, -1 |
| Pointy | east | southeast | southwest | west | northwest | northeast |
| Flat | southeast | south | southwest | northwest | north | northeast |

| Axis | To swap left and right | To swap top and bottom |
|-|-|-|
| Pointy | `:through_corner(2)` | `:through_side(0)` |
| Flat | `:through_side(1)` | `:through_corner(0)` |

A position on a border belongs to the cell whose center is lowest on the screen, and then to the one on the right. Lines follow the same rule. So that rounding can't decide a tie, a position within the **margin for ties** may count as on a border. That's about a millionth of the cell size. If the position or the origin is more than 10^8 cell sizes from (0, 0), it's up to 10^-14 of that distance, and never more than 0.3 of the cell size.

Whatever is within the margin of a shape's edge may count as on it too. A center that's on an edge, or at its end, counts as if it had moved a hair down the screen, and then far less to the right. So a rectangle has the centers on its top and left edges. In three kinds of tie, a stronger rule comes first:
- So that pieces never share a center, an edge that's almost upright may have its centers on either side. An upright edge is safe, and so is one that leans by 3 in a million, if it and the origin are within 1,000 cell sizes of (0, 0). The lean that's needed grows with that distance until it's 1 in 10, and beyond 10^13 cell sizes it's 3 in 10.
- So that no position's cell is missed, an edge that passes through a corner may reach all three cells there. In a flat layout, an upright edge always reaches the cells whose left or right tips it passes.
- For the same reason, more than about 3 × 10^13 cell sizes out, an edge on a border may reach the cells on both sides.

## Limits and costs
A value that's exactly at a limit is accepted. A call that breaks two limits fails with `OffGrid` before `TooManyCells`.

| What | Its limit | Beyond that |
|-|-|-|
| A cell | 10^18 steps from cell (0, 0). | A call that needs it fails with `OffGrid`. |
| A position, or a layout's origin | A finite x and y, within 10^14 cell sizes of zero. | `cell_at` and `cover` fail with `OffGrid`, and `Layout` with `:origin_too_far` or `:origin_not_finite`. |
| A cell's size | At least 10^-300, and small enough that every corner has a finite position. | `Layout` fails with `:size_not_positive`, `:size_too_small` or `:too_large`. |
| A line, a ring or a range's `cells` | 10,000,000 cells, which is `hexgrid.default_max_cells`, unless you pass another `max_cells`. | It fails with `TooManyCells`. |
| A shape | The `max_cells` that you let it reach. | It fails with `TooManyCells`. |

Lists are built whole, and one that's allowed but doesn't fit in memory ends the program. So raise `max_cells` only as far as there's room. These costs are for a native, optimized build, and test/large.stet measures the times on your machine.

| For a million cells | Time | Memory |
|-|-|-|
| Listing a line, a ring or a range. A Range's other calls cost the same at any size. | 10 ms | 16 MB, or three times that for a ring |
| Turning in place | 100 ms | |
| Outlining | Half a second if they're solid, and four seconds if none touch | 700 MB if none touch |
| Covering a shape of 100,000 edges | A third of a second, or two seconds if each edge crosses a hundred cells | 100 MB |

**`max_cells` doesn't limit the time that `cover` takes, so a program that takes shapes from outside has to limit their positions too,** counting those of all their borders. Every edge is followed through each cell that it crosses, however many other edges cross that cell. A zigzag of 100,000 positions can reach fewer than 2,000 cells, and take over 20 seconds.

To choose a limit, allow **2 microseconds for each position, times `max_cells`**. So 2,000 allowed cells and a budget of one second leave room for 250 positions. The slowest shape that we found took up to 1.4 µs by that measure, and refusing a shape costs no more than about that. The empty space between borders costs nothing.
