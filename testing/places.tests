// Layouts and cells for a test to take as parameters, so that Stet draws them and shrinks one that
// fails. They keep well within the limits, so no call on them may fail. draws.tests goes further.
import /hexgrid { Cell, Layout, Orientation }
import ./helpers { point }

pub type Exponent = Int where -300 <= it <= 289
pub type Distant = Int where -100_000_000 <= it <= 100_000_000
pub type Remote = Int where -10_000_000_000_000 <= it <= 10_000_000_000_000
pub type Halvings = Int where 0 <= it <= 40

// A layout whose origin is up to 10^8 cell sizes from (0, 0) on each axis.
pub data Setup { orientation: Orientation, digits: u16, power: Exponent, x: Distant, y: Distant }

pub fn Setup.layout(self) -> Layout {
  size = (1.0 + F64(@digits) / 7777.0) * F64.from_decimal(1, @power)
  Layout(@orientation, size, point(F64(@x), F64(@y)) * size)
}

pub fn distant_cell(layout: Layout, x: Distant, y: Distant) -> Cell {
  layout.cell_at(point(F64(x), F64(y)) * layout.size)
}

// A layout and a cell, each up to 10^13 out, so that all of the cell is within the limit. The
// halvings make thousands and millions as likely as trillions.
pub data Place { setup: Setup, origin: (Remote, Remote), q: Remote, r: Remote, halvings: Halvings }

pub fn Place.layout(self) -> Layout {
  size = @setup.layout().size
  origin = point(F64(@origin.0 >> @halvings), F64(@origin.1 >> @halvings))
  Layout(@setup.orientation, size, origin * size)
}

// The second cell stays near the point (0, 0), however far out the origin is.
pub fn Place.cells(self) -> [Cell; 2] {
  [Cell(@q >> @halvings, @r >> @halvings), distant_cell(@layout(), @setup.x, @setup.y)]
}

pub fn Place.cell(self) -> Cell { each(@cells()) }
