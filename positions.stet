// Which cell a position belongs to.
//
// The work is done in three measures of a point: 2q + r, q + 2r and r - q. They grow in directions
// 0, 1 and 2, by 1 from a cell's center to its side. The lines on which one of them is a whole
// number cut each cell into six triangles, so their whole parts are enough to name the cell.
part of hexgrid

// More than rounding can change the measure of a point on a border, for each cell size that the
// point or the origin is from (0, 0).
const rounding_per_size = 2.5e-15

// This moves a position less than a millionth of a cell's size.
const min_nudge = 5e-7

// This still leaves a center well inside its cell.
const max_nudge = 0.1

// The whole part of a measure, for a point that's on the grid or just beyond it.
type Band = Int where -max_band <= it <= max_band

const max_band = 2 * grid_radius + 2

// Returns the cell whose center is nearest. On a border, that's the cell whose center is lowest on
// the screen, and then the one on the right. It fails if the position isn't finite, or if its x or
// y is more than 1e14 cell sizes from zero.
pub fn Layout.cell_at(self, position: Point) -> Cell fails OffGrid {
  claim if succeeds { is_placeable(position, @size) }

  if not @can_place(position) { fail OffGrid {} }
  (toward_0, toward_2) = @measures(position)
  cell_with_measures(toward_0, toward_2, @nudge(position))
}

// Most borders fall between two floats, so rounding would decide a tie, and differently from cell
// to cell. Each measure is first moved this far toward the side that wins ties. Rounding grows with
// the distance from (0, 0), so the nudge has to grow too.
fn Layout.nudge(self, position: Point) -> F64 {
  sizes_out = max(position.max_abs_component(), @origin.max_abs_component()) / @size
  (sizes_out * rounding_per_size).clamp(min_nudge, max_nudge)
}

// Returns a position's measures in directions 0 and 2.
fn Layout.measures(self, position: Point) -> (F64, F64) {
  point = (position - @origin) / @size
  match @orientation {
    :pointy => (2.0 * point.x / sqrt_3, point.y - point.x / sqrt_3)
    :flat => (point.y / sqrt_3 + point.x, point.y / sqrt_3 - point.x)
  }
}

fn cell_with_measures(toward_0: F64, toward_2: F64, nudge: F64) -> Cell fails OffGrid {
  // The measure in direction 1 is the sum of the other two. If it were rounded by itself, the three
  // could disagree near a corner.
  (band_0, rest_0) = split(toward_0 + nudge)
  (band_2, rest_2) = split(toward_2 + nudge)
  cell_with_triangle(band_0, band_2, has_carry: rest_0 + rest_2 >= 1.0)
}

// 3.3e14 is more than any nudged measure within the limit, as proofs/rounding/zones.stet works out.
fn split(measure: F64) -> (Band, F64) fails OffGrid {
  claim if measure.abs() <= 3.3e14 { succeeds and F64(result.0) == measure.floor() }
  claim if measure.abs() <= 3.3e14 { succeeds and is_split(measure, result.0, result.1) }

  whole = measure.floor()
  band = whole.to_int(-max_band, max_band) else fail OffGrid {}
  (band, measure - whole)
}

fn cell_with_triangle(band_0: Band, band_2: Band, has_carry: Bool) -> Cell fails OffGrid {
  band_1 = band_0 + band_2 + Int(has_carry)
  Cell.new((band_0 - band_2 + 1).floor_div(3), (band_1 + band_2 + 2).floor_div(3))
}

// Whether the point with the axial coordinates (q / scale, r / scale) belongs to the cell. A cell
// has its sides 3, 4 and 5, and its neighbors have the others.
pub spec fn Cell.owns(self, q: Int, r: Int, scale: Int) -> Bool {
  (q_away, r_away) = (q - scale * @q, r - scale * @r)
  -scale <= 2 * q_away + r_away < scale
    and -scale <= q_away + 2 * r_away < scale
    and -scale <= r_away - q_away < scale
}
