// The corners of cells, as exact values.
part of hexgrid

pub type Thirds = Int where -3 * grid_radius - 2 <= it <= 3 * grid_radius + 2

// A point where three cells meet, whose axial coordinates are a third of these. It's the same value
// whichever of the three it came from, so corners can be compared and used as keys.
pub data Corner { q_thirds: Thirds, r_thirds: Thirds }
  where q_thirds % 3 != 0
    and (q_thirds - r_thirds) % 3 == 0
    and -3 * grid_radius - 2 <= q_thirds + r_thirds <= 3 * grid_radius + 2

// Returns the corner where a side starts, going clockwise. Corner 0 is at the upper right if points
// face up, and at the right if flat sides do.
pub fn Cell.corner(self, side: Direction) -> Corner {
  (q_before, r_before) = step(previous(side))
  (q_after, r_after) = step(side)
  Corner { q_thirds: 3 * @q + q_before + q_after, r_thirds: 3 * @r + r_before + r_after }
}

// Returns the corners clockwise, from corner 0.
pub fn Cell.corners(self) -> [Corner; 6] {
  [@corner(0), @corner(1), @corner(2), @corner(3), @corner(4), @corner(5)]
}

fn previous(direction: Direction) -> Direction { (direction + 5) % 6 }

// Whether `a` is `b`, or comes before it in order of r and then q.
pub spec fn is_no_later(a: Corner, b: Corner) -> Bool {
  a.r_thirds < b.r_thirds or (a.r_thirds == b.r_thirds and a.q_thirds <= b.q_thirds)
}
