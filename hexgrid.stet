// Geometry for hexagonal grids.
//
// Left, right, up, down and clockwise are as seen on a screen, where y grows downward.

pub module

import big { Integer }
import vectors { Vec2 }

must not panic
must terminate

// The code, with the claims about each call.
part cells, symmetry, middles, staggered, ranges, rings, corners, layout, positions, lines
part tracing, groups, outlines
part shapes, edges, centers, covers

// Public laws, which relate several calls or claims. proved.stet has more.
part laws/middles, laws/positions, laws/outlines

// Private lemmas and invariants.
part proofs/nearest, proofs/middles, proofs/lines, proofs/ranges
part proofs/tracing, proofs/groups, proofs/outlines, proofs/windings
part proofs/rounding/zones, proofs/rounding/measures
part proofs/rounding/hexagons, proofs/rounding/round_trips
