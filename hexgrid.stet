// Geometry for hexagonal grids.
//
// Left, right, up, down and clockwise are as seen on a screen, where y grows downward.

pub module

import big { Integer }
import vectors { Vec2 }

must not panic
must terminate

part cells, symmetry, middles, staggered, ranges, rings, corners, layout, borders, lines
part tracing, groups, outlines
part shapes, edges, centers, covers
part proofs/nearest, proofs/middles, proofs/lines, proofs/ranges
part proofs/tracing, proofs/groups, proofs/outlines, proofs/windings
part proofs/rounding/zones, proofs/rounding/measures
part proofs/rounding/hexagons, proofs/rounding/round_trips
