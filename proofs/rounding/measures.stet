// `cell_with_measures` finds a cell that owns the point, give or take the nudge and its rounding.
part of hexgrid

spec fn is_split(measure: F64, band: Int, rest: F64) -> Bool {
  is_small(band) and 0.0 <= rest <= 1.0 and (measure - F64(band) - rest).abs() <= 1e-9
}

// The most that the nudge can change a measure. Adding it rounds a number of up to 3.2 times the
// zone's size, and the rest of the count is room for the roundings of small numbers.
spec fn Zone.slack(self) -> F64 { @largest_nudge() + @roundings(3.6) }

// A cell's sides are 1 from its center in each measure, and the third measure has the slack of both
// of the others. In the far zone this is about 1.28.
spec fn Zone.reach(self) -> F64 { 1.000000001 + 2.0 * @slack() }

// A gap is how far a measure is from that of a center, which is a whole number.
spec fn has_small_gaps(
  zone: Zone,
  toward_0: F64,
  toward_2: F64,
  whole_0: Int,
  whole_2: Int,
) -> Bool {
  if not is_small(whole_0) or not is_small(whole_2) { return false }
  (gap_0, gap_2) = (toward_0 - F64(whole_0), toward_2 - F64(whole_2))
  gap_0.abs() <= zone.reach()
    and (gap_0 + gap_2).abs() <= zone.reach()
    and gap_2.abs() <= zone.reach()
}

spec fn nearly_owns(zone: Zone, cell: Cell, toward_0: F64, toward_2: F64) -> Bool {
  has_small_gaps(zone, toward_0, toward_2, 2 * cell.q + cell.r, cell.r - cell.q)
}

proof fn measures_find_a_near_owner(zone: Zone, toward_0: F64, toward_2: F64, nudge: F64) {
  require toward_0.abs() <= zone.largest_measure(), toward_2.abs() <= zone.largest_measure()
  require 0.0 <= nudge <= zone.largest_nudge()

  claim nearly_owns(zone, cell_with_measures(toward_0, toward_2, nudge), toward_0, toward_2)

  (band_0, rest_0) = split(toward_0 + nudge)
  (band_2, rest_2) = split(toward_2 + nudge)
  cell = cell_with_triangle(band_0, band_2, rest_0 + rest_2 >= 1.0)
  prove cell_with_measures(toward_0, toward_2, nudge) == cell
  (whole_0, whole_2) = (2 * cell.q + cell.r, cell.r - cell.q)

  // Each of the center's measures is at one end of its band.
  prove 0 <= whole_0 - band_0 <= 1 and 0 <= whole_2 - band_2 <= 1

  // That includes the one in direction 1, whose band has the carry.
  prove 0 <= whole_0 + whole_2 - band_0 - band_2 - Int(rest_0 + rest_2 >= 1.0) <= 1
  rest_gives_the_gap(zone, toward_0, nudge, band_0, rest_0, whole_0)
  rest_gives_the_gap(zone, toward_2, nudge, band_2, rest_2, whole_2)
  gaps_add_up(
    zone,
    Gap { size: toward_0 - F64(whole_0), rest: rest_0, is_before: whole_0 != band_0 },
    Gap { size: toward_2 - F64(whole_2), rest: rest_2, is_before: whole_2 != band_2 },
  )
}

// A gap is about what `split` left over, or 1 less if the point comes before the center.
spec data Gap { size: F64, rest: F64, is_before: Bool }

spec fn is_gap(zone: Zone, gap: Gap) -> Bool {
  gap.size.abs() <= 2.0
    and 0.0 <= gap.rest <= 1.0
    and if gap.is_before {
      (gap.size - gap.rest + 1.0).abs() <= zone.slack()
    } else {
      (gap.size - gap.rest).abs() <= zone.slack()
    }
}

proof fn rest_gives_the_gap(
  zone: Zone,
  measure: F64,
  nudge: F64,
  band: Int,
  rest: F64,
  whole: Int,
) {
  require measure.abs() <= zone.largest_measure(), 0.0 <= nudge <= zone.largest_nudge()
  require is_split(measure + nudge, band, rest), 0 <= whole - band <= 1

  claim is_small(whole)
  claim is_gap(zone, Gap { size: measure - F64(whole), rest, is_before: whole != band })

  prove is_small(whole)
  prove (measure + nudge - F64(band)).abs() <= 2.0
  prove (measure - F64(band)).abs() <= 2.0
  prove (measure - F64(whole)).abs() <= 2.0

  // This leaves room for the step from the band to the next whole number.
  prove (measure - F64(band) - rest).abs() <= zone.slack() - 2e-9

  if whole != band { the_next_whole_is_one_on(measure, band, whole) }
}

proof fn the_next_whole_is_one_on(measure: F64, low: Int, high: Int) {
  require is_small(low), high == low + 1, measure.abs() <= Zone.far.largest_measure()
  require (measure - F64(low)).abs() <= 2.0, (measure - F64(high)).abs() <= 2.0

  claim (measure - F64(low) - (measure - F64(high)) - 1.0).abs() <= 1e-9

  wholes_are_exact(low)
  gaps_differ_by_one(measure, F64(low), F64(high))
}

proof fn wholes_are_exact(whole: Int) {
  require is_small(whole)

  claim (F64(whole + 1) - F64(whole)).abs() <= 2.0
  claim (F64(whole + 1) - F64(whole) - 1.0).abs() <= 1e-10
}

proof fn gaps_differ_by_one(measure: F64, low: F64, high: F64) {
  require measure.abs() <= Zone.far.largest_measure(), low.abs() <= 5e14, high.abs() <= 5e14
  require (measure - low).abs() <= 2.0, (measure - high).abs() <= 2.0
  require (high - low).abs() <= 2.0, (high - low - 1.0).abs() <= 1e-10

  claim (measure - low - (measure - high) - 1.0).abs() <= 1e-9
}

proof fn gaps_add_up(zone: Zone, a: Gap, b: Gap) {
  require is_gap(zone, a), is_gap(zone, b)
  require 0 <= Int(a.is_before) + Int(b.is_before) - Int(a.rest + b.rest >= 1.0) <= 1

  spec reach = zone.reach()

  claim a.size.abs() <= reach, b.size.abs() <= reach, (a.size + b.size).abs() <= reach

  // Two negative gaps have a carry, so they add up to at least -1.
  prove if a.is_before and b.is_before {
    a.rest + b.rest >= 1.0 and (a.size + b.size).abs() <= reach
  }

  // Two positive gaps have no carry, so they add up to less than 1.
  prove if not a.is_before and not b.is_before {
    a.rest + b.rest < 1.0 and (a.size + b.size).abs() <= reach
  }
}
