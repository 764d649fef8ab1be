# hexgrid
Geometry for hexagonal grids, as a Stet package. SPEC.md says what it's for.
