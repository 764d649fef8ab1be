// Staggered numbering, which gives a rectangular board plain column and row numbers.
part of hexgrid

// Which rows are pushed half a cell to the right, or which columns half a cell down. Rows are
// staggered if points face up, and columns if flat sides do.
pub type Stagger = odd_rows | even_rows | odd_columns | even_columns

// Columns count to the right, and rows downward. Column 0 of row 0 is cell (0, 0).
pub data Offset { column: Int, row: Int }

pub fn Cell.to_offset(self, stagger: Stagger) -> Offset {
  claim Cell.from_offset(result, stagger) == self

  match stagger {
    :odd_rows => Offset { column: @q + @r.floor_div(2), row: @r }
    :even_rows => Offset { column: @q + @r.ceil_div(2), row: @r }
    :odd_columns => Offset { column: @q, row: @r + @q.floor_div(2) }
    :even_columns => Offset { column: @q, row: @r + @q.ceil_div(2) }
  }
}

pub fn Cell.from_offset(offset: Offset, stagger: Stagger) -> Cell fails OffGrid {
  column = Coordinate.of(offset.column) else fail OffGrid {}
  row = Coordinate.of(offset.row) else fail OffGrid {}
  match stagger {
    :odd_rows => Cell.new(column - row.floor_div(2), row)
    :even_rows => Cell.new(column - row.ceil_div(2), row)
    :odd_columns => Cell.new(column, row - column.floor_div(2))
    :even_columns => Cell.new(column, row - column.ceil_div(2))
  }
}
