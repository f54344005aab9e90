// Where the entries of a matrix lie in a flat list. A view is another layout over the same list.
import ./grid { max_entries }

internal data Layout {
  rows: Size,
  columns: Size,
  offset: Size,
  row_stride: Size,
  column_stride: Size,
  // The size of the list.
  capacity: Size,
}
  where rows * columns <= capacity <= max_entries
    and (rows == 0
      or columns == 0
      or offset + (rows - 1) * row_stride + (columns - 1) * column_stride < capacity)

internal fn Layout.by_rows(rows: Size, columns: Size) -> Layout {
  require rows * columns <= max_entries

  Layout {
    rows,
    columns,
    offset: 0,
    row_stride: columns,
    column_stride: 1,
    capacity: rows * columns,
  }
}

internal fn Layout.by_columns(rows: Size, columns: Size) -> Layout {
  require rows * columns <= max_entries

  Layout { rows, columns, offset: 0, row_stride: 1, column_stride: rows, capacity: rows * columns }
}

internal fn Layout.has(self, row: Int, column: Int) -> Bool {
  0 <= row < @rows and 0 <= column < @columns
}

internal fn Layout.index(self, row: Int, column: Int) -> Int {
  require @has(row, column)
  claim 0 <= result < @capacity

  @offset + row * @row_stride + column * @column_stride
}

internal fn Layout.transposed(self) -> Layout {
  Layout {
    ..self,
    rows: @columns,
    columns: @rows,
    row_stride: @column_stride,
    column_stride: @row_stride,
  }
}

internal fn Layout.has_block(self, row: Int, column: Int, rows: Int, columns: Int) -> Bool {
  0 <= row <= @rows
    and 0 <= rows <= @rows - row
    and 0 <= column <= @columns
    and 0 <= columns <= @columns - column
}

internal fn Layout.block(self, row: Int, column: Int, rows: Int, columns: Int) -> Layout {
  require @has_block(row, column, rows, columns)

  // An empty block may start just past the last entry, where there's no index to give it.
  offset = if rows == 0 or columns == 0 { 0 } else { @index(row, column) }
  Layout { ..self, rows, columns, offset }
}

// Keeps rows 0, step, 2 * step and so on.
internal fn Layout.every_nth_row(self, step: Int) -> Layout {
  require step >= 1

  // If there's no second entry to step to, the stride is never used, and multiplying might
  // overflow.
  row_stride = if step < @rows and @columns > 0 { @row_stride * step } else { @row_stride }
  Layout { ..self, rows: @rows.ceil_div(step), row_stride }
}

// The diagonal, as one column.
internal fn Layout.diagonal(self) -> Layout {
  rows = min(@rows, @columns)
  row_stride = if rows > 1 { @row_stride + @column_stride } else { @row_stride }
  Layout { ..self, rows, columns: 1, row_stride }
}
