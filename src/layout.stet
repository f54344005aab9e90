// Where the entries of a matrix lie in a flat list. A view is another layout over the same list.

internal data Layout {
  rows: Size,
  columns: Size,
  offset: Size,
  row_stride: Size,
  column_stride: Size,
}

internal fn Layout.by_rows(rows: Size, columns: Size) -> Layout {
  Layout { rows, columns, offset: 0, row_stride: columns, column_stride: 1 }
}

internal fn Layout.by_columns(rows: Size, columns: Size) -> Layout {
  Layout { rows, columns, offset: 0, row_stride: 1, column_stride: rows }
}

internal fn Layout.has(self, row: Int, column: Int) -> Bool {
  0 <= row < @rows and 0 <= column < @columns
}

internal fn Layout.index(self, row: Int, column: Int) -> Int {
  @offset + row * @row_stride + column * @column_stride
}

// Whether every entry lies inside a list of this size.
internal spec fn Layout.fits(self, size: Int) -> Bool {
  @rows == 0
    or @columns == 0
    or @offset + (@rows - 1) * @row_stride + (@columns - 1) * @column_stride < size
}
