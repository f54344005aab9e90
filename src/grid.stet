// The working storage of the algorithms. Unlike a Matrix, a Grid is changed in place, always lies
// column after column, and may hold anything.
import ./kernels
import ./scalar { Scalar }
import ./scaling

internal type Grid<T: Scalar> {
  pub readonly rows: Size,
  pub readonly columns: Size,
  pub readonly entries: List<T>,
} where entries.size == rows * columns

internal fn Grid.zeros(rows: Size, columns: Size) -> Grid<T> {
  Grid { rows, columns, entries: List.filled(rows * columns, T(0)) }
}

internal inline fn Grid.from_function(
  rows: Size,
  columns: Size,
  entry: fn(Int, Int) -> T,
) -> Grid<T> {
  var grid = Grid<T>.zeros(rows, columns)
  for column in 0..columns {
    for row in 0..rows { grid.entries[column * rows + row] = entry(row, column) }
  }

  grid
}

internal fn Grid.at(self, row: Int, column: Int) -> edit T { @column(column)[row] }

internal fn Grid.column(self, column: Int) -> edit [T] { @entries.chunk(column, @rows) }

// The largest sum of magnitudes in a column.
internal fn Grid.norm_one(self) -> F64 {
  var largest = 0.0
  for j in 0..@columns {
    largest = max(largest, kernels.sum_of_magnitudes(@column(j)))
  }

  largest
}

// Multiplies each entry by 2^exponent.
internal fn Grid.shifted(take self, exponent: Int) -> Grid<T> {
  claim result.rows == old @rows and result.columns == old @columns

  scaling.shift(edit @entries, exponent)
  self
}

internal fn Grid.is_finite(self) -> Bool { @entries.all(entry => entry.has_finite_parts()) }

// The diagonal and what's above it, without any rows that would be all zeros.
internal fn Grid.upper_triangle(self) -> Grid<T> {
  Grid.from_function(min(@rows, @columns), @columns, (i, j) => if i <= j {
    @at(i, j)
  } else {
    T(0)
  })
}

internal fn Grid.swap_columns(edit self, first: Int, second: Int) {
  for row in 0..@rows { @entries.swap(first * @rows + row, second * @rows + row) }
}

// Lends two different columns to `change`.
internal inline fn Grid.edit_columns(
  edit self,
  first: Int,
  second: Int,
  change: fn(edit [T], edit [T]),
) {
  require first != second

  rows = @rows
  split = max(first, second) * rows
  @entries.edit_split(split, (edit before, edit after) => {
    if first < second {
      change(edit before.chunk(first, rows), edit after[..rows])
    } else {
      change(edit after[..rows], edit before.chunk(second, rows))
    }
  })
}

// Subtracts `factor` times column `source` from column `target`, in the rows from `top` up to
// `bottom`.
internal fn Grid.subtract_multiple(
  edit self,
  target: Int,
  factor: T,
  source: Int,
  top: Int,
  bottom: Int,
) {
  @edit_columns(target, source, (edit changed, edit other) => {
    kernels.add_multiple(edit changed[top..bottom], -factor, other[top..bottom])
  })
}

// A grid of these columns, in this order.
internal fn Grid.pick_columns(self, order: [Int]) -> Grid<T> {
  Grid.from_function(@rows, order.size, (i, j) => @at(i, order[j]))
}
