// The working storage of the algorithms. Unlike a Matrix, a Grid is changed in place, always lies
// column after column, and may hold anything.
import ./error { Error, Shape }
import ./kernels
import ./scalar { Scalar }
import ./scaling { Split, split }

// The most items that a list can hold.
internal const max_entries = 1 << 48

// A result can have far more entries than the matrices that it's made from, as a column times a row
// does.
internal fn check_size(rows: Size, columns: Size) fails Error {
  claim succeeds == (rows * columns <= max_entries)
  claim succeeds or fails :too_large(_)

  if i128(rows) * i128(columns) > max_entries { fail :too_large(Shape { rows, columns }) }
}

internal type Grid<T: Scalar> {
  pub readonly rows: Size,
  pub readonly columns: Size,
  pub readonly entries: List<T>,
} where entries.size == rows * columns

internal fn Grid.zeros(rows: Size, columns: Size) -> Grid<T> {
  require rows * columns <= max_entries
  claim result.rows == rows and result.columns == columns

  Grid { rows, columns, entries: List.filled(rows * columns, T(0)) }
}

internal inline fn Grid.from_function(
  rows: Size,
  columns: Size,
  entry: fn(Int, Int) -> T,
) -> Grid<T> {
  require rows * columns <= max_entries
  claim result.rows == rows and result.columns == columns
  claim every k in 0..rows * columns { identical(result.entries[k], entry(k % rows, k / rows)) }

  var grid = Grid<T>.zeros(rows, columns)

  // An empty grid can have more columns than there's time to visit.
  if rows == 0 { return grid }

  for column in 0..columns {
    for row in 0..rows {
      invariant every k in 0..column * rows + row {
        identical(grid.entries[k], entry(k % rows, k / rows))
      }

      index = column * rows + row
      grid.entries[index] = entry(row, column)
    }
  }

  grid
}

internal fn Grid.at(self, row: Int, column: Int) -> edit T {
  require 0 <= row < @rows, 0 <= column < @columns

  @column(column)[row]
}

internal fn Grid.column(self, column: Int) -> edit [T] {
  require 0 <= column < @columns

  @entries.chunk(column, @rows)
}

internal fn Grid.shape(self) -> Shape { Shape { rows: @rows, columns: @columns } }

// The largest sum of magnitudes in a column.
internal fn Grid.norm_one(self) -> F64 {
  if @rows == 0 { return 0.0 }

  var largest = 0.0
  for j in 0..@columns {
    largest = max(largest, kernels.sum_of_magnitudes(@column(j)))
  }

  largest
}

// Multiplies each entry by 2^exponent.
internal fn Grid.shifted(take self, exponent: Int) -> Grid<T> {
  claim result.rows == old @rows and result.columns == old @columns

  scaling.shift(edit @entries, exponent)
  self
}

internal fn Grid.is_finite(self) -> Bool { @entries.all(entry => entry.has_finite_parts()) }

// The diagonal and what's above it, without any rows that would be all zeros.
internal fn Grid.upper_triangle(self) -> Grid<T> {
  claim result.rows == min(@rows, @columns) and result.columns == @columns

  Grid.from_function(min(@rows, @columns), @columns, (i, j) => if i <= j {
    @at(i, j)
  } else {
    T(0)
  })
}

internal fn Grid.adjoint(self) -> Grid<T> {
  claim result.rows == @columns and result.columns == @rows

  Grid.from_function(@columns, @rows, (i, j) => @at(j, i).conj())
}

internal fn Grid.swap_columns(edit self, first: Int, second: Int) {
  require 0 <= first < @columns, 0 <= second < @columns

  for row in 0..@rows { @entries.swap(first * @rows + row, second * @rows + row) }
}

// Lends two different columns to `change`.
internal inline fn Grid.edit_columns(
  edit self,
  first: Int,
  second: Int,
  change: fn(edit [T], edit [T]),
) {
  require first != second, 0 <= first < @columns, 0 <= second < @columns

  rows = @rows
  boundary = max(first, second) * rows
  @entries.edit_split(boundary, (edit before, edit after) => {
    if first < second {
      change(edit before.chunk(first, rows), edit after[..rows])
    } else {
      change(edit after[..rows], edit before.chunk(second, rows))
    }
  })
}

// Subtracts `factor` times column `source` from column `target`, in the rows from `top` up to
// `bottom`.
internal fn Grid.subtract_multiple(
  edit self,
  target: Int,
  factor: T,
  source: Int,
  top: Int,
  bottom: Int,
) {
  require target != source, 0 <= target < @columns, 0 <= source < @columns
  require 0 <= top <= bottom <= @rows

  @edit_columns(target, source, (edit changed, edit other) => {
    kernels.add_multiple(edit changed[top..bottom], -factor, other[top..bottom])
  })
}

// A grid of just these columns, in this order.
internal fn Grid.pick_columns(self, order: [Int]) -> Grid<T> {
  require order.size <= @columns, order.all(j => 0 <= j < @columns)
  claim result.rows == @rows and result.columns == order.size

  Grid.from_function(@rows, order.size, (i, j) => @at(i, order[j]))
}

// A grid of just these rows, in this order.
// allow(slow-guard): it goes through `picked` once for each column anyway
internal fn Grid.pick_rows(self, picked: [Int]) -> Grid<T> {
  require picked.size <= @rows, picked.all(i => 0 <= i < @rows)
  claim result.rows == picked.size and result.columns == @columns
  claim every k in 0..picked.size * @columns {
    identical(result.entries[k], @at(picked[k % picked.size], k / picked.size))
  }

  Grid.from_function(picked.size, @columns, (i, j) => @at(picked[i], j))
}

// A copy of one row.
internal fn Grid.row(self, row: Int) -> List<T> {
  require 0 <= row < @rows
  claim result.size == @columns

  List.filled_by(@columns, column => @at(row, column))
}

// The same, with each entry's exponent kept apart.
internal fn Grid.split_row(self, row: Int) -> List<Split<T>> {
  require 0 <= row < @rows
  claim result.size == @columns

  List.filled_by(@columns, column => split(@at(row, column)))
}

// The product with one column.
internal fn Grid.times(self, x: [T]) -> List<T> {
  require x.size == @columns, @rows <= max_entries
  claim result.size == @rows

  var sums = List.filled(@rows, T(0))
  for k, amount in x { kernels.add_multiple(edit sums, amount, @column(k)) }
  sums
}
