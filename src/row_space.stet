// The rows that are combinations of a matrix's own, as far as its SVD can tell. They're judged with
// each column at length 1, so units don't matter.
import ./balanced { Balanced }
import ./grid { Grid }
import ./kernels
import ./lengths { Lengths }
import ./precision { factor_rounding }
import ./rank { default_tolerance }
import ./scalar { Scalar }
import ./scaling { Exponent, Split, split }

internal type RowSpace<T: Scalar> {
  pub readonly lengths: Lengths,
  // The right singular vectors that the rank counts, with their entries in the given order.
  pub readonly directions: Grid<T>,
  pub readonly values: List<F64>,
  // How far the balanced matrix may be from the one that those make.
  factor_error: F64,
  // The largest value that the rank left out, as a share of the most that it could have.
  pub readonly tolerance_used: F64,
} where directions.rows == lengths.of_columns.size and directions.columns == values.size

// Column j was divided by 2^shifts[j] before it was factored.
internal fn RowSpace.new(balanced: Balanced<T>, rank: Size, shifts: [Exponent]) -> RowSpace<T> {
  require rank <= balanced.qr.triangle.rows, shifts.size == balanced.qr.shape().columns
  claim result.directions.rows == shifts.size and result.values.size == rank

  var directions = Grid<T>.zeros(shifts.size, rank)
  for k in 0..rank {
    directions.column(k).copy_from(balanced.qr.in_given_order(balanced.factors.right.column(k)))
  }

  values = balanced.factors.values
  (largest, left_out) = (values.first() else 0.0, values.get(rank) else 0.0)
  limit = default_tolerance(balanced.qr.shape()) * largest
  RowSpace {
    lengths: Lengths(balanced.qr, shifts),
    directions,
    values: copy values[..rank],
    factor_error: factor_rounding(shifts.size) * largest + 2.0 * left_out,
    tolerance_used: if left_out == 0.0 { 0.0 } else { left_out / limit },
  }
}

internal fn RowSpace.rank(self) -> Size { @values.size }

// A determined coefficient's row, which has just a 1 in its column, is y times the matrix for some
// y. The factors' error could still make it miss by factor_error * |y|, so that much is forgiven,
// but no more than `max_miss` of its length.
internal fn RowSpace.may_determine(self, coefficient: Int, max_miss: F64) -> Bool {
  row = List.filled_by(@directions.rows, j => split(T(Int(j == coefficient))))
  var miss = @lengths.balance(row)?.entries else return false
  limit = max_miss * kernels.length(miss)
  y = List.filled_by(@rank(), k => @take_out(k, edit miss) / @values[k])
  kernels.length(miss) <= min(@factor_error * kernels.length(y), limit)
}

// Whether the row misses by no more than `max_miss` of its length, for whatever reason.
internal fn RowSpace.is_near(self, row: [Split<T>], max_miss: F64) -> Bool {
  require row.size == @directions.rows

  var miss = @lengths.balance(row)?.entries else return false
  limit = max_miss * kernels.length(miss)
  for k in 0..@rank() { _ = @take_out(k, edit miss) }
  kernels.length(miss) <= limit
}

// Takes direction k out of a balanced row, and returns how much of it there was.
fn RowSpace.take_out(self, k: Int, edit row: [T]) -> T {
  require 0 <= k < @rank(), row.size == @directions.rows

  amount = kernels.inner_product(@directions.column(k), row)
  kernels.add_multiple(edit row, -amount, @directions.column(k))
  amount
}
