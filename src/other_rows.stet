// For each row, the coordinates that the weighted b would have with a 0 in that row. The row's own
// term is never added, since taking a huge one away again would leave only its rounding.
import ./grid { Grid }
import ./kernels
import ./scalar { Scalar, sum_and_error }
import ./scaling { WideExponent }
import ./weights { Weights }

internal type OtherRows<T: Scalar> {
  // Each row of this is divided by 2^exponent(row).
  pub readonly coordinates: Grid<T>,
  // The largest entry of the weighted b sets the scale for every row but its own.
  largest_row: Int,
  exponent_with_largest: WideExponent,
  exponent_without_largest: WideExponent,
}

internal fn OtherRows.new(vectors: Grid<T>, b: [T], given_weights: [F64]) -> OtherRows<T> {
  require b.size > 0, b.size == vectors.rows, given_weights.size == b.size
  claim result.coordinates.shape() == vectors.shape()

  weights = Weights(given_weights)
  var given = Grid.from_function(b.size, 1, (i, _) => b[i])
  whole = weights.weigh_columns(given, :near_one)
  largest_row = kernels.find_largest(whole.grid.column(0))
  given.at(largest_row, 0) = T(0)
  rest = weights.weigh_columns(given, :near_one)

  var coordinates = Grid<T>.zeros(vectors.rows, vectors.columns)
  for k in 0..vectors.columns {
    products_without_each(edit coordinates.column(k), vectors.column(k), whole.grid.column(0))
    coordinates.at(largest_row, k) =
      product_without(largest_row, vectors.column(k), rest.grid.column(0))
  }

  OtherRows {
    coordinates,
    largest_row,
    exponent_with_largest: whole.exponents[0],
    exponent_without_largest: rest.exponents[0],
  }
}

internal fn OtherRows.exponent(self, row: Int) -> WideExponent {
  if row == @largest_row { @exponent_without_largest } else { @exponent_with_largest }
}

// Sets each sums[i] to the inner product of a and b without term i, by adding the terms before it
// to those after it.
fn products_without_each<T: Scalar>(edit sums: [T], a: [T], b: [T]) {
  require a.size == sums.size, b.size == sums.size
  claim every i in 0..sums.size {
    identical(sums[i], total_before(a, b, i).value() + total_from(a, b, i + 1).value())
  }

  var before = Total<T>.zero(), after = Total<T>.zero()
  for i in 0..sums.size {
    invariant identical(before, total_before(a, b, i))
    invariant every k in 0..i { identical(sums[k], total_before(a, b, k).value()) }

    sums[i] = before.value()
    before = before.plus(a[i].conj() * b[i])
  }

  for i in reverse 0..sums.size {
    invariant identical(after, total_from(a, b, i))
    invariant every k in 0..i { identical(sums[k], total_before(a, b, k).value()) }
    invariant every k in i..sums.size {
      identical(sums[k], total_before(a, b, k).value() + total_from(a, b, k + 1).value())
    }

    sums[i] += after.value()
    after = after.plus(a[i].conj() * b[i])
  }
}

// The same for just one row. It rounds the same way, so a row's value is no different when its own
// entry is the largest.
fn product_without<T: Scalar>(row: Int, a: [T], b: [T]) -> T {
  require a.size == b.size, 0 <= row < a.size

  var before = Total<T>.zero(), after = Total<T>.zero()
  for i in 0..row { before = before.plus(a[i].conj() * b[i]) }
  for i in reverse row + 1..a.size { after = after.plus(a[i].conj() * b[i]) }
  before.value() + after.value()
}

spec fn total_before<T: Scalar>(a: [T], b: [T], end: Int) -> Total<T> {
  require a.size == b.size, 0 <= end <= a.size

  if end == 0 {
    Total<T>.zero()
  } else {
    total_before(a, b, end - 1).plus(a[end - 1].conj() * b[end - 1])
  }
}

spec fn total_from<T: Scalar>(a: [T], b: [T], start: Int) -> Total<T> {
  require a.size == b.size, 0 <= start <= a.size
  decreases a.size - start

  if start == a.size {
    Total<T>.zero()
  } else {
    total_from(a, b, start + 1).plus(a[start].conj() * b[start])
  }
}

// A running sum that keeps what rounding takes, so that its error doesn't grow with the rows.
data Total<T: Scalar> { sum: T, lost: T }

fn Total.zero() -> Total<T> { Total { sum: T(0), lost: T(0) } }

fn Total.plus(self, term: T) -> Total<T> {
  (sum, error) = sum_and_error(@sum, term)
  Total { sum, lost: @lost + error }
}

fn Total.value(self) -> T { @sum + @lost }
