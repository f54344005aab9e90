// The sizes of a matrix's columns, which say what units they're in and nothing about their rank.
import ./grid { Grid }
import ./kernels
import ./precision { negligible }
import ./scalar { Scalar }
import ./scaling { Scaled }

// Divides a column by a power of two that brings it near 1, and returns the length that it had. In
// units a power of two apart, only the exponent differs. The matrix has to be scaled to about 1. A
// column that's zero or negligible has no length, and is left as it is.
internal fn take_out_units<T: Scalar>(edit column: [T]) -> Scaled<F64>? {
  largest = kernels.largest_part(column)
  if largest < negligible { return none }

  exponent = largest.frexp().1
  scaling.shift(edit column, -exponent)
  Scaled { number: kernels.length(column), exponent }
}

// Part of a column that take_out_units has had, as a share of the length that it returned. A column
// with no length is judged at its given size, and so stays small.
internal fn share_of(part: F64, length: Scaled<F64>?) -> F64 {
  if length is some(whole) { part / whole.number } else { part }
}

// The longest column's length over the shortest's, leaving out any that's zero or negligible. The
// matrix has to be scaled to about 1.
internal fn length_ratio<T: Scalar>(a: Grid<T>) -> F64 {
  var ratio = 1.0, shortest = F64.infinity(), longest = 0.0
  for j in 0..a.columns {
    if kernels.largest_part(a.column(j)) < negligible { continue }
    length = kernels.length(a.column(j))
    shortest = min(shortest, length)
    longest = max(longest, length)
    ratio = longest / shortest
  }

  ratio
}
