// The sizes of a matrix's columns, which say what units they're in and nothing about their rank.
import ./grid { Grid }
import ./kernels
import ./precision { negligible }
import ./scalar { Scalar }
import ./scaling { Exponent }

// A column is `length` times 2^exponent long. In units a power of two apart, only the exponent
// differs.
internal data Unit { length: F64, exponent: Exponent }

// Divides a column by a power of two that brings it near 1, and returns its unit. The matrix has to
// be scaled to about 1. A column of zeros, or a negligible one, gets a unit of 1 and so stays
// small.
internal fn Unit.take_out<T: Scalar>(edit column: [T]) -> Unit {
  largest = kernels.largest_part(column)
  if largest < negligible { return Unit { length: 1.0, exponent: 0 } }

  exponent = largest.frexp().1
  scaling.shift(edit column, -exponent)
  Unit { length: kernels.length(column), exponent }
}

// The longest column's length over the shortest's, leaving out any that's zero or negligible. The
// matrix has to be scaled to about 1.
internal fn length_ratio<T: Scalar>(a: Grid<T>) -> F64 {
  var ratio = 1.0, shortest = F64.infinity(), longest = 0.0
  for j in 0..a.columns {
    if kernels.largest_part(a.column(j)) < negligible { continue }
    length = kernels.length(a.column(j))
    shortest = min(shortest, length)
    longest = max(longest, length)
    ratio = longest / shortest
  }

  ratio
}
