// How noise in the weighted b spreads to a fit's coefficients. It comes from the factors of A,
// since inverting adjoint(A) * A would lose twice as many digits.
import ./grid { Grid }
import ./kernels
import ./lengths { Lengths }
import ./precision { factor_rounding }
import ./qr { Qr }
import ./row_space { RowSpace }
import ./scalar { Scalar }
import ./scaling { Exponent, Scaled, ScaledRow, Split }
import ./triangular

// `inverse` turns coordinates in the Basis into coefficients of the balanced matrix B. So
// inverse * adjoint(inverse) is a generalised inverse of adjoint(B) * B.
internal type Spread<T: Scalar> { pub readonly lengths: Lengths, pub readonly inverse: Grid<T> }
  where inverse.rows == lengths.of_columns.size

internal fn Spread.of_independent(qr: Qr<T>) -> Spread<T> {
  require qr.triangle.rows == qr.triangle.columns
  claim result.inverse.rows == qr.triangle.rows and result.inverse.columns == qr.triangle.rows

  (triangle, size) = (qr.balanced_triangle(), qr.triangle.rows)
  var inverse = Grid<T>.zeros(size, size)
  for k in 0..size {
    var column = List.filled_by(size, i => T(Int(i == k)))
    triangular.solve_upper(triangle, edit column[..k + 1])
    inverse.column(k).copy_from(qr.in_given_order(column))
  }

  Spread { lengths: Lengths(qr, List<Exponent>.filled(size, 0)), inverse }
}

internal fn Spread.of_dependent(space: RowSpace<T>) -> Spread<T> {
  claim result.inverse.shape() == space.directions.shape()

  inverse = Grid.from_function(space.directions.rows, space.rank(), (j, k) => {
    space.directions.at(j, k) / space.values[k]
  })

  Spread { lengths: space.lengths, inverse }
}

// How far rounding may have moved a leverage. It grows as the columns get nearer to dependent.
internal fn Spread.leverage_doubt(self) -> F64 {
  min(factor_rounding(@inverse.rows) * kernels.length(@inverse.entries), 0.5)
}

// These are for a noise level of 1. They only mean something for what's determined, and are none
// for a column with no length, which never is.
internal fn Spread.standard_error(self, index: Int) -> Scaled<F64>? {
  require 0 <= index < @inverse.rows

  length = try @lengths.of_columns[index]
  Scaled { number: kernels.length(@inverse.row(index)) / length.number, exponent: -length.exponent }
}

internal fn Spread.covariance(self, first: Int, second: Int) -> Scaled<T>? {
  require 0 <= first < @inverse.rows, 0 <= second < @inverse.rows

  (one, other) = (try @lengths.of_columns[first], try @lengths.of_columns[second])
  overlap = kernels.inner_product(@inverse.row(second), @inverse.row(first))
  Scaled { number: overlap / (one.number * other.number), exponent: -one.exponent - other.exponent }
}

// The standard error of row * x.
internal fn Spread.of_row(self, row: [Split<T>]) -> Scaled<F64>? {
  require row.size == @inverse.rows

  @coordinates(row)?.length()
}

// The row as the Basis would have it.
internal fn Spread.coordinates(self, row: [Split<T>]) -> ScaledRow<T>? {
  require row.size == @inverse.rows
  claim if result is some(found) { found.entries.size == @inverse.columns }

  balanced = try @lengths.balance(row)
  entries = List.filled_by(
    @inverse.columns,
    k => kernels.inner_product(balanced.entries, @inverse.column(k)),
  )
  ScaledRow { entries, exponent: balanced.exponent }
}
