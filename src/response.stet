// A regression's results for one column of b.
import ./basis { Basis, Projection }
import ./coefficients { Coefficients }
import ./fit { ColumnReport }
import ./noise { Noise }
import ./rounding { Evidence, Sensitivity }
import ./scalar { Scalar }
import ./scaling { Scaled, WideExponent }

internal data Response<T: Scalar> {
  x: Coefficients<T>,
  report: ColumnReport,
  // It's none if there are no degrees of freedom.
  noise: Noise?,
  // A coefficient that isn't determined has none.
  rounding_errors: List<F64?>,
} where rounding_errors.size == x.size()

// One column of the weighted problem and its answer, once A and b are divided by these powers of
// two.
internal data Column<T: Scalar> {
  x: [T],
  b: [T],
  a_exponent: WideExponent,
  b_exponent: WideExponent,
}

// There's a sensitivity for each coefficient that's determined.
internal fn Response.new(
  column: Column<T>,
  report: ColumnReport,
  basis: Basis<T>,
  sensitivities: [Sensitivity?],
) -> Response<T> {
  require column.x.size == basis.qr.shape().columns, column.b.size == basis.qr.shape().rows
  require sensitivities.size == column.x.size
  claim result.x.size() == column.x.size
  claim (result.noise is none) == (column.b.size == basis.rank)

  Column { x, b, a_exponent, b_exponent } = column
  residual = basis.qr.original.residual(x, b)
  exponent = residual.exponent + b_exponent

  // What's inside the basis comes from x's rounding, so the least sum has only what's outside. For
  // dependent columns, that varies a little with the choice of x, and so it would with the units.
  Projection { inside, outside } = basis.project(residual.r)
  miss = if basis.rank == x.size {
    Scaled { number: outside, exponent }
  } else {
    balanced = basis.balanced_residual(b)
    Scaled { number: basis.project(balanced.r).outside, exponent: balanced.exponent + b_exponent }
  }

  evidence = Evidence(basis, residual, inside)
  rounding_errors = List.filled_by(x.size, j => {
    length = try basis.spread.lengths.of_columns[j]
    error = evidence.error(j, try sensitivities[j]) / length.number
    some(error.ldexp(exponent - length.exponent - a_exponent))
  })

  Response {
    x: Coefficients(x, a_exponent, b_exponent),
    report: ColumnReport { ..report, residual_norm: report.residual_norm.ldexp(b_exponent) },
    noise: Noise.measure(miss, b.size - basis.rank, a_exponent),
    rounding_errors,
  }
}
