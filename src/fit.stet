// The answer to a least-squares problem, and the report on how far to trust it.
import ./condition { condition_number, estimate_inverse_norm }
import ./grid { Grid }
import ./kernels
import ./matrix { Matrix }
import ./original { Original, Residual }
import ./precision { unit_roundoff }
import ./scalar { Scalar }
import ./triangular

// The x that makes b - Ax shortest. If b has several columns, so does x, and each error is that of
// the worst column.
pub data Fit<T: Scalar> {
  x: Matrix<T>,
  // The length of b - Ax, for each column of b.
  residual_norms: List<F64>,
  // How many independent columns A was taken to have. If that's not all of them, many x fit
  // equally well, and least_squares and Svd.solve each say which they choose.
  rank: Size,
  // An estimate of the smallest relative change to A and b, in the Frobenius norm, that would make
  // x an exact least-squares solution. It's worked out from the residual of the original A and b,
  // and is uncertain by a few times 1e-16.
  backward_error: F64,
  // An estimate of A's condition number, which counts any directions that the rank left out. It can
  // run low.
  condition: F64,
  // An estimate of |x - exact x| / |exact x|, which can run low as well. If the residual is large,
  // it grows with the square of the condition. It's infinity if no digit of x can be trusted.
  forward_error: F64,
}

// The norms of Original.grid and its inverse, as a factorisation found them.
internal data Conditioning { norm: F64, inverse_norm: F64 }

// The values have to fall.
internal fn Conditioning.from_singular_values(values: [F64]) -> Conditioning {
  if values.is_empty() { return Conditioning { norm: 0.0, inverse_norm: 0.0 } }
  Conditioning { norm: values[0], inverse_norm: 1.0 / values[values.size - 1] }
}

// Estimates the 1-norms for an upper triangle.
internal fn Conditioning.from_triangle<T: Scalar>(triangle: Grid<T>) -> Conditioning {
  require triangle.rows == triangle.columns

  inverse_norm = estimate_inverse_norm<T>(
    triangle.rows,
    (edit x) => triangular.solve_upper(triangle, edit x),
    (edit x) => triangular.solve_upper_adjoint(triangle, edit x),
  )
  Conditioning { norm: triangle.norm_one(), inverse_norm }
}

internal fn Conditioning.condition(self) -> F64 { condition_number(@norm, @inverse_norm) }

internal data ColumnReport { residual_norm: F64, backward_error: F64, forward_error: F64 }

// What's known about a fit before its worst column is picked.
internal data Report { columns: List<ColumnReport>, conditioning: Conditioning }

// Judges one column of x. The backward error is Karlson and Walden's estimate, which is within a
// factor of sqrt(2) of the true one. It needs the part of the residual that A could have explained,
// so `explained(r, damping)` has to return this length, or an upper bound on it:
//
//     |(adjoint(A) A + damping^2 I)^(-1/2) adjoint(A) r|
internal inline fn ColumnReport.new<T: Scalar>(
  original: Original<T>,
  x: [T],
  b: [T],
  conditioning: Conditioning,
  explained: fn([T], F64) -> F64,
) -> ColumnReport {
  require x.size == original.grid.columns, b.size == original.grid.rows

  norm = original.norm_frobenius
  residual = original.residual(x, b)
  miss = kernels.length(residual.r)

  // An exact fit needs no change, and nor does a zero matrix, which every x fits equally well.
  size = (norm * kernels.length(residual.x)).hypot(kernels.length(residual.b))
  backward_error = if miss == 0.0 or norm == 0.0 {
    0.0
  } else {
    explained(residual.r, norm * miss / size) / size
  }

  ColumnReport {
    residual_norm: miss.ldexp(residual.exponent),
    backward_error,
    forward_error: propagate(backward_error, residual, norm, conditioning.inverse_norm),
  }
}

// Whether a column is no worse than the fit says.
internal spec fn Fit.covers(self, report: ColumnReport) -> Bool {
  not report.backward_error > @backward_error and not report.forward_error > @forward_error
}

// Takes a report on each column of the x that the caller will get.
internal fn Fit.judge(
  take x: Matrix<T>,
  reports: [ColumnReport],
  rank: Size,
  conditioning: Conditioning,
) -> Fit<T> {
  claim identical(result.x, old x)
  claim result.rank == rank and identical(result.condition, conditioning.condition())
  claim every report in reports { result.covers(report) }

  var backward_error = 0.0, forward_error = 0.0
  for report in reports {
    backward_error = max(backward_error, report.backward_error)
    forward_error = max(forward_error, report.forward_error)
  }

  Fit {
    x,
    residual_norms: reports.map(report => report.residual_norm),
    rank,
    backward_error,
    condition: conditioning.condition(),
    forward_error,
  }
}

// The forward error that a backward error can cause, to first order (Higham, Accuracy and Stability
// of Numerical Algorithms, section 20.1).
fn propagate<T: Scalar>(
  backward_error: F64,
  residual: Residual<T>,
  norm: F64,
  inverse_norm: F64,
) -> F64 {
  b_length = kernels.length(residual.b)
  x_length = kernels.length(residual.x)
  if residual.x.is_empty() or (b_length == 0.0 and x_length == 0.0) { return 0.0 }

  sensitivity =
    2.0 * norm + (b_length + norm * inverse_norm * kernels.length(residual.r)) / x_length
  change = max(backward_error, unit_roundoff) * inverse_norm * sensitivity
  if change < 1.0 { change / (1.0 - change) } else { F64.infinity() }
}
