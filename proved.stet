// This file is only here for the prover, and the package's users can't import it. A generic
// function is proved for the types that the package gives it, so this gives each one both kinds of
// entry.
part laws/regression, laws/views

import ./linalg { Cholesky, Complex, Eigen, Error, Lu, Matrix, Qr, Regression, Scalar, Svd }
import ./src/matrix { have_same_entries, storage_is_forgotten }
import ./src/regression { agree_but_for_residuals, agree_where_weighted, unused_rows_are_forgotten }

// The choices that a caller can make, beside the matrices.
pub data Options {
  tolerance: F64? = none,
  sweeps: Size? = none,
  weights: List<F64> = [],
  index: Int = 0,
  column: Int = 0,
}

pub fn with_real_entries(a: Matrix<F64>, b: Matrix<F64>, factor: F64, options: Options) {
  claim terminates

  call_everything(a, b, factor, options)
}

pub fn with_complex_entries(
  a: Matrix<Complex>,
  b: Matrix<Complex>,
  factor: Complex,
  options: Options,
) {
  claim terminates

  call_everything(a, b, factor, options)
}

// A claim only covers the calls that are reached. If one failure ended this function, the later
// calls would only be proved for matrices that don't fail, such as square ones. So each is tried on
// its own.
fn call_everything<T: Scalar>(a: Matrix<T>, b: Matrix<T>, factor: T, options: Options) {
  _ = (Matrix<T>.zeros(2, 3), Matrix<T>.identity(2), a.get(0, 0), a.compact())
  _ = (a.adjoint(), a.strided(2, 3), a.diagonal(), a.norm_infinity(), a.norm_frobenius())
  attempt(() => Matrix.from_rows(a.to_rows()))
  attempt(() => Matrix.from_column(a.entries()))
  attempt(() => Matrix.from_diagonal(a.entries()))
  attempt(() => a.row(0))
  attempt(() => a.column(0))
  attempt(() => a.plus(b))
  attempt(() => a.minus(b))
  attempt(() => a.scaled(factor))
  attempt(() => a.times(b))

  var changed = copy a
  changed.set(0, 0, factor) catch _ {}

  attempt(() => Lu(a).permutation())
  attempt(() => Lu(a).lower())
  attempt(() => Lu(a).upper())
  attempt(() => Lu(a).growth())
  attempt(() => Lu(a).solve(b))

  attempt(() => Cholesky(a).lower())
  attempt(() => Cholesky(a).solve(b))

  Options { tolerance, sweeps, weights, index, column } = options
  attempt(() => Qr(a, tolerance).permutation())
  attempt(() => Qr(a, tolerance).q())
  attempt(() => Qr(a, tolerance).r())
  attempt(() => Qr(a, tolerance).condition())
  attempt(() => Qr(a, tolerance).solve(b))

  attempt(() => Svd(a, tolerance, sweeps).u())
  attempt(() => Svd(a, tolerance, sweeps).values())
  attempt(() => Svd(a, tolerance, sweeps).v())
  attempt(() => Svd(a, tolerance, sweeps).condition())
  attempt(() => Svd(a, tolerance, sweeps).solve(b))

  attempt(() => Eigen(a, sweeps))
  attempt(() => linalg.eigenvalues(a, sweeps))
  attempt(() => linalg.singular_values(a, sweeps))
  attempt(() => linalg.solve(a, b))
  attempt(() => linalg.least_squares(a, b))

  attempt(() => Regression(a, b))
  regression = Regression(a, b, weights) catch _ { return }
  _ = (regression.rank(), regression.condition())
  _ = (regression.degrees_of_freedom(), regression.leverages())
  attempt(() => regression.fit())
  attempt(() => regression.column_fit(column))
  attempt(() => regression.residuals(column))
  attempt(() => regression.noise_level(column))
  attempt(() => regression.is_determined(index))
  attempt(() => regression.coefficient(index, column))
  attempt(() => regression.rounding_error(index, column))
  attempt(() => regression.covariance(index, 0, column))
  attempt(() => regression.predict(a, column))
  attempt(() => regression.left_out_predictions(column))
}

inline fn attempt<R: Owned>(call: fn() -> R fails Error) {
  _ = call() catch _ { return }
}
