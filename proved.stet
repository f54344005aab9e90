// This file is only here for the prover, and the package's users can't import it. A generic
// function is proved for the types that the package gives it, so this gives each one both kinds of
// entry.
part laws/views

import ./linalg { Cholesky, Complex, Eigen, Error, Lu, Matrix, Qr, Scalar, Svd }
import ./src/matrix { have_same_entries, storage_is_forgotten }

pub fn with_real_entries(a: Matrix<F64>, b: Matrix<F64>) fails Error {
  claim terminates

  call_everything(a, b)
}

pub fn with_complex_entries(a: Matrix<Complex>, b: Matrix<Complex>) fails Error {
  claim terminates

  call_everything(a, b)
}

fn call_everything<T: Scalar>(a: Matrix<T>, b: Matrix<T>) fails Error {
  _ = (
    Matrix.from_rows(a.to_rows()),
    Matrix.from_column(a.entries()),
    Matrix.from_diagonal(a.entries()),
  )
  _ = (Matrix<T>.zeros(2, 3), Matrix<T>.identity(2), a.get(0, 0), a.compact())
  _ = (a.adjoint(), a.row(0), a.column(0), a.strided(2, 3), a.diagonal())
  _ = (a.plus(b), a.minus(b), a.scaled(T(2)), a.times(b), a.norm_infinity(), a.norm_frobenius())

  var changed = copy a
  changed.set(0, 0, T(1))

  lu = Lu(a)
  _ = (lu.permutation(), lu.lower(), lu.upper(), lu.growth(), linalg.solve(a, b))

  cholesky = Cholesky(a)
  _ = (cholesky.lower(), cholesky.solve(b))

  qr = Qr(a)
  _ = (qr.permutation(), qr.q(), qr.r(), qr.condition(), linalg.least_squares(a, b))

  svd = Svd(a)
  _ = (svd.u(), svd.values(), svd.v(), svd.condition(), linalg.singular_values(a))
  _ = (Eigen(a), linalg.eigenvalues(a))
}
