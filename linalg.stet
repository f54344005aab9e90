// Real and complex dense matrices, with decompositions, least squares and regression. Every
// solution comes with its backward error and a condition estimate.

pub module

// This covers all of src/, and the parts of std that it calls. A fact that a guard needs belongs in
// a `where`, a `require` or a short claim on a function. A user's build may not be able to use
// other claims, which test/as_dependency.sh checks.
must not panic

import ./src/cholesky
import ./src/complex
import ./src/eigen
import ./src/error
import ./src/fit
import ./src/least_squares as fitting
import ./src/lu
import ./src/matrix
import ./src/qr
import ./src/regression
import ./src/scalar
import ./src/solution
import ./src/svd

pub type Complex = complex.Complex
pub trait Scalar = scalar.Scalar
pub type Matrix<T: Scalar> = matrix.Matrix<T>
pub type Step = matrix.Step

pub type Lu<T: Scalar> = lu.Lu<T>
pub type Cholesky<T: Scalar> = cholesky.Cholesky<T>
pub type Qr<T: Scalar> = qr.Qr<T>
pub type Eigen<T: Scalar> = eigen.Eigen<T>
pub type Svd<T: Scalar> = svd.Svd<T>

pub type Solution<T: Scalar> = solution.Solution<T>
pub type Fit<T: Scalar> = fit.Fit<T>

pub type Regression<T: Scalar> = regression.Regression<T>
pub type Estimate<T: Scalar> = regression.Estimate<T>

pub type Error = error.Error
pub type Shape = error.Shape
pub type Position = error.Position

// Solves Ax = b for a square A. To reuse the work for a later b, keep `Lu(a)` and call its `solve`.
pub fn solve<T: Scalar>(a: Matrix<T>, b: Matrix<T>) -> Solution<T> fails Error {
  claim if succeeds { a.rows() == a.columns() and b.rows() == a.rows() }
  claim if succeeds { result.x.shape() == b.shape() }

  Lu<T>.new(a).solve(b)
}

// Finds an x that makes b - Ax shortest, for an A of any shape and rank. The rank ignores the
// columns' units, and you should check it if you expect just one answer. Of many answers, this
// gives the shortest, unless one column is over 1,024 times as long as another. Then each entry of
// x is weighed by its column's length. To reuse the work, or to choose the rank's tolerance, use
// Qr. To have small columns dropped, use Svd.
pub fn least_squares<T: Scalar>(a: Matrix<T>, b: Matrix<T>) -> Fit<T> fails Error {
  claim if succeeds {
    b.rows() == a.rows() and result.x.rows() == a.columns() and result.x.columns() == b.columns()
  }

  // If the columns are called independent, a kept Qr agrees.
  claim if succeeds and result.rank == a.columns() {
    if Qr<T>.new(a) returns qr { qr.rank() == a.columns() }
  }

  fitting.least_squares(a, b)
}

// The eigenvalues of a symmetric or Hermitian matrix, from lowest to highest. `Eigen(a)` has the
// vectors too.
pub fn eigenvalues<T: Scalar>(a: Matrix<T>, max_sweeps: Size? = none) -> List<F64> fails Error {
  eigen.eigenvalues(a, max_sweeps)
}

// The singular values, from highest to lowest. `Svd(a)` has the vectors too.
pub fn singular_values<T: Scalar>(a: Matrix<T>, max_sweeps: Size? = none) -> List<F64> fails Error {
  svd.singular_values(a, max_sweeps)
}
