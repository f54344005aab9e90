// Matrices for the tests, and plain arithmetic that shares no code with the package's own.
import random
import /src/complex { Complex }
import /src/matrix { Matrix }
import /src/scalar { Scalar }

// The kinds of matrix that tend to break different algorithms.
pub type Kind =
  | dense
  // Mostly zeros, with ties and exact cancellation among the rest.
  | sparse_integers
  | rank_two
  // The entries fall by a factor of 1,000 from one row to the next, and of 10 across a row.
  | graded
  // Each entry has a size of its own, from 1e-300 to 1.
  | scattered
  | all_ones

pub type Side = Int where 0 <= it <= 12

// The power of two that a sample is multiplied by.
pub table Scale | exponent: Int {
  ordinary      | 0
  huge          | 900
  tiny          | -900
}

pub data Sample { kind: Kind, rows: Side, columns: Side, scale: Scale, seed: u32 }

pub const imaginary_unit = Complex { re: 0, im: 1 }

pub fn Sample.real(self) -> Matrix<F64> { @matrix(@rows, @columns, 0.0) }

pub fn Sample.complex(self) -> Matrix<Complex> { @matrix(@rows, @columns, imaginary_unit) }

// `unit` is i for a complex matrix, and 0 for a real one.
pub fn Sample.matrix<T: Scalar>(self, rows: Size, columns: Size, unit: T) -> Matrix<T> {
  var rng = random.new(@seed)
  left = dense(rows, 2, unit, @seed)
  right = dense(2, columns, unit, Int(@seed) + 1)
  Matrix.from_function(rows, columns, (i, j) => {
    normal = T(rng.normal()) + unit * rng.normal()
    entry = match @kind {
      :dense => normal
      :sparse_integers => if rng.chance(0.6) {
        T(0)
      } else {
        T(rng.below(5) - 2) + unit * F64(rng.below(2))
      }
      :rank_two => left.at(i, 0) * right.at(0, j) + left.at(i, 1) * right.at(1, j)
      :graded => normal * 10.0.powi(-3 * i - j)
      :scattered => normal * 10.0.powi(-rng.below(300))
      :all_ones => T(1) + unit
    }

    entry.times_power_of_two(@scale.exponent)
  })
}

pub fn dense<T: Scalar>(rows: Size, columns: Size, unit: T, seed: Int) -> Matrix<T> {
  var rng = random.new(seed)
  Matrix.from_function(rows, columns, (_, _) => T(rng.normal()) + unit * rng.normal())
}

pub fn plain_product<T: Scalar>(a: Matrix<T>, b: Matrix<T>) -> Matrix<T> {
  require a.columns() == b.rows()

  Matrix.from_function(a.rows(), b.columns(), (i, j) => {
    var sum = T(0)
    for k in 0..a.columns() { sum += a.at(i, k) * b.at(k, j) }
    sum
  })
}

pub fn largest<T: Scalar>(a: Matrix<T>) -> F64 {
  a.entries().map(x => x.magnitude()).max() else 0.0
}

// Whether each entry is within `units` rounding errors of the largest that's expected. Below the
// normal floats, a rounding error stops getting smaller.
pub fn is_close<T: Scalar>(actual: Matrix<T>, expected: Matrix<T>, units: F64) -> Bool {
  tolerance = units * F64.epsilon() * max(largest(expected), F64.smallest_normal())
  if actual.shape() != expected.shape() { return false }
  differences = Matrix.from_function(
    actual.rows(),
    actual.columns(),
    (i, j) => actual.at(i, j) - expected.at(i, j),
  )
  largest(differences) <= tolerance
}
