// Matrices for the tests, and plain arithmetic that shares no code with the package's own.
import math
import random
import /src/complex { Complex }
import /src/matrix { Matrix }
import /src/scalar { Scalar }
import /src/svd

// The kinds of matrix that tend to break different algorithms.
pub type Kind =
  | dense
  // Mostly zeros, with ties and exact cancellation among the rest.
  | sparse_integers
  | rank_two
  // The entries fall by a factor of 1,000 from one row to the next, and of 10 across a row.
  | graded
  // Each entry has a size of its own, from 1e-300 to 1.
  | scattered
  | all_ones
  // Most singular values and eigenvalues are the same.
  | identity_plus_rank_two

pub type Side = Int where 0 <= it <= 12

// The power of two that a sample is multiplied by.
pub table Scale | exponent: Int {
  ordinary      | 0
  huge          | 900
  tiny          | -900
}

pub data Sample { kind: Kind, rows: Side, columns: Side, scale: Scale, seed: u32 }

pub const imaginary_unit = Complex { re: 0, im: 1 }

pub fn Sample.real(self) -> Matrix<F64> { @matrix(@rows, @columns, 0.0) }

pub fn Sample.complex(self) -> Matrix<Complex> { @matrix(@rows, @columns, imaginary_unit) }

// `unit` is i for a complex matrix, and 0 for a real one.
pub fn Sample.matrix<T: Scalar>(self, rows: Size, columns: Size, unit: T) -> Matrix<T> {
  var rng = random.new(@seed)
  left = dense(rows, 2, unit, @seed)
  right = dense(2, columns, unit, Int(@seed) + 1)
  Matrix.from_function(rows, columns, (i, j) => {
    normal = T(rng.normal()) + unit * rng.normal()
    low_rank = left.at(i, 0) * right.at(0, j) + left.at(i, 1) * right.at(1, j)
    entry = match @kind {
      :dense => normal
      :sparse_integers => if rng.chance(0.6) {
        T(0)
      } else {
        T(rng.below(5) - 2) + unit * F64(rng.below(2))
      }
      :rank_two => low_rank
      :graded => normal * 10.0.powi(-3 * i - j)
      :scattered => normal * 10.0.powi(-rng.below(300))
      :all_ones => T(1) + unit
      :identity_plus_rank_two => T(3 * Int(i == j)) + low_rank * 0.1
    }

    entry.times_power_of_two(@scale.exponent)
  })
}

pub fn dense<T: Scalar>(rows: Size, columns: Size, unit: T, seed: Int) -> Matrix<T> {
  var rng = random.new(seed)
  Matrix.from_function(rows, columns, (_, _) => T(rng.normal()) + unit * rng.normal())
}

pub fn plain_product<T: Scalar>(a: Matrix<T>, b: Matrix<T>) -> Matrix<T> {
  require a.columns() == b.rows()

  Matrix.from_function(a.rows(), b.columns(), (i, j) => {
    var sum = T(0)
    for k in 0..a.columns() { sum += a.at(i, k) * b.at(k, j) }
    sum
  })
}

pub fn shifted<T: Scalar>(a: Matrix<T>, exponent: Int) -> Matrix<T> {
  Matrix.from_entries(a.rows(), a.columns(), a.entries().map(x => x.times_power_of_two(exponent)))
}

// Multiplies each column by 2 to its own exponent.
pub fn in_units<T: Scalar>(a: Matrix<T>, exponents: [Int]) -> Matrix<T> {
  Matrix.from_function(a.rows(), a.columns(), (i, j) => a.at(i, j).times_power_of_two(exponents[j]))
}

// Makes a real matrix complex, with no rounding, by giving its columns different factors. That
// changes no prediction. If `unit` is 0, the factors are all 1.
pub fn turned<T: Scalar>(a: Matrix<F64>, unit: T) -> Matrix<T> {
  Matrix.from_function(a.rows(), a.columns(), (i, j) => turn(j, unit) * a.at(i, j))
}

pub fn turned_row<T: Scalar>(row: [F64], unit: T) -> List<T> {
  List.filled_by(row.size, j => turn(j, unit) * row[j])
}

pub fn turn<T: Scalar>(column: Int, unit: T) -> T { T(1) + unit * [0.0, 1.0, -2.0][column % 3] }

pub fn largest<T: Scalar>(a: Matrix<T>) -> F64 {
  a.entries().map(x => x.magnitude()).max() else 0.0
}

// Whether each entry is within `units` rounding errors of the largest that's expected. Below the
// normal floats, a rounding error stops getting smaller.
pub fn is_close<T: Scalar>(actual: Matrix<T>, expected: Matrix<T>, units: F64) -> Bool {
  tolerance = units * F64.epsilon() * max(largest(expected), F64.smallest_normal())
  if actual.shape() != expected.shape() { return false }
  differences = Matrix.from_function(
    actual.rows(),
    actual.columns(),
    (i, j) => actual.at(i, j) - expected.at(i, j),
  )
  largest(differences) <= tolerance
}

pub fn is_upper_triangular<T: Scalar>(a: Matrix<T>) -> Bool {
  for i, row in a.to_rows() {
    if row.first_items(i).any(entry => entry != 0) { return false }
  }

  true
}

// The Hilbert matrix, times a whole number that makes its entries exact up to size 10.
pub fn hilbert(size: Size) -> Matrix<F64> {
  Matrix.from_function(size, size, (i, j) => 232_792_560.0 / F64(i + j + 1))
}

// Kahan's matrix is much nearer to singular than its diagonal shows. Its columns would all
// tie as pivots, so the diagonal is a little larger than his, and QR moves none.
pub fn kahan(size: Size) -> Matrix<F64> {
  Matrix.from_function(size, size, (i, j) => {
    0.96.powi(i) * if i == j { 1.001 } else if i < j { -0.28 } else { 0.0 }
  })
}

// The backward error by its definition, with each entry of the residual summed exactly.
pub fn plain_backward_error<T: Scalar>(
  given_a: Matrix<T>,
  x: Matrix<T>,
  given_b: Matrix<T>,
) -> F64 {
  // This changes nothing but keeps the residual of a tiny matrix from underflowing.
  exponent = -largest(given_a).frexp().1
  (a, b) = (shifted(given_a, exponent), shifted(given_b, exponent))

  var worst = 0.0
  for j in 0..b.columns() {
    var miss = 0.0
    for i in 0..a.rows() {
      var re = math.ExactSum(), im = math.ExactSum()
      re.add(b.at(i, j).real())
      im.add(b.at(i, j).imaginary())
      for k in 0..a.columns() {
        (entry, unknown) = (a.at(i, k), x.at(k, j))
        re.add_product(-entry.real(), unknown.real())
        re.add_product(entry.imaginary(), unknown.imaginary())
        im.add_product(-entry.real(), unknown.imaginary())
        im.add_product(-entry.imaginary(), unknown.real())
      }

      miss += re.value().hypot(im.value())
    }

    if miss > 0.0 {
      worst = max(worst, miss / (a.norm_one() * x.column(j).norm_one() + b.column(j).norm_one()))
    }
  }

  worst
}

// The true backward error of one column, by the formula of Walden, Karlson and Sun. Unlike the
// other helpers, this needs the package's singular values.
pub fn optimal_backward_error<T: Scalar>(a: Matrix<T>, x: Matrix<T>, b: Matrix<T>) -> F64 {
  r = b.minus(plain_product(a, x))
  phi = r.norm_frobenius() / x.norm_frobenius().hypot(b.norm_frobenius() / a.norm_frobenius())
  extended = Matrix.from_function(a.rows(), a.columns() + a.rows(), (i, j) => {
    if j < a.columns() { return a.at(i, j) }
    k = j - a.columns()
    (T(Int(i == k)) - r.at(i, 0) * r.at(k, 0).conj() / r.norm_frobenius().powi(2)) * phi
  })

  min(phi, svd.singular_values(extended)[a.rows() - 1]) / a.norm_frobenius()
}

pub fn has_orthonormal_columns<T: Scalar>(a: Matrix<T>) -> Bool {
  is_close(plain_product(a.adjoint(), a), Matrix<T>.identity(a.columns()), 40.0)
}
