// Each tolerance that the documentation gives is tried from both sides.
import linalg { Cholesky, Complex, Eigen, Matrix, Position, Qr, Scalar, Svd }
import random
import ./agreement { all_agree }
import ./designs { readings }
import ./samples { dense, imaginary_unit }

// A matrix whose two directions have the sizes 1 and `small`, times a power of two.
fn two_directions(rows: Size, columns: Size, small: F64, exponent: Int) -> Matrix<F64> {
  Matrix.from_function(rows, columns, (i, j) => {
    if i == j and i < 2 { [1.0, small][i].ldexp(exponent) } else { 0.0 }
  })
}

// A matrix with two columns at an angle that has this sine, the second in units of 2^exponent.
fn two_columns(rows: Size, columns: Size, sine: F64, exponent: Int) -> Matrix<F64> {
  corner = [[1.0, (1.0 - sine * sine).sqrt()], [0.0, sine]]
  Matrix.from_function(rows, columns, (i, j) => {
    if i < 2 and j < 2 { corner[i][j].ldexp(j * exponent) } else { 0.0 }
  })
}

test "the default rank tolerance is epsilon times the longer side" {
  (rows, columns) = each((40, 2), (2, 40), (40, 40), (3, 7))
  exponent = each(0, 1, 600, -600)
  limit = F64(max(rows, columns)) * F64.epsilon()

  at_limit = two_directions(rows, columns, limit, exponent)
  expect Svd(at_limit).rank() == 1 and Qr(two_columns(rows, columns, limit, exponent)).rank() == 1

  over = two_directions(rows, columns, 1.001 * limit, exponent)
  expect Svd(over).rank() == 2
  expect Qr(two_columns(rows, columns, 1.001 * limit, exponent)).rank() == 2

  // Of two columns of length 1, the smaller singular value is half their angle times the larger.
  b = Matrix<F64>.zeros(rows, 1)
  expect linalg.least_squares(two_columns(rows, columns, 1.999 * limit, exponent), b).rank == 1
  expect linalg.least_squares(two_columns(rows, columns, 2.001 * limit, exponent), b).rank == 2
}

test "Svd's chosen tolerance is a fraction of the largest direction, whatever the shape" {
  a = two_directions(40, 2, 0.25, each(0, 600, -600))
  expect Svd(a, 0.25).rank() == 1 and Svd(a, 0.249).rank() == 2 and Svd(a, 1.0).rank() == 0
}

test "Qr's chosen tolerance is a fraction of each column's length, in any units" {
  a = two_columns(40, 2, 0.25, each(0, 600, -600))
  expect Qr(a, 0.25).rank() == 1 and Qr(a, 0.249).rank() == 2 and Qr(a, 1.0).rank() == 0

  // These units aren't a power of two apart.
  other = a.times(Matrix.from_diagonal([each(1.0, 0.7, 3.0), each(0.7, 1e9)]))
  expect Qr(other, 0.251).rank() == 1 and Qr(other, 0.249).rank() == 2
}

test "x is the shortest for columns up to 1,024 times apart, and then has the smallest terms" {
  (rows, ratio) = (each(1, 4), each(1.0, 4.0, 5.0, 1024.0, 1025.0, 1e100))
  a = Matrix.from_function(rows, 3, (_, j) => [1.0, 0.0, ratio][j])
  x = linalg.least_squares(a, a.column(0)).x.entries()

  // These are the shares of b that the two columns make up.
  share = if ratio <= 1024.0 { 1.0 / (1.0 + ratio * ratio) } else { 0.5 }
  expect x[0].is_near(share, 1e-12 * share) and (x[2] * ratio).is_near(1.0 - share, 1e-15)
  expect x[1] == 0.0
}

test "a column counts down to 1e-280 of the largest entry, and the residual is right either way" {
  (size, small) = (each(1e-20, 1.0, 1e280), each(3e-280, 9e-281, 1e-288))
  a = Matrix.from_function(4, 2, (i, j) => if j == 0 { size } else { size * small * F64(i) / 3.0 })
  fit = linalg.least_squares(a, Matrix.from_column(readings))
  (rank, squares) = if small > 1e-280 { (2, 4.2) } else { (1, 14.0) }
  expect fit.rank == rank and Qr(a).rank() == rank
  expect fit.residual_norms[0].is_near(squares.sqrt(), 1e-14) and fit.backward_error < 1e-15
}

// A diagonal matrix whose columns have very different sizes, with `share` times the allowed
// asymmetry at one position. That's 8 n epsilon times the geometric mean of the two columns' sizes.
fn lopsided<T: Scalar>(size: Size, at: Position, share: T) -> Matrix<T> {
  var a = Matrix.from_diagonal(List.filled_by(size, i => T(100.0.powi(i))))
  allowed = 8.0 * F64(size) * F64.epsilon() * 10.0.powi(at.row + at.column)
  a.set(at.row, at.column, a.at(at.row, at.column) + share * allowed)
  a
}

fn check_asymmetry<T: Scalar>(size: Size, at: Position, unit: T) {
  within = lopsided(size, at, unit * 0.99)
  expect Cholesky(within) succeeds
  expect Eigen(within) succeeds
  expect linalg.eigenvalues(within) succeeds

  beyond = lopsided(size, at, unit * 1.01)
  below = Position { row: max(at.row, at.column), column: min(at.row, at.column) }
  expect Cholesky(beyond) fails :not_hermitian(position) and position == below
  expect Eigen(beyond) fails :not_hermitian(position) and position == below
  expect linalg.eigenvalues(beyond) fails :not_hermitian(position) and position == below
}

test "asymmetry is accepted up to 8 n epsilon of the two columns' sizes, and no further" {
  size = each(2, 7)
  at = Position { row: each(0..size), column: each(0..size) }
  if at.row == at.column {
    // An entry on the diagonal is twice its imaginary part away from its own conjugate.
    check_asymmetry(size, at, imaginary_unit / 2.0)
  } else {
    check_asymmetry(size, at, each(1.0, -1.0))
    check_asymmetry(size, at, each(Complex(1), imaginary_unit))
  }
}

test "asymmetry is found however far it is from the diagonal" {
  var a = Matrix<F64>.identity(131)
  a.set(0, 130, 1e-6)
  expect Cholesky(a) fails :not_hermitian(Position { row: 130, column: 0 })
}

test "a product can be refused for its rounding, until it's averaged with its adjoint" {
  b = Matrix<F64>.from_rows([[1, 2, -3], [1, -2, 1]])
  s = Matrix<F64>.from_rows([[1, 0.99, 0.98], [0.99, 1, 0.99], [0.98, 0.99, 1]])
  a = b.times(s).times(b.transpose())
  expect Cholesky(a) fails :not_hermitian(Position { row: 1, column: 0 })
  expect Eigen(a) fails :not_hermitian(Position { row: 1, column: 0 })

  averaged = a.plus(a.adjoint()).scaled(0.5)
  expect Cholesky(averaged) succeeds
  expect all_agree(Eigen(averaged).values, [0.12 - 0.008.sqrt(), 0.12 + 0.008.sqrt()])
}

test "it's the lower triangle that's factored" {
  root = dense(6, 6, imaginary_unit, 1)
  a = root.times(root.adjoint())
  nudged = Matrix.from_function(6, 6, (i, j) => a.at(i, j) * if i < j { 1.0 + 1e-15 } else { 1.0 })
  expect nudged != a
  expect Cholesky(nudged).lower() == Cholesky(a).lower() and Eigen(nudged) == Eigen(a)
}

// The determinant of this matrix of whole numbers is known exactly, and is near the tolerance.
test "least_squares only calls columns independent if they really are" (seed: u32) {
  var rng = random.new(seed)
  parts = List.filled_by(4, _ => Complex {
    re: F64(rng.below(1 << 26) - (1 << 25)),
    im: F64(rng.below(1 << 26) - (1 << 25)),
  })

  nudge = Complex { re: F64(rng.below(3)), im: F64(rng.below(3)) }
  a = Matrix.from_function(2, 2, (i, j) => parts[i] * parts[2 + j] + nudge * F64(i * j))
  lengths = a.column(0).norm_frobenius() * a.column(1).norm_frobenius()
  sine = (a.at(0, 0) * nudge).abs() / lengths
  if sine / 2.0 < 0.999 * 2.0 * F64.epsilon() {
    expect linalg.least_squares(a, a.column(0)).rank < 2
  }
}
