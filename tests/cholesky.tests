import linalg { Cholesky, Complex, Lu, Matrix, Position, Scalar, Shape }
import ./samples {
  Sample, dense, hilbert, imaginary_unit, is_close, is_upper_triangular, largest,
  plain_backward_error, plain_product, shifted,
}

test "a textbook matrix has its textbook factor" {
  cholesky = Cholesky(Matrix<F64>.from_rows([[4, 12, -16], [12, 37, -43], [-16, -43, 98]]))
  expect "{cholesky.lower()}" == "[[2, 0, 0], [6, 1, 0], [-8, 5, 3]]"
  expect cholesky.solve(Matrix.from_column([0.0, 6.0, 39.0])).x.entries() == [1.0, 1.0, 1.0]
}

fn check_cholesky<T: Scalar>(sample: Sample, unit: T) {
  root = Sample { ..sample, scale: :ordinary }.matrix(sample.rows, sample.columns, unit)
  ridge = Matrix<T>.identity(sample.rows).scaled(T(1e-9))
  a = shifted(plain_product(root, root.adjoint()).plus(ridge), sample.scale.exponent)

  cholesky = Cholesky(a)
  lower = cholesky.lower()
  expect is_upper_triangular(lower.transpose())
  expect lower.diagonal().entries().all(entry => entry == T(entry.magnitude()))
  expect is_close(plain_product(lower, lower.adjoint()), a, 12.0)

  b = dense(sample.rows, 2, unit, 5)
  solution = cholesky.solve(b)
  expect solution.backward_error <= 4.0 * F64.epsilon()
  expected = plain_backward_error(a, solution.x, b)
  expect (solution.backward_error - expected).abs() <= 1e-9 * expected + 1e-30

  exact = a.norm_one() * Lu(a).solve(Matrix<T>.identity(sample.rows)).x.norm_one()
  expect 1.0 <= solution.condition <= max(1.0, exact * 1.01)
}

test "the factor gives back the matrix, and the backward error is small and true" (sample: Sample) {
  check_cholesky(sample, 0.0)
  check_cholesky(sample, imaginary_unit)
}

test "a matrix of several panels is factored as well" {
  size = each(64, 65, 139)
  check_panels(dense(size, size, 0.0, 1))
  check_panels(dense(size, size, imaginary_unit, 1))
}

fn check_panels<T: Scalar>(root: Matrix<T>) {
  var a = root.times(root.adjoint())
  lower = Cholesky(a).lower()
  expect is_close(lower.times(lower.adjoint()), a, 12.0)

  a.set(a.rows() - 1, a.rows() - 1, T(0))
  expect Cholesky(a) fails :not_positive_definite(_)
}

test "the condition estimate of a Hilbert matrix is its known condition, at any scale" {
  cholesky = Cholesky(shifted(hilbert(8), each(0, 1, 990, -1001)))
  expect (cholesky.condition / 33_872_791_095.0 - 1.0).abs() < 1e-5
}

test "a matrix that isn't positive definite is refused where it breaks down" {
  expect Cholesky(Matrix<F64>.from_rows([[1, 2], [2, 1]])) fails :not_positive_definite(1)
  expect Cholesky(Matrix<F64>.from_rows([[1, 1], [1, 1]])) fails :not_positive_definite(1)
  expect Cholesky(Matrix.from_diagonal([-1.0, 1.0])) fails :not_positive_definite(0)
  expect Cholesky(Matrix.from_rows([[1e-300, 1e300], [1e300, 1.0]])) fails :not_positive_definite(1)
}

test "a matrix that isn't Hermitian is refused" {
  expect Cholesky(Matrix<F64>.zeros(2, 3)) fails :not_square(Shape { rows: 2, columns: 3 })

  lopsided = Matrix<F64>.from_rows([[1e30, 0, 0], [0, 2, 1], [0, 0, 2]])
  expect Cholesky(lopsided) fails :not_hermitian(Position { row: 2, column: 1 })

  symmetric = Matrix.from_rows([[Complex(2), imaginary_unit], [imaginary_unit, Complex(2)]])
  expect Cholesky(symmetric) fails :not_hermitian(Position { row: 1, column: 0 })
  expect Cholesky(Matrix.from_column([imaginary_unit + 1.0])) fails :not_hermitian(_)
}

test "asymmetry from rounding is accepted, and counts in the backward error" {
  a = Matrix.from_rows([[1.0, 8.0 * F64.epsilon()], [0.0, 1.0]])
  solution = Cholesky(a).solve(Matrix.from_column([0.0, 1.0]))
  expect solution.backward_error.is_near(4.0 * F64.epsilon(), 1e-25)
}

test "a right-hand side of the wrong height is refused" {
  expect Cholesky(hilbert(2)).solve(Matrix.zeros(3, 1)) fails :shape_mismatch(_, _)
}

test "a breakdown names its column, in whichever panel that is" {
  column = each(0, 63, 64, 130)
  a = Matrix.from_diagonal(List.filled_by(131, j => if j == column { -1.0 } else { 1.0 }))
  expect Cholesky(a) fails :not_positive_definite(found) and found == column
}

test "a pivot that overflow has turned into a NaN is a breakdown" {
  a = Matrix.from_rows([[1e-300, 0.0, 1e300], [0.0, 1.0, 0.0], [1e300, 0.0, 1.0]])
  expect Cholesky(a) fails :not_positive_definite(2)
}

test "a solution carries the factorisation's condition" {
  cholesky = Cholesky(Matrix.from_diagonal([16.0, 1.0]))
  expect cholesky.condition == 16.0 and cholesky.solve(Matrix.zeros(2, 1)).condition == 16.0
}

test "a repeated variable shows in the condition, and the forward error covers the real one" {
  a = Matrix.from_function(200, 200, (i, j) => {
    if i == j {
      1.0 + 2.0.powi(-40)
    } else if min(i, j) == 3 and max(i, j) == 5 {
      1.0
    } else {
      0.25
    }
  })

  exact = Matrix.from_function(200, 1, (i, _) => F64(Int(i == 3) - Int(i == 7)))
  for solution in [Cholesky(a).solve(a.times(exact)), Lu(a).solve(a.times(exact))] {
    expect (solution.condition / 5.66e13 - 1.0).abs() < 0.01
    expect solution.x.minus(exact).norm_one() / exact.norm_one() <= solution.forward_error
  }
}
