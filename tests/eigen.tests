import linalg { Complex, Eigen, Matrix, Scalar, Shape }
import math { pi }
import ./samples { Sample, dense, has_orthonormal_columns, imaginary_unit, is_close, plain_product }

test "the second-difference matrix has its known eigenvalues" {
  a = Matrix.from_function(30, 30, (i, j) => if i == j {
    2.0
  } else if (i - j).abs() == 1 {
    -1.0
  } else {
    0.0
  })

  for k, value in linalg.eigenvalues(a) {
    expect value.is_near(2.0 - 2.0 * (F64(k + 1) * pi / 31.0).cos(), 1e-14)
  }
}

test "a Hermitian matrix has real eigenvalues" {
  a = Matrix.from_rows([[Complex(2), -imaginary_unit], [imaginary_unit, Complex(2)]])
  expect is_close(Matrix.from_column(Eigen(a).values), Matrix.from_column([1.0, 3.0]), 2.0)
}

fn check_eigen<T: Scalar>(a: Matrix<T>) {
  eigen = Eigen(a)
  expect eigen.values.size == a.rows() and eigen.values.is_sorted()
  expect eigen.values == linalg.eigenvalues(a)
  expect has_orthonormal_columns(eigen.vectors)

  stretched =
    plain_product(eigen.vectors, Matrix.from_diagonal(eigen.values.map(value => T(value))))
  expect is_close(plain_product(stretched, eigen.vectors.adjoint()), a, 60.0)
}

test "the values and vectors give back the matrix" (sample: Sample) {
  real = sample.matrix(sample.rows, sample.rows, 0.0)
  check_eigen(real.plus(real.adjoint()))

  complex = sample.matrix(sample.rows, sample.rows, imaginary_unit)
  check_eigen(complex.plus(complex.adjoint()))
}

test "eigenvalues that agree to 14 digits still get orthogonal vectors" {
  check_eigen(Matrix.from_function(21, 21, (i, j) => if i == j {
    F64((i - 10).abs())
  } else {
    F64(Int((i - j).abs() == 1))
  }))
}

test "running out of sweeps is an error" {
  a = dense(6, 6, 0.0, 1).plus(dense(6, 6, 0.0, 1).transpose())
  expect Eigen(a, max_sweeps: 3) fails :no_convergence(3)
  expect linalg.eigenvalues(a, max_sweeps: 0) fails :no_convergence(0)
  expect linalg.eigenvalues(Matrix.from_diagonal([2.0, -1.0]), max_sweeps: 0) == [-1.0, 2.0]
}

test "a matrix that isn't Hermitian is refused, and so is an eigenvalue that's too large" {
  expect Eigen(Matrix<F64>.zeros(2, 3)) fails :not_square(Shape { rows: 2, columns: 3 })
  expect Eigen(dense(3, 3, 0.0, 1)) fails :not_hermitian(_)
  expect Eigen(Matrix.from_function(2, 2, (_, _) => 1e308)) fails :overflow
}

test "a limit on sweeps gives an error or the whole answer, and never a half-finished one" {
  a = dense(12, 12, 0.0, 1).plus(dense(12, 12, 0.0, 1).transpose())
  limit = each(0..=40)
  values = linalg.eigenvalues(a, max_sweeps: limit) catch e {
    expect e == :no_convergence(limit) and limit < 40
    return
  }

  expect values == linalg.eigenvalues(a)
}
