import linalg { Matrix, Scalar, Svd }
import ./samples { Sample, dense, has_orthonormal_columns, hilbert, is_close, plain_product }

test "a textbook matrix has its textbook values, whichever way it's turned" {
  a = Matrix<F64>.from_rows([[3, 2, 2], [2, 3, -2]])
  svd = Svd(each(a, a.transpose()))
  expect is_close(Matrix.from_column(svd.values()), Matrix.from_column([5.0, 3.0]), 4.0)
  expect svd.rank() == 2 and svd.condition().is_near(5.0 / 3.0, 1e-14)
}

test "a Hilbert matrix has its known condition number" {
  expect (Svd(hilbert(8)).condition() / 1.5257575741646943e10 - 1.0).abs() < 1e-5
}

fn check_svd<T: Scalar>(a: Matrix<T>) {
  svd = Svd(a)
  values = svd.values()
  expect values.size == min(a.rows(), a.columns())
  expect values.reversed().is_sorted() and values.all(value => value >= 0.0)
  expect values == linalg.singular_values(a)
  expect has_orthonormal_columns(svd.u()) and has_orthonormal_columns(svd.v())

  stretched = plain_product(svd.u(), Matrix.from_diagonal(values.map(value => T(value))))
  expect is_close(plain_product(stretched, svd.v().adjoint()), a, 60.0)
}

test "the factors give back the matrix" (sample: Sample) {
  check_svd(sample.real())
  check_svd(sample.complex())
}

test "a bidiagonal matrix is decomposed wherever its diagonal has zeros" {
  zeros = each(0..32)
  check_svd(Matrix.from_function(5, 5, (i, j) => {
    if j == i + 1 or (j == i and (zeros >> i) % 2 == 0) { F64(i + j + 1) } else { 0.0 }
  }))
}

test "values that differ only by rounding don't stall the iteration" {
  for step in 0..500 {
    size = 1.0 + F64(step) / 500.0
    for units in [0.5, 0.6, 0.75, 1.0, 1.5, 2.0, 4.0, 8.0] {
      link = size * units * F64.epsilon()
      check_svd(Matrix.from_rows([[size, link, 0.0], [0.0, size, link], [0.0, 0.0, size]]))
    }
  }
}

test "the rank leaves out what rounding made, or what the caller chooses" {
  sample = Sample { kind: :rank_two, rows: each(5, 12), columns: 8, scale: :tiny, seed: 1 }
  expect Svd(sample.real()).rank() == 2 and Svd(sample.complex()).rank() == 2

  a = Matrix.from_diagonal([1e-3, 1.0, 1e-20])
  expect Svd(a).rank() == 2 and Svd(a, 0.01).rank() == 1 and Svd(a, 0.0).rank() == 3
  expect Svd(a, F64.nan()) fails :bad_tolerance

  zero = Svd(Matrix<F64>.zeros(2, 3))
  expect zero.rank() == 0 and zero.condition() == F64.infinity()
}

test "running out of sweeps is an error, and so is a value that's too large" {
  expect Svd(dense(6, 5, 0.0, 1), max_sweeps: 3) fails :no_convergence(3)
  expect linalg.singular_values(dense(5, 6, 0.0, 1), max_sweeps: 0) fails :no_convergence(0)
  expect Svd(Matrix.from_function(2, 2, (_, _) => 1e308)).values() fails :overflow
}

test "a limit on sweeps gives an error or the whole answer, and never a half-finished one" {
  a = dense(12, 12, 0.0, 1)
  limit = each(0..=40)
  values = linalg.singular_values(a, max_sweeps: limit) catch e {
    expect e == :no_convergence(limit) and limit < 40
    return
  }

  expect values == linalg.singular_values(a)
}
