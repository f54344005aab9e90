// The jobs whose work test/work.py counts. Each function sets its job up, and then runs it only
// if `is_run`, so the difference between two calls is the job's own work.
import linalg { Cholesky, Complex, Eigen, Lu, Matrix, Qr, Regression, Scalar, Svd }
import ./samples { dense, imaginary_unit }

type Factoring = lu | cholesky | qr | eigen | eigenvalues | svd | singular_values | product
type Solver = lu | cholesky | qr | svd

// A positive definite matrix, which every factorisation accepts.
fn square<T: Scalar>(size: Size, unit: T) -> Matrix<T> {
  a = dense(size, size, unit, 1)
  a.plus(a.adjoint()).plus(Matrix<T>.identity(size).scaled(T(4 * size)))
}

// This asks for the factors too, since some are only multiplied out then.
fn factor<T: Scalar>(job: Factoring, size: Size, unit: T, is_run: Bool) {
  a = square(size, unit)
  if not is_run { return }

  match job {
    :lu => {
      lu = Lu(a)
      _ = (lu.permutation(), lu.lower(), lu.upper(), lu.growth())
    }
    :cholesky => _ = Cholesky(a).lower()
    :qr => {
      qr = Qr(a)
      _ = (qr.permutation(), qr.q(), qr.r())
    }
    :eigen => _ = Eigen(a)
    :eigenvalues => _ = linalg.eigenvalues(a)
    :svd => {
      svd = Svd(a)
      _ = (svd.u(), svd.values(), svd.v())
    }
    :singular_values => _ = linalg.singular_values(a)
    :product => _ = a.times(a)
  }
}

fn solve<T: Scalar>(solver: Solver, size: Size, columns: Size, unit: T, is_run: Bool) {
  (a, b) = (square(size, unit), dense(size, columns, unit, 2))
  match solver {
    :lu => {
      lu = Lu(a)
      if is_run { _ = lu.solve(b) }
    }
    :cholesky => {
      cholesky = Cholesky(a)
      if is_run { _ = cholesky.solve(b) }
    }
    :qr => {
      qr = Qr(a)
      if is_run { _ = qr.solve(b) }
    }
    :svd => {
      svd = Svd(a)
      if is_run { _ = svd.solve(b) }
    }
  }
}

fn fit_tall<T: Scalar>(rows: Size, unit: T, is_run: Bool) {
  (a, b) = (dense(rows, 5, unit, 1), dense(rows, 1, unit, 2))
  if is_run { _ = (linalg.least_squares(a, b), Svd(a).solve(b)) }
}

// The first column is repeated, in units of `factor`.
fn fit_dependent<T: Scalar>(rows: Size, columns: Size, factor: F64, unit: T, is_run: Bool) {
  (free, b) = (dense(rows, columns, unit, 1), dense(rows, 1, unit, 2))
  a = Matrix.from_function(rows, columns, (i, j) => {
    if j == 1 { free.at(i, 0) * factor } else { free.at(i, j) }
  })

  if is_run { _ = linalg.least_squares(a, b) }
}

// The first column is there `copies` times.
fn regress<T: Scalar>(rows: Size, columns: Size, copies: Size, unit: T, is_run: Bool) {
  (free, b) = (dense(rows, columns, unit, 1), dense(rows, 1, unit, 2))
  a = Matrix.from_function(rows, columns, (i, j) => free.at(i, if j < copies { 0 } else { j }))
  weights = List.filled_by(rows, i => F64(i % 4))
  if not is_run { return }

  regression = Regression(a, b, weights)
  _ = (regression.fit(), regression.residuals(), regression.leverages(), regression.predict(a))
  for j in 0..columns {
    _ = (regression.coefficient(j), regression.rounding_error(j))
  }
}

fn predict<T: Scalar>(fitted_rows: Size, unit: T, is_run: Bool) {
  regression = Regression(dense(fitted_rows, 5, unit, 1), dense(fitted_rows, 1, unit, 2))
  rows = dense(3, 5, unit, 3)
  if is_run { _ = regression.predict(rows) }
}

// The first column is there `copies` times. One row is far enough out to need a fit of its own.
fn leave_out<T: Scalar>(rows: Size, copies: Size, unit: T, is_run: Bool) {
  free = dense(rows, 5, unit, 1)
  a = Matrix.from_function(rows, 5, (i, j) => {
    if (i, j) == (7, 4) {
      T(1e9)
    } else {
      free.at(i, if j < copies { 0 } else { j })
    }
  })

  regression = Regression(a, dense(rows, 1, unit, 2), List.filled_by(rows, i => F64(i % 4)))
  if is_run { _ = regression.left_out_predictions() }
}

// Every group but the first has just one row.
fn leave_out_lone_rows<T: Scalar>(groups: Size, unit: T, is_run: Bool) {
  a = Matrix.from_function(groups + 1, groups, (i, j) => T(Int(i % groups == j)))
  regression = Regression(a, dense(groups + 1, 1, unit, 2))
  if is_run { _ = regression.left_out_predictions() }
}

// Each of the last `size` rows is alone in a column, and has entries in `size` shared columns
// before that. All but one of those start with many zeros, so even a search that stops early is
// long.
fn leave_out_lone_rows_with_shared_columns<T: Scalar>(size: Size, unit: T, is_run: Bool) {
  free = dense(4 * size, size, unit, 1)
  a = Matrix.from_function(4 * size, 2 * size, (i, j) => {
    if j >= size { return T(Int(i == j + 2 * size)) }
    if j == 0 or i >= size { free.at(i, j) } else { T(0) }
  })

  regression = Regression(a, dense(4 * size, 1, unit, 2))
  if is_run { _ = regression.left_out_predictions() }
}

// Designs in which about as many rows as columns have a leverage near 1.
type Leverage = lone_groups | lone_groups_and_time | nearly_square | typos | huge_typos | heavy_rows

// This counts making the regression, or asking it. The first column is there `copies` times.
fn high_leverage<T: Scalar>(design: Leverage, copies: Size, is_asked: Bool, unit: T, is_run: Bool) {
  columns = 40
  rows = if design is :nearly_square { columns + 1 } else { 400 }
  free = dense(rows, columns, unit, 1)
  a = Matrix.from_function(rows, columns + copies - 1, (i, column) => {
    j = column % columns
    group = if i < 30 { i + 2 } else { (32 + i % 9) % columns }
    coded = T(if j == 0 or j == group { 1 } else if group == 0 { -1 } else { 0 })
    match design {
      :lone_groups => coded
      :lone_groups_and_time => if j == 1 { T(1_700_000_000 + i) } else { coded }
      :nearly_square => free.at(i, j) * if i == columns { 0.03 } else { 1.0 }
      :typos => if i == j { T(999) } else { free.at(i, j) }
      :huge_typos => if i == j { T(1e10) } else { free.at(i, j) }
      :heavy_rows => free.at(i, j) * if i < 30 { 1000.0 } else { 1.0 }
    }
  })

  b = dense(rows, 1, unit, 2)
  if not (is_asked or is_run) { return }

  regression = Regression(a, b)
  if is_asked and is_run { _ = regression.left_out_predictions() }
}

fn view<T: Scalar>(size: Size, unit: T, is_run: Bool) {
  a = dense(size, size, unit, 1)
  if is_run {
    _ = (a.transpose(), a.conjugate(), a.adjoint(), a.strided(2, 3), a.diagonal())
    _ = (a.block(1, 1, size - 1, size - 1), a.row(0), a.column(0))
  }
}

test "each job that's counted succeeds" {
  unit = each(Complex(0), imaginary_unit)
  expect factor(each(Factoring.all), 5, unit, true) succeeds
  expect solve(each(Solver.all), 5, 2, unit, true) succeeds
  expect fit_tall(9, unit, true) succeeds
  expect fit_dependent(9, 5, each(1.0, 1e9), unit, true) succeeds
  expect regress(9, 5, each(1, 2), unit, true) succeeds
  expect predict(9, unit, true) succeeds
  expect leave_out(9, each(1, 2), unit, true) succeeds
  expect leave_out_lone_rows(5, unit, true) succeeds
  expect leave_out_lone_rows_with_shared_columns(5, unit, true) succeeds
  expect view(5, unit, true) succeeds
}

test "so does each design of high leverage" {
  expect high_leverage(each(Leverage.all), 1, true, each(Complex(0), imaginary_unit), true) succeeds
}
