import linalg { Fit, Matrix, Qr, Scalar, Shape, Svd }
import ./designs { line, readings }
import ./samples {
  Sample, dense, imaginary_unit, is_close, kahan, largest, optimal_backward_error, plain_product,
  shifted,
}

type Method = qr | svd

fn fit_by(method: Method, a: Matrix<F64>, b: Matrix<F64>) -> Fit<F64> {
  match method {
    :qr => Qr(a).solve(b)
    :svd => Svd(a).solve(b)
  }
}

test "a line is fitted to points that aren't on one" {
  fit = fit_by(each(Method.all), line(4), Matrix.from_column(readings))
  expect is_close(fit.x, Matrix.from_column([3.5, 1.4]), 8.0)
  expect fit.residual_norms[0].is_near(4.2.sqrt(), 1e-14) and fit.rank == 2
  expect fit.backward_error < 1e-15 and fit.forward_error < 1e-13
}

// Longley's employment data, whose columns are nearly dependent. The last column is what's fitted.
const longley: List<List<F64>> = [
  [1, 83.0, 234289, 2356, 1590, 107608, 1947, 60323],
  [1, 88.5, 259426, 2325, 1456, 108632, 1948, 61122],
  [1, 88.2, 258054, 3682, 1616, 109773, 1949, 60171],
  [1, 89.5, 284599, 3351, 1650, 110929, 1950, 61187],
  [1, 96.2, 328975, 2099, 3099, 112075, 1951, 63221],
  [1, 98.1, 346999, 1932, 3594, 113270, 1952, 63639],
  [1, 99.0, 365385, 1870, 3547, 115094, 1953, 64989],
  [1, 100.0, 363112, 3578, 3350, 116219, 1954, 63761],
  [1, 101.2, 397469, 2904, 3048, 117388, 1955, 66019],
  [1, 104.6, 419180, 2822, 2857, 118734, 1956, 67857],
  [1, 108.4, 442769, 2936, 2798, 120445, 1957, 68169],
  [1, 110.8, 444546, 4681, 2637, 121950, 1958, 66513],
  [1, 112.6, 482704, 3813, 2552, 123366, 1959, 68655],
  [1, 114.2, 502601, 3931, 2514, 125368, 1960, 69564],
  [1, 115.7, 518173, 4806, 2572, 127852, 1961, 69331],
  [1, 116.9, 554894, 4007, 2827, 130081, 1962, 70551],
]

// As certified by NIST.
const longley_coefficients = [
  -3482258.63459582, 15.0618722713733, -0.0358191792925910, -2.02022980381683, -1.03322686717359,
  -0.0511041056535807, 1829.15146461355,
]

test "Longley's regression has its certified coefficients" {
  data = Matrix.from_rows(longley)
  fit = linalg.least_squares(data.block(0, 0, 16, 7), data.column(7))
  for i, certified in longley_coefficients {
    expect (fit.x.at(i, 0) / certified - 1.0).abs() < 1e-9
  }

  expect fit.residual_norms[0].powi(2).is_near(836424.055505915, 1e-6)
  expect fit.backward_error < 1e-15 and 1e9 < fit.condition < 1e10
}

test "the SVD's answer to Longley's regression is as close as it says" {
  data = Matrix.from_rows(longley)
  fit = Svd(data.block(0, 0, 16, 7)).solve(data.column(7))
  certified = Matrix.from_column(longley_coefficients)
  error = fit.x.minus(certified).norm_frobenius() / certified.norm_frobenius()
  expect error <= fit.forward_error < 1e-4 and fit.backward_error < 1e-15
}

// A least-squares residual is at right angles to every column of A.
fn check_fit<T: Scalar>(given_a: Matrix<T>, given_b: Matrix<T>, fit: Fit<T>) {
  exponent = -largest(given_a).frexp().1
  (a, b) = (shifted(given_a, exponent), shifted(given_b, exponent))
  r = b.minus(plain_product(a, fit.x))
  size = a.norm_frobenius() * fit.x.norm_frobenius() + b.norm_frobenius()
  expect plain_product(a.adjoint(), r).norm_frobenius()
    <= 40.0 * F64.epsilon() * a.norm_frobenius() * size
  expect fit.backward_error <= 40.0 * F64.epsilon() and fit.condition >= 1.0
  expect fit.residual_norms.size == b.columns()
}

fn check_qr_fit<T: Scalar>(sample: Sample, unit: T) {
  a = sample.matrix(sample.rows, sample.columns, unit)
  b = shifted(dense(sample.rows, 2, unit, 5), largest(a).frexp().1)
  qr = Qr(a)
  if qr.rank() == a.columns() {
    check_fit(a, b, qr.solve(b))
  } else {
    expect qr.solve(b) fails :rank_deficient(_)
  }
}

test "QR fits any matrix whose columns are independent" (sample: Sample) {
  check_qr_fit(sample, 0.0)
  check_qr_fit(sample, imaginary_unit)
}

// The exact answer is all ones, whatever the residual's size. That's because an eighth difference
// is at right angles to every polynomial of a lower degree.
fn polynomial_problem(residual_size: F64) -> (Matrix<F64>, Matrix<F64>) {
  a = Matrix.from_function(9, 6, (i, j) => F64((i + 3).pow(j)))
  difference = Matrix<F64>.from_column([1, -8, 28, -56, 70, -56, 28, -8, 1])
  (a, a.times(Matrix.from_column(List.filled(6, 1.0))).plus(difference.scaled(residual_size)))
}

test "the forward error covers the real one, which grows with the residual" {
  (a, b) = polynomial_problem(each(0.0, 1e3, 1e6))
  fit = fit_by(each(Method.all), a, b)
  error = fit.x.minus(Matrix.from_column(List.filled(6, 1.0))).norm_frobenius() / 6.0.sqrt()
  expect fit.backward_error < 1e-15
  expect error <= fit.forward_error
}

test "QR refuses a problem with many answers, or with the wrong shape" {
  expect Qr(Matrix<F64>.from_rows([[1, 2], [2, 4], [3, 6]]))
    .solve(Matrix.zeros(3, 1)) fails :rank_deficient(1)
  expect Qr(dense(2, 3, 0.0, 1)).solve(Matrix.zeros(2, 1)) fails :rank_deficient(2)
  expect Qr(dense(3, 2, 0.0, 1)).solve(Matrix.zeros(2, 1)) fails :shape_mismatch(
    Shape { rows: 3, columns: 2 },
    Shape { rows: 2, columns: 1 },
  )
}

test "an answer that underflows to zero has a backward error that says so" {
  (a, b) = (Matrix.from_column([1e300, 1e300]), Matrix.from_column([1e-300, 1e-300]))
  fit = fit_by(each(Method.all), a, b)
  expect fit.x.at(0, 0) == 0.0 and fit.backward_error > 0.5 and fit.forward_error == F64.infinity()
}

fn check_svd_fit<T: Scalar>(sample: Sample, unit: T) {
  a = sample.matrix(sample.rows, sample.columns, unit)
  b = shifted(dense(sample.rows, 2, unit, 5), largest(a).frexp().1)
  check_fit(a, b, Svd(a).solve(b))
  check_fit(a, b, linalg.least_squares(a, b))
}

test "any matrix at all can be fitted" (sample: Sample) {
  check_svd_fit(sample, 0.0)
  check_svd_fit(sample, imaginary_unit)
}

test "of many equally good answers, the shortest is chosen" {
  wide = linalg.least_squares(Matrix<F64>.from_rows([[1, 2, 2]]), Matrix.from_column([9.0]))
  expect is_close(wide.x, Matrix.from_column([1.0, 2.0, 2.0]), 4.0)
  expect wide.rank == 1 and wide.condition == 1.0 and wide.forward_error < 1e-14

  twins = Matrix<F64>.from_rows([[1, 1], [2, 2], [3, 3]])
  fit = linalg.least_squares(twins, Matrix.from_column([2.0, 4.0, 6.0]))
  expect is_close(fit.x, Matrix.from_column([1.0, 1.0]), 4.0)
  expect fit.rank == 1 and fit.condition > 1e15 and fit.forward_error == F64.infinity()

  zero = linalg.least_squares(Matrix<F64>.zeros(2, 1), Matrix.from_column([3.0, 4.0]))
  expect zero.x == Matrix.zeros(1, 1)
    and zero.residual_norms == [5.0]
    and zero.backward_error == 0.0
}

// A coarse rank tolerance leaves out values that matter, and so gives a really wrong answer.
fn check_estimate<T: Scalar>(unit: T, seed: u32) {
  a = dense(each(3, 5, 9), 5, unit, seed)
  b = dense(a.rows(), 1, unit, Int(seed) + 1)
  fit = Svd(a, rank_tolerance: 0.99).solve(b)
  optimal = optimal_backward_error(a, fit.x, b)
  expect fit.backward_error - 1e-12 <= optimal <= fit.backward_error * 2.0.sqrt() + 1e-12
}

test "the estimated backward error is within a factor of root 2 of the true one" (seed: u32) {
  if each(true, false) { check_estimate(0.0, seed) } else { check_estimate(imaginary_unit, seed) }
}

test "dependent columns get the shortest answer, even if rounding hides them from QR" {
  a = Matrix<F64>.from_rows([[2, -1, -4], [-34, -37, -12], [4, 25, 32]])
  shortest = a.row(0).transpose()  // It's at right angles to every x with Ax = 0.
  fit = linalg.least_squares(a, a.times(shortest))
  expect fit.rank == 2 and is_close(fit.x, shortest, 40.0)
}

type Columns = Int where 2 <= it <= 12

// One direction is `share` times the rank's tolerance, and the others are 1.
fn nearly_dependent<T: Scalar>(
  rows: Size,
  columns: Columns,
  share: F64,
  unit: T,
  seed: u32,
) -> Matrix<T> {
  small = share * F64(rows) * F64.epsilon()
  sizes = Matrix.from_diagonal(List.filled_by(columns, k => T(if k == 0 { small } else { 1.0 })))
  left = Qr(dense(rows, columns, unit, seed)).q()
  right = Qr(dense(columns, columns, unit, Int(seed) + 1)).q()
  left.times(sizes).times(right.adjoint())
}

// The rank is the SVD's, once each column has length 1. Each calculation can move a value by a
// rounding, and least_squares settles a doubt in favor of the lower rank.
fn check_rank<T: Scalar>(a: Matrix<T>, b: Matrix<T>) {
  lengths = List.filled_by(a.columns(), j => a.column(j).norm_frobenius())
  balanced = Matrix.from_function(a.rows(), a.columns(), (i, j) => a.at(i, j) / lengths[j])
  fit = linalg.least_squares(a, b)
  expect Svd(balanced, F64(a.rows() + 2) * F64.epsilon()).rank() <= fit.rank
  expect fit.rank <= Svd(balanced, F64(a.rows() - 1) * F64.epsilon()).rank()

  // No direction that's too small to count was divided by.
  terms = Matrix.from_function(a.columns(), 1, (j, _) => fit.x.at(j, 0) * lengths[j])
  smallest = max(linalg.singular_values(balanced)[fit.rank - 1], F64(a.rows()) * F64.epsilon())
  expect terms.norm_frobenius() <= 2.0 * b.norm_frobenius() / smallest

  if fit.rank == a.columns() { expect Qr(a).solve(b) == fit }
}

test "least_squares counts the directions that the SVD does, for columns of length 1" (
  columns: Columns,
  seed: u32,
) {
  rows = columns + each(0, 1, 20, 100)
  b = dense(rows, 1, 0.0, 5)
  complex_b = dense(rows, 1, imaginary_unit, 5)
  for share in [0.0, 0.5, 0.9, 1.1, 2.0, 100.0] {
    check_rank(nearly_dependent(rows, columns, share, 0.0, seed), b)
    check_rank(nearly_dependent(rows, columns, share, imaginary_unit, seed), complex_b)
  }
}

test "no fit is worse than zero, even for Kahan's matrix, whose R looks far from singular" {
  size = each(100, 130, 160)
  b = Matrix.from_column(List.filled(size, 1.0))
  check_rank(kahan(size), b)
  expect linalg.least_squares(kahan(size), b).residual_norms[0] <= b.norm_frobenius()
}

test "columns that are only just independent still get QR's answer, with all its digits" {
  a = each(
    dense(9, 3, 0.0, 1).times(Matrix.from_diagonal([1e-13, 1.0, 1e-7])),
    nearly_dependent(9, 3, 5.0, 0.0, 1),
  )
  b = dense(9, 1, 0.0, 2)
  expect linalg.least_squares(a, b) == Qr(a).solve(b)
}
