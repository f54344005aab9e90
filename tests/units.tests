// A fit doesn't depend on the units of its columns.
import linalg { Complex, Fit, Matrix, Qr, Scalar, Svd }
import ./samples { imaginary_unit }

// Multiplies each column by 2 to its own exponent.
fn in_units<T: Scalar>(a: Matrix<T>, exponents: [Int]) -> Matrix<T> {
  Matrix.from_function(a.rows(), a.columns(), (i, j) => a.at(i, j).times_power_of_two(exponents[j]))
}

fn agrees<T: Scalar>(actual: T, expected: T, digits: Int = 9) -> Bool {
  (actual - expected).magnitude() <= 10.0.powi(-digits) * expected.magnitude()
}

fn has_answer<T: Scalar>(fit: Fit<T>, expected: [T], digits: Int = 9) -> Bool {
  x = fit.x.entries()
  x.size == expected.size
    and List.filled_by(x.size, j => j).all(j => agrees(x[j], expected[j], digits))
}

// The fit of independent columns, which a kept Qr has to give too.
fn only_fit<T: Scalar>(a: Matrix<T>, b: Matrix<T>) -> Fit<T> {
  fit = linalg.least_squares(a, b)
  expect fit.rank == a.columns() and Qr(a).solve(b) == fit
  fit
}

const readings = [6.0, 5.0, 7.0, 10.0]

test "a line is fitted to a day of Unix times" {
  a = Matrix.from_function(86_400, 2, (i, j) => if j == 0 { 1.0 } else { F64(1_700_000_000 + i) })
  fit = only_fit(a, Matrix.from_function(86_400, 1, (i, _) => 20.0 + F64(i) / 8192.0))
  expect has_answer(fit, [-207499.53125, 1.0 / 8192.0]) and fit.residual_norms[0] < 1e-6
}

test "a huge column doesn't hide a column of ones, except from Svd" {
  a = Matrix.from_function(4, 2, (i, j) => if j == 0 { 1.0 } else { F64(i + 1) * 1e15 })
  fit = only_fit(a, Matrix.from_column(readings))
  expect has_answer(fit, [3.5, 1.4e-15]) and agrees(fit.residual_norms[0], 4.2.sqrt())
  expect Svd(a).rank() == 1
}

test "a tiny complex column counts" {
  a = Matrix.from_function(4, 2, (i, j) => [Complex(1), imaginary_unit * F64(i + 1) * 1e-20][j])
  fit = only_fit(a, Matrix.from_column(readings.map(reading => Complex(reading))))
  expect has_answer(fit, [Complex(3.5), imaginary_unit * -1.4e20])
  expect agrees(fit.residual_norms[0], 4.2.sqrt())
}

test "a cubic in the year is fitted" {
  a = Matrix.from_function(75, 4, (i, j) => F64((1950 + i).pow(j)))
  fit = only_fit(a, Matrix.from_function(75, 1, (i, _) => F64((1950 + i - 1987).pow(3))))
  expect has_answer(fit, [-7845011803.0, 11844507.0, -5961.0, 1.0], digits: 6)
  expect fit.residual_norms[0] < 0.01
}

test "dependent columns still count beside a huge one" {
  a = Matrix<F64>.from_rows([[1, 1, 0, 1e18], [1, 0, 1, 2e18], [1, 1, 0, 3e18], [1, 0, 1, 4e18]])
  fit = linalg.least_squares(a, Matrix.from_column(readings))
  x = fit.x.entries()
  expect fit.rank == 3 and agrees(fit.residual_norms[0], 2.0)
  expect agrees(x[0] + x[1], 3.5) and agrees(x[0] + x[2], 3.0) and agrees(x[3], 1.5e-18)
}

test "dependent columns have the same rank and residual in other units" {
  a = Matrix<F64>.from_rows([[2, -1, -4], [-34, -37, -12], [4, 25, 32]])
  b = Matrix.from_column([1.0, 2.0, 3.0])
  fit = linalg.least_squares(a, b)
  expect fit.rank == 2 and fit.residual_norms[0].is_near(1.59200589, 5e-9)
  expect has_answer(fit, [-0.0855761144, -0.00479889180, 0.100653045], digits: 8)

  rescaled = linalg.least_squares(in_units(a, [0, 70, -70]), b)
  expect rescaled.rank == 2 and agrees(rescaled.residual_norms[0], fit.residual_norms[0])
}

test "comparable columns get the shortest x, and a column of zeros never counts" {
  wide = linalg.least_squares(Matrix<F64>.from_rows([[1, 2]]), Matrix.from_column([5.0]))
  expect wide.rank == 1 and has_answer(wide, [1.0, 2.0])

  (a, b) = (Matrix<F64>.from_rows([[1, 0], [1, 0]]), Matrix.from_column([1.0, 3.0]))
  fit = linalg.least_squares(a, b)
  expect fit.rank == 1 and has_answer(fit, [2.0, 0.0]) and agrees(fit.residual_norms[0], 2.0.sqrt())
  expect Qr(a).solve(b) fails :rank_deficient(1)
}
