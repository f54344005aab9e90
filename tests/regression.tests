// The worked cases of a regression, and its errors.
import linalg { Complex, Matrix, Regression, Scalar }
import ./agreement { agrees, all_agree, is_about }
import ./designs { determined, line, predicted, readings, two_groups }
import ./samples { imaginary_unit }

// The covariances of two coefficients, row after row, leaving out any that's absent.
fn covariances<T: Scalar>(regression: Regression<T>, column: Int = 0) -> List<T> {
  [(0, 0), (0, 1), (1, 0), (1, 1)].filter_map(((i, j)) => regression.covariance(i, j, column))
}

test "a line is fitted to each column of b" {
  b = Matrix.from_function(4, 2, (i, j) => readings[i] * [1.0, 10.0][j])
  regression = Regression(line(4), b)
  expect regression.rank() == 2 and regression.degrees_of_freedom() == 2
  expect all_agree(regression.leverages(), [0.7, 0.3, 0.3, 0.7])

  (column, size) = each((0, 1.0), (1, 10.0))
  expect all_agree(regression.fit().x.column(column).entries(), [3.5 * size, 1.4 * size])
  expect all_agree(regression.residuals(column), [1.1, -1.3, -0.7, 0.9].map(miss => miss * size))
  expect agrees(regression.noise_level(column), 2.1.sqrt() * size)
  expect is_about(regression.coefficient(0, column), 3.5 * size, 3.15.sqrt() * size)
  expect is_about(regression.coefficient(1, column), 1.4 * size, 0.42.sqrt() * size)
  expect is_about(predicted(regression, [1.0, 5.0], column), 10.5 * size, 3.15.sqrt() * size)

  expected = [3.15, -1.05, -1.05, 0.42].map(entry => entry * size * size)
  expect all_agree(covariances(regression, column), expected)
}

test "weights count in proportion, and a row of weight 0 doesn't count" {
  size = each(1.0, 100.0)
  b = Matrix.from_column([6.0, 5.0, 7.0, 10.0, 1e6])
  regression = Regression(line(5), b, [1.0, 2.0, 3.0, 4.0, 0.0].map(weight => weight * size))
  expect all_agree(regression.fit().x.entries(), [2.3, 1.8])
  expect all_agree(regression.residuals(), [1.9, -0.9, -0.7, 0.5, 999988.7])
  expect regression.degrees_of_freedom() == 2
    and agrees(regression.noise_level(), (3.85 * size).sqrt())
  expect all_agree(regression.leverages(), [0.5, 0.4, 0.3, 0.8, 0.0])
  expect all_agree(covariances(regression), [3.85, -1.155, -1.155, 0.385])
  expect is_about(predicted(regression, [1.0, 5.0]), 11.3, 1.925.sqrt())
}

test "a complex line is fitted" {
  i = imaginary_unit
  a = Matrix.from_function(3, 2, (row, j) => [Complex(1), i * F64(row)][j])
  regression = Regression(a, Matrix.from_column([Complex(1), i + 2.0, Complex(6)]))
  expect all_agree(regression.fit().x.entries(), [i / 3.0 + 0.5, i * -2.5])
  expect regression.degrees_of_freedom() == 1
    and agrees(regression.noise_level(), (13.0 / 6.0).sqrt())
  expect all_agree(regression.leverages(), [5.0 / 6.0, 1.0 / 3.0, 5.0 / 6.0])

  expected = [Complex(65.0 / 36.0), i * -13.0 / 12.0, i * 13.0 / 12.0, Complex(13.0 / 12.0)]
  expect all_agree(covariances(regression), expected)
  expect is_about(predicted(regression, [Complex(1), i * 3.0]), i / 3.0 + 8.0, (91.0 / 18.0).sqrt())
}

test "dependent columns don't cost the results for a huge one" {
  regression = Regression(two_groups(step: 1e18), Matrix.from_column(readings))
  expect regression.rank() == 3 and regression.degrees_of_freedom() == 1
  expect agrees(regression.noise_level(), 2.0) and all_agree(regression.leverages(), [0.75; 4])
  expect determined(regression) == [false, false, false, true]
  expect is_about(regression.coefficient(3), 1.5e-18, 1e-18)
    and agrees(regression.covariance(3, 3), 1e-36)

  predictions = regression.predict(Matrix<F64>.from_rows([[1, 1, 0, 5e18], [1, 0, 0, 5e18]]))
  expect is_about(predictions[0], 11.0, 11.0.sqrt()) and predictions[1] is none

  other = each(0..3)
  expect regression.coefficient(other) is none and regression.rounding_error(other) is none
  expect regression.rounding_error(3) is some(error) and error < 1e-13 * 1.5e-18
  expect regression.covariance(other, 3) is none and regression.covariance(3, other) is none
}

test "a cubic in the year keeps its digits" {
  a = Matrix.from_function(75, 4, (i, j) => F64((1950 + i).pow(j)))
  b = Matrix.from_function(75, 1, (i, _) => F64((1950 + i - 1987).pow(3) + [1000, -1000][i % 2]))
  regression = Regression(a, b)
  x = regression.fit().x.entries()
  expect all_agree(x, [-7844730864.54, 11844224.2033, -5960.92883829, 1.0], digits: 6)
  expect agrees(regression.noise_level(), 1027.23452, digits: 6)
  for j, error in [116841109.0, 176428.963, 88.7965967, 0.0148961828] {
    expect is_about(regression.coefficient(j), x[j], error, digits: 6)
  }

  next_year = predicted(regression, [0, 1, 2, 3].map(power => 2025.0.powi(power)))
  expect is_about(next_year, 54954.7397, 499.206912, digits: 6)

  // These are the nearest floats to the exact fractions.
  for j, exact in [-7844730864.540651, 11844224.2033446, -5960.928838285003, 1.0] {
    expect regression.rounding_error(j) is some(error)
      and (x[j] - exact).abs() <= error < 1e-5 * exact.abs()
  }
}

test "a row of weight 0 determines nothing" {
  a = Matrix<F64>.from_rows([[1, 0], [1, 0], [1, 1]])
  regression = Regression(a, Matrix.from_column([1.0, 3.0, 9.0]), [1.0, 1.0, 0.0])
  expect regression.rank() == 1 and all_agree(regression.fit().x.entries(), [2.0, 0.0])
  expect all_agree(regression.residuals(), [-1.0, 1.0, 7.0])
  expect all_agree(regression.leverages(), [0.5, 0.5, 0.0])
  expect determined(regression) == [true, false]
  expect is_about(regression.coefficient(0), 2.0, 1.0) and regression.coefficient(1) is none
  expect is_about(predicted(regression, [1.0, 0.0]), 2.0, 1.0)
  expect predicted(regression, [1.0, each(1.0, 5e-324)]) is none
}

test "with no degrees of freedom, only the noise is unknown" {
  regression = Regression(line(2), Matrix.from_column([3.0, 5.0]))
  expect all_agree(regression.fit().x.entries(), [1.0, 2.0])
  expect all_agree(regression.leverages(), [1.0, 1.0])
  expect determined(regression) == [true, true]
  expect regression.degrees_of_freedom() == 0 and regression.noise_level() is none
  expect covariances(regression).is_empty()

  slope = regression.coefficient(1)
  expect agrees(slope?.value, 2.0) and slope?.standard_error is none

  next = predicted(regression, [1.0, 3.0])
  expect agrees(next?.value, 7.0) and next?.standard_error is none
}

test "with no positive weight, nothing is known" {
  regression = Regression(line(2), Matrix.from_column([3.0, 5.0]), [0.0, each(0.0, -0.0)])
  expect regression.rank() == 0 and regression.degrees_of_freedom() == 0
  expect regression.fit().x.entries() == [0.0, 0.0] and regression.residuals() == [3.0, 5.0]
  expect regression.noise_level() is none and regression.leverages() == [0.0, 0.0]
  expect determined(regression) == [false, false]
  expect predicted(regression, [1.0, 1.0]) is none
    and predicted(regression, [0.0, 0.0])?.value == 0.0
}

test "a bad weight is an error that names its row" {
  (a, b) = (line(4), Matrix.from_column(readings))
  expect Regression(a, b, [1.0, 1.0, -1.0, 1.0]) fails :bad_weight(2)
  expect Regression(a, b, [1.0, F64.nan(), 1.0, 1.0]) fails :bad_weight(1)
  expect Regression(a, b, [F64.infinity(), 1.0, 1.0, -5e-324]) fails :bad_weight(0)
}

test "mismatched sizes are errors" {
  (a, b) = (line(4), Matrix.from_column(readings))
  expect Regression(a, b, [1.0, 1.0, 1.0]) fails :shape_mismatch(_, _)
  expect Regression(a, b, [1.0, 1.0, 1.0, 1.0, 0.0]) fails :shape_mismatch(_, _)
  expect Regression(line(5), b) fails :shape_mismatch(_, _)
  expect predicted(Regression(a, b), [1.0, 5.0, 0.0]) fails :shape_mismatch(_, _)
}

test "asking about a column or a coefficient that isn't there is an error" {
  regression = Regression(line(4), Matrix.from_column(readings))
  column = each(-1, 1)
  expect regression.column_fit(column) fails :out_of_range(_)
  expect regression.residuals(column) fails :out_of_range(_)
  expect regression.noise_level(column) fails :out_of_range(_)
  expect regression.coefficient(0, column) fails :out_of_range(_)
  expect regression.covariance(0, 0, column) fails :out_of_range(_)
  expect regression.rounding_error(0, column) fails :out_of_range(_)
  expect regression.predict(line(1), column) fails :out_of_range(_)
  expect regression.left_out_predictions(column) fails :out_of_range(_)

  coefficient = each(-1, 2)
  expect regression.is_determined(coefficient) fails :out_of_range(_)
  expect regression.coefficient(coefficient) fails :out_of_range(_)
  expect regression.rounding_error(coefficient) fails :out_of_range(_)
  expect regression.covariance(coefficient, 0) fails :out_of_range(_)
  expect regression.covariance(0, coefficient) fails :out_of_range(_)
}

test "the weighted problem needn't fit in floats" {
  (size, weight) = each((1e300, 1e300), (1e-300, 1e-300), (1e300, 5e-324), (1e-300, 1.7e308))
  (a, b) = (line(4).scaled(size), Matrix.from_column(readings).scaled(size))
  regression = Regression(a, b, List.filled(4, weight))
  expect all_agree(regression.fit().x.entries(), [3.5, 1.4])
  expect agrees(regression.residuals()[0], 1.1 * size)
  expect all_agree(covariances(regression), [3.15, -1.05, -1.05, 0.42])
}

test "a coefficient that's too large costs no other result" {
  a = Matrix.from_function(4, 2, (i, j) => [1.0, F64(i + 1) * 1e-100][j])
  b = Matrix.from_function(4, 2, (i, j) => readings[i] * [1e250, 1.0][j])
  regression = Regression(a, b)
  expect regression.fit() fails :overflow
  expect regression.column_fit(0) fails :overflow
  expect regression.column_fit(1) == linalg.least_squares(a, b.column(1))
  expect regression.condition() == regression.column_fit(1).condition
  expect all_agree(regression.residuals(0), [1.1e250, -1.3e250, -0.7e250, 0.9e250])
  expect agrees(regression.noise_level(0), 2.1.sqrt() * 1e250)
  expect is_about(regression.coefficient(0, 0), 3.5e250, 3.15.sqrt() * 1e250)
  expect regression.coefficient(1, 0)?.value == F64.infinity()
  expect regression.rounding_error(1, 0) == F64.infinity()
  expect regression.covariance(0, 1, 0) == -F64.infinity()

  predictions = regression.predict(Matrix.from_rows([[1.0, 1.0], [1.0, 5e-100]]), 0)
  expect predictions[0]?.value == F64.infinity()
  expect is_about(predictions[1], 10.5e250, 3.15.sqrt() * 1e250)
}

test "a coefficient that's too small shows in the backward error" {
  (a, b) = (Matrix.from_column([1e300]), Matrix.from_column([1e-300]))
  fit = Regression(a, b).fit()
  expect fit == linalg.least_squares(a, b) and fit.backward_error > 0.5
}

test "b may span the whole range of floats" {
  b = Matrix.from_column([1e300, 1e-300])
  expect Regression(Matrix<F64>.identity(2), b).fit().x == b

  // least_squares overflows on the way to this answer.
  x = Regression(Matrix.from_diagonal([1e290, 1e300]), b).fit().x
  expect all_agree(x.entries(), [1e10, 0.0])
}

test "each row of weight 0 gets its own residual, however large or small" {
  a = Matrix<F64>.from_rows([
    [1, 0, 0],
    [0, 1, 0],
    [1e308, 1e308, 0],
    [1e308, -1e308, 0],
    [1e-300, 0, 1e308],
  ])
  b = Matrix.from_column([4.0, 4.0, 0.0, 0.0, 5e-300])
  residuals = Regression(a, b, [1.0, 1.0, 0.0, 0.0, 0.0]).residuals()
  expect residuals[..4] == [0.0, 0.0, -F64.infinity(), 0.0] and agrees(residuals[4], 1e-300)
}

test "the rounding in a very heavy row's residual isn't taken for noise" {
  // The first row fixes x at a third, which no float is.
  (a, b) = (Matrix.from_column([3.0, 3.0, 3.0]), Matrix.from_column([1.0, 0.0, 2.0]))
  expect agrees(Regression(a, b, [2.0.powi(120), 1.0, 1.0]).noise_level(), 1.0)
}
