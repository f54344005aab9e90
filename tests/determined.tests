// What a regression calls determined, where that's hard to tell.
import linalg { Estimate, Matrix, Regression, Scalar }
import random
import ./agreement { is_about }
import ./designs { determined, fitted, two_groups }
import ./samples { imaginary_unit }

test "a column with a tiny part in a dependence isn't determined, however many rows there are" {
  // The columns are a start and an end in milliseconds, the time between them, and something else.
  var rng = random.new(1)
  rows = List.filled_by(each(10, 100_000), i => {
    (start, duration) = (F64(1_700_000_000_000 + 50_000 * i), F64(rng.below(10)))
    copy [start, start + duration, duration, rng.normal()][..]
  })

  expect determined(fitted(Matrix.from_rows(rows))) == [false, false, false, true]
}

test "a repeated intercept doesn't cost a polynomial in the year its other coefficients" {
  degree = each(1..5)
  a = Matrix.from_function(75, degree + 2, (i, j) => F64((1950 + i).pow(max(j - 1, 0))))
  expect determined(fitted(a)) == List.filled_by(degree + 2, j => j >= 2)
}

test "a polynomial whose rank is in doubt has no coefficient that's determined" {
  degree = each(8..14)
  a = Matrix.from_function(75, degree + 1, (i, j) => F64(1950 + i).powi(j))
  expect determined(fitted(a)) == List.filled(degree + 1, false)
}

test "columns that are dependent only to within the rank's tolerance don't cost the rest" {
  var rng = random.new(1)
  rows = List.filled_by(10_000, _ => {
    (first, second) = (rng.normal(), rng.normal())
    copy [first, second, first + second + 1e-12 * rng.normal(), rng.normal()][..]
  })

  expect determined(fitted(Matrix.from_rows(rows))) == [false, false, false, true]
}

test "a very heavy row doesn't hide that the other group's column is dependent" {
  weights = [each(1e10, 1e20, 1e30, 1e40, 1e300), 1.0, 1.0, 1.0]
  expect determined(fitted(two_groups(), weights: weights))[..3] == [false, false, false]
}

test "weights may make up for rows of very different sizes" {
  size = 2.0.powi(each(20, 40, 45, 50, 60, 200))
  a = Matrix.from_function(4, 4, (i, j) => two_groups().at(i, j) * if i == 0 { size } else { 1.0 })
  expect determined(fitted(a, weights: [size.powi(-2), 1.0, 1.0, 1.0]))
    == [false, false, false, true]
}

test "a negligible column isn't determined, and nor is one that it depends on" {
  a = Matrix.from_rows([[1.0, 1e-290, 0.0], [2.0, 2e-290, 1.0], [4.0, 4e-290, 1.0]])
  expect determined(fitted(a)) == [false, false, true]
}

test "nothing is determined if the fit has left out something real" {
  // Without the second column, the last coefficient would take over part of its job.
  a = Matrix<F64>.from_rows([[1, 1, 0], [1, 2, 1], [1, 3, 0], [1, 4, 1]])
  expect determined(fitted(a, weights: [1e20, 1.0, 1.0, 1.0])) == [true, true, true]
  expect determined(fitted(a, weights: [1e40, 1.0, 1.0, 1.0])) == [false, false, false]

  negligible = a.times(Matrix.from_diagonal([1.0, 1e-290, 1.0]))
  expect determined(fitted(negligible)) == [false, false, false]
}

test "a huge entry for a determined coefficient doesn't hide that a row isn't determined" {
  slope = each(5.0, 1e20, 1e300)
  rows =
    Matrix.from_rows([[1.0, 1.0, 0.0, slope], [1.0, 0.0, 0.0, slope], [1.0, 1.0, 1e-12, slope]])
  predictions = Regression(two_groups(), Matrix<F64>.zeros(4, 1)).predict(rows)
  expect predictions.map(prediction => prediction is not none) == [true, false, false]
}

test "a copy in other units doesn't cost the intercept, even with few rows to spare" {
  var rng = random.new(each(0..50))
  lengths = List.filled_by(each(4, 6, 20), _ => 100.0 * rng.float())
  a = Matrix.from_function(lengths.size, 3, (i, j) => [1.0, lengths[i], lengths[i] / 2.54][j])
  expect determined(fitted(a)) == [true, false, false]
}

// The last row is far smaller than the others, and is off their line by `ratio`. So its value
// depends a little on which x is shortest, and both columns need the same complex factor.
fn predict_tiny_row<T: Scalar>(ratio: F64, unit: T) -> Estimate<T>? {
  rows = [[1.0, 1.0], [2.0, 2.0], [3.0, 3.0], [1e-20, ratio * 1e-20]]
  a = Matrix.from_function(4, 2, (i, j) => (T(1) + unit) * rows[i][j])
  fitted(a, [6.0, 5.0, 7.0, 0.0]).predict(a)[3]
}

fn check_tiny_row<T: Scalar>(unit: T) {
  expect is_about(predict_tiny_row(1.0001, unit), T(2.64299e-20), 5.39301e-21, digits: 5)
  expect predict_tiny_row(1.0003, unit) is none
}

test "not even a fitted row may miss by over 1e-4 of its length" {
  check_tiny_row(0.0)
  check_tiny_row(imaginary_unit)
}
