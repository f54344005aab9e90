// A column that repeats another but for rounding costs the fitted rows no predictions.
import linalg { Estimate, Matrix, Regression, Scalar }
import ./samples { has_five_digits, imaginary_unit, turned }

// What a file with this many significant digits would hold.
fn to_digits(number: F64, digits: Int) -> F64 {
  if number == 0.0 { return 0.0 }
  places = digits - 1 - number.abs().log10().floor().to_int_clamped()
  F64.from_decimal((number * 10.0.powi(places)).round().to_int_clamped(), -places)
}

// An intercept, centimetres and inches.
fn lengths(rows: Size, digits: Int) -> Matrix<F64> {
  Matrix.from_function(rows, 3, (i, j) => {
    centimetres = F64(i % 200 + 1)
    [1.0, centimetres, to_digits(centimetres / 2.54, digits)][j]
  })
}

fn fitted<T: Scalar>(a: Matrix<T>, weights: [F64]? = none) -> Regression<T> {
  Regression(a, Matrix.from_function(a.rows(), 1, (i, _) => T(i % 7)), weights)
}

fn check_inches<T: Scalar>(unit: T) {
  a = turned(lengths(1000, 14), unit)
  regression = fitted(a)
  expect regression.rank() == 2 and has_five_digits(regression.coefficient(0), T(2.99994), 0.127014)

  (predictions, left_out) = (regression.predict(a), regression.left_out_predictions())
  expect (predictions + left_out).all(prediction => prediction is not none)
  expect has_five_digits(predictions[26], T(2.99915), 0.102424)
  expect has_five_digits(left_out[26], T(2.99389), 0.102559)
  expect regression.predict(turned(Matrix<F64>.from_rows([[1, 27, 11]]), unit))[0] is none
}

test "every row of centimetres and rounded inches is predicted, and a wrong conversion isn't" {
  expect lengths(1000, 14).at(26, 2) == 10.629921259843
  check_inches(0.0)
  check_inches(imaginary_unit)
}

fn is_same<T: Scalar>(actual: Estimate<T>?, expected: Estimate<T>?) -> Bool {
  Estimate { value, standard_error: some(error) } = expected else return actual is none
  Estimate { value: found, standard_error: some(found_error) } = actual else return false
  (found - value).magnitude() <= 1e-6 * (value.magnitude() + error)
    and (found_error - error).abs() <= 1e-6 * error
}

fn check_last_column_changes_nothing<T: Scalar>(a: Matrix<T>, weights: [F64]? = none) {
  plain = a.block(0, 0, a.rows(), a.columns() - 1)
  (beside, without) = (fitted(a, weights), fitted(plain, weights))
  expect beside.rank() == without.rank()

  expected = without.predict(plain) + without.left_out_predictions()
  for i, prediction in beside.predict(a) + beside.left_out_predictions() {
    expect is_same(prediction, expected[i])
  }
}

test "10,000 rows get the same predictions with a rounded copy as without it" {
  differences = Matrix.from_function(10_000, 3, (i, j) => {
    d = F64(i % 97 + 1) / 10.0
    [1.0, d, (F64(i) + d) - F64(i)][j]
  })

  a = each(lengths(10_000, 12), differences)
  check_last_column_changes_nothing(a)
  check_last_column_changes_nothing(turned(a, imaginary_unit))
}
