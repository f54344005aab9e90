// The worked cases of left-out predictions.
import linalg { Complex, Estimate, Matrix, Regression, Scalar }
import random
import ./agreement { is_about }
import ./designs { epoch, fitted, line, readings }
import ./samples { dense, imaginary_unit, turned }

fn check<T: Scalar>(actual: [Estimate<T>?], values: [T], variances: [F64]) {
  expect actual.size == values.size
  for i, estimate in actual { expect is_about(estimate, values[i], variances[i].sqrt()) }
}

fn left_out<T: Scalar>(a: Matrix<T>, b: [T], weights: [F64]? = none) -> List<Estimate<T>?> {
  Regression(a, Matrix.from_column(b), weights).left_out_predictions()
}

test "each row of a line is predicted from the others, for each column of b" {
  regression = Regression(line(4), Matrix<F64>.from_rows([[6, 6], [5, 5], [7, 70], [10, 10]]))
  check(regression.left_out_predictions(), [7.0 / 3.0, 48.0 / 7.0, 8.0, 7.0], [4.9, 0.9, 0.9, 4.9])
  check(
    regression.left_out_predictions(1),
    [70.0 / 3.0, 174.0 / 7.0, 8.0, 91.0],
    [3143.35, 577.35, 577.35, 3143.35],
  )
  expect regression.left_out_predictions(2) fails :out_of_range(_)
}

test "the other rows keep their weights, and a row of weight 0 has no left-out prediction" {
  size = each(1.0, 100.0)
  weights = [1.0, 2.0, 3.0, 4.0, 0.0].map(weight => weight * size)
  predictions = left_out(line(5), [6.0, 5.0, 7.0, 10.0, 1e6], weights)
  check(predictions[..4], [2.2, 6.5, 8.0, 7.5], [3.85, 77.0 / 60.0, 0.55, 3.85])
  expect predictions.size == 5 and predictions[4] is none
}

test "complex rows are predicted from the others" {
  i = imaginary_unit
  a = Matrix.from_function(3, 2, (row, j) => [Complex(1), i * F64(row)][j])
  check(
    left_out(a, [Complex(1), i + 2.0, Complex(6)]),
    [i * 2.0 - 2.0, Complex(3.5), i * 2.0 + 3.0],
    [65.0 / 6.0, 13.0 / 12.0, 65.0 / 6.0],
  )
}

test "with dependent columns, each row is predicted from the rest of its group" {
  a = Matrix<F64>.from_rows([[1, 1, 0], [1, 1, 0], [1, 1, 0], [1, 0, 1], [1, 0, 1]])
  variances = [11.0, 11.0, 11.0, 22.0, 22.0].map(thirds => thirds / 3.0)
  check(left_out(a, [1.0, 2.0, 6.0, 10.0, 14.0]), [4.0, 3.5, 1.5, 14.0, 10.0], variances)
}

test "each of 100,000 readings is predicted by the mean of the rest" {
  b = List.filled_by(100_000, i => [1.0, -1.0][i % 2])
  predictions = left_out(Matrix.from_column(b.map(_ => 1.0)), b)
  check(predictions, b.map(entry => -entry / 99_999.0), b.map(_ => 100_000.0 / 99_999.0.powi(2)))
}

test "a mistyped reading doesn't change its own value, however far off it is" {
  (size, typo) = (each(1.0, 1e-300), each(0.0, 1e18, -1.7e308))
  predictions = left_out(line(4), [6.0 * size, 5.0 * size, typo, 10.0 * size])
  expect predictions[2] is some(estimate) and (estimate.value / size - 8.0).abs() < 1e-14
}

test "a row's own weight changes its prediction only through the noise level" {
  weight = each(5e-324, 1e-40, 1e-20, 1e-9, 1e-7, 1e3, 1e5, 1e12, 1e20)
  b = Matrix.from_column(readings)
  regression = Regression(line(4), b, [weight, 1.0, 1.0, 1.0])
  variance = (regression.noise_level() else never).powi(2) * 7.0 / 3.0
  expect is_about(regression.left_out_predictions()[0], 7.0 / 3.0, variance.sqrt())
}

test "a row that's far from the rest is predicted, even if its leverage rounds to 1" {
  t = each(1e2, 1e3, 1e6, 1e9, 1e18, 1e100)
  a = Matrix.from_rows([[1.0, 1.0], [1.0, 2.0], [1.0, 3.0], [1.0, t]])
  regression = Regression(a, Matrix.from_column(readings))
  variance = (regression.noise_level() else never).powi(2) * (1.0 / 3.0 + (t - 2.0).powi(2) / 2.0)
  expect is_about(regression.left_out_predictions()[3], 5.0 + t / 2.0, variance.sqrt())
}

fn check_heavy_time<T: Scalar>(unit: T) {
  a = turned(Matrix.from_function(4, 2, (i, j) => [1.0, epoch + F64(60 * i)][j]), unit)
  predictions = fitted(a, readings, [1.0, 1.0, 1.0, 1e10]).left_out_predictions()
  expect is_about(predictions[3], T(7), 2.5, digits: 7)
}

test "a heavy row beside Unix times keeps the digits of its left-out prediction" {
  check_heavy_time(0.0)
  check_heavy_time(imaginary_unit)
}

test "a row that the rank left out isn't predicted, though its leverage is 0" {
  a = Matrix<F64>.from_rows([[1, 1], [1, 1], [1, 2]])
  expect left_out(a, [1.0, 3.0, 9.0], [1.0, 1.0, 1e-40])[2] is none
}

test "the only row in its group has no left-out prediction" {
  (usual, lone) =
    each(([1.0, 0.0], [1.0, 1.0]), ([1.0, 1.0], [1.0, 0.0]), ([1.0, 1.0], [1.0, 1.0 + 5e-15]))
  a = Matrix.from_function(3, 2, (i, j) => [usual, usual, lone][i][j])
  predictions = left_out(a, [1.0, 3.0, 2.0])
  expect predictions.map(prediction => prediction is none) == [false, false, true]
}

test "a row that's alone in a column gets no result, and the rows before it keep theirs" {
  a = Matrix<F64>.from_rows([[1, 1, 0], [1, 2, 0], [1, 3, 0], [1, 4, 0], [1, 5, 1]])
  predictions = left_out(a, [6.0, 5.0, 7.0, 10.0, 3.0])
  check(predictions[..4], [7.0 / 3.0, 48.0 / 7.0, 8.0, 7.0], [4.9, 0.9, 0.9, 4.9])
  expect predictions[4] is none
}

test "a far row is predicted, though it shares columns with a row that's alone in another" {
  a = Matrix<F64>.from_rows([[1, 1, 1], [1, 2, 0], [1, 3, 0], [1, 4, 0], [1, 1e6, 0]])
  predictions = left_out(a, [3.0, 6.0, 5.0, 7.0, 10.0])
  expect predictions[0] is none
  expect is_about(predictions[2], 6.5, 0.707105, digits: 5)
  expect is_about(predictions[4], 500_004.5, 707_103.0, digits: 5)
}

test "two rows in a column predict each other, unless one has weight 0" {
  a = Matrix<F64>.from_rows([[1, 1, 1], [1, 2, 0], [1, 3, 0], [1, 4, 0], [1, 5, 1]])
  b = [6.0, 5.0, 7.0, 10.0, 3.0]
  both = left_out(a, b)
  expect is_about(both[0], -7.0, 8.76356, digits: 5) and is_about(both[4], 16.0, 8.76356, digits: 5)

  one = left_out(a, b, [1.0, 1.0, 1.0, 1.0, 0.0])
  expect one[0] is none and one[4] is none
  expect is_about(one[2], 7.5, 0.288675, digits: 5)
}

test "with no degrees of freedom, no row has a left-out prediction" {
  predictions = left_out(line(2), [3.0, 5.0], [each(0.0, 1.0), each(0.0, 1.0)])
  expect predictions.map(prediction => prediction is none) == [true, true]
}

type Design = lone_groups | nearly_square | typos | heavy_rows
type Columns = Int where 2 <= it <= 8
type Digits = Int where 1 <= it <= 16

// Each design has rows whose leverage is near 1, or is 1. `digits` says how far out they are.
fn check_high_leverage<T: Scalar>(
  design: Design,
  columns: Columns,
  digits: Digits,
  is_repeated: Bool,
  seed: u32,
  unit: T,
) {
  var rng = random.new(seed)
  (rows, far) = (if design is :nearly_square { columns + 1 } else { 24 }, 10.0.powi(digits))
  free = dense(rows, columns, unit, seed)
  a = Matrix.from_function(rows, columns + Int(is_repeated), (i, column) => {
    j = column % columns
    group = if i < columns - 1 { i + 1 } else { 0 }
    match design {
      :lone_groups => free.at(0, j) * if j == 0 or j == group { 1.0 } else { -F64(Int(group == 0)) }
      :nearly_square => free.at(i, j) * if i == columns { 0.1.powi(digits / 4) } else { 1.0 }
      :typos => if i == j { T(far) } else { free.at(i, j) }
      :heavy_rows => free.at(i, j) * if i == 0 { far.sqrt() } else { 1.0 }
    }
  })

  (b, weights) = (dense(rows, 1, unit, 5), List.filled_by(rows, _ => 0.5 + rng.float()))
  regression = Regression(a, b, weights)
  for i, prediction in regression.left_out_predictions() {
    if regression.leverages()[i] < 0.999 { continue }

    others = Regression(a, b, List.filled_by(rows, k => if k == i { 0.0 } else { weights[k] }))
    expected = others.predict(a.row(i))[0]
    expect (prediction is none) == (expected is none)
    Estimate { value, standard_error: some(error) } = prediction else continue

    // Without the row, a nearly square matrix is nearly singular, and both answers lose digits.
    (refitted, level) = (expected else never, regression.noise_level() else never)
    rounding = 1e-10 + if design is :nearly_square { 1e-13 * error / level } else { 0.0 }
    expect (value - refitted.value).magnitude() <= rounding * (value.magnitude() + error / level)
    if (refitted.standard_error, others.noise_level()) is (some(other_error), some(noise)) {
      expect (error / level * noise / other_error - 1.0).abs() <= rounding
    }
  }
}

test "a row of high leverage gets what a regression on the other rows gives it" (
  design: Design,
  columns: Columns,
  digits: Digits,
  is_repeated: Bool,
  seed: u32,
) {
  check_high_leverage(design, columns, digits, is_repeated, seed, 0.0)
  check_high_leverage(design, columns, digits, is_repeated, seed, imaginary_unit)
}
