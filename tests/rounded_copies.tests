// A column that repeats another but for rounding costs the fitted rows no predictions.
import linalg { Estimate, Matrix, Regression, Scalar }
import math
import random
import ./agreement { estimates_agree, is_about }
import ./designs { epoch, fitted, predicted }
import ./samples { Sample, imaginary_unit, turned, turned_row }

// What a file with this many significant digits would hold.
fn to_digits(number: F64, digits: Int) -> F64 {
  if number == 0.0 { return 0.0 }
  places = digits - 1 - number.abs().log10().floor().to_int_clamped()
  F64.from_decimal((number * 10.0.powi(places)).round().to_int_clamped(), -places)
}

// An intercept, centimetres and inches.
fn lengths(rows: Size, digits: Int) -> Matrix<F64> {
  Matrix.from_function(rows, 3, (i, j) => {
    centimetres = F64(i % 200 + 1)
    [1.0, centimetres, to_digits(centimetres / 2.54, digits)][j]
  })
}

fn check_inches<T: Scalar>(unit: T) {
  a = turned(lengths(1000, 14), unit)
  regression = fitted(a)
  expect regression.rank() == 2
    and is_about(regression.coefficient(0), T(2.99994), 0.127014, digits: 5)

  (predictions, left_out) = (regression.predict(a), regression.left_out_predictions())
  expect (predictions + left_out).all(prediction => prediction is not none)
  expect is_about(predictions[26], T(2.99915), 0.102424, digits: 5)
  expect is_about(left_out[26], T(2.99389), 0.102559, digits: 5)
  expect regression.predict(turned(Matrix<F64>.from_rows([[1, 27, 11]]), unit))[0] is none
}

test "every row of centimetres and rounded inches is predicted, and a wrong conversion isn't" {
  expect lengths(1000, 14).at(26, 2) == 10.629921259843
  check_inches(0.0)
  check_inches(imaginary_unit)
}

fn check_new_lengths<T: Scalar>(unit: T) {
  regression = fitted(turned(lengths(1000, 14), unit))
  within = predicted(regression, turned_row([1.0, 200.0, 78.740157480315], unit))
  expect is_about(within, T(2.99409), 0.126065, digits: 5)

  too_far_outright = [1.0, 200.0, 78.740157480319]
  too_far_as_a_share = [1e-12, 27e-12, 10.63e-12]
  too_far_both_ways = [1.0, 27.0, 10.629921259853]
  for row in [too_far_outright, too_far_as_a_share, too_far_both_ways] {
    expect predicted(regression, turned_row(row, unit)) is none
  }
}

test "a new row may only miss as the fitted rows do, both outright and as a share of its terms" {
  check_new_lengths(0.0)
  check_new_lengths(imaginary_unit)
}

// Only the last row has a third length.
fn check_third_length<T: Scalar>(unit: T) {
  a = turned(
    Matrix.from_function(101, 3, (i, j) => {
      centimetres = if i == 100 { 50.0 } else { [10.0, 27.0][i % 2] }
      [1.0, centimetres, to_digits(centimetres / 2.54, 14)][j]
    }),
    unit,
  )

  for regression in [fitted(a), fitted(a.block(0, 0, 101, 2))] {
    expect is_about(regression.coefficient(0), T(2.98902), 0.466059, digits: 5)
    expect is_about(regression.left_out_predictions()[100], T(2.98706), 0.776926, digits: 5)
  }

  two_lengths = fitted(a.block(0, 0, 100, 3))
  expect two_lengths.coefficient(0) is none
  expect is_about(two_lengths.predict(a.row(0))[0], T(2.94), 0.287402, digits: 5)
}

test "a line fits the rounding of two lengths, which costs the intercept, but not of three" {
  check_third_length(0.0)
  check_third_length(imaginary_unit)
}

// A value can be near zero, so it's judged beside its standard error too.
fn is_unchanged<T: Scalar>(actual: Estimate<T>?, expected: Estimate<T>?) -> Bool {
  error = expected?.standard_error else return actual is none
  estimates_agree(actual, expected, digits: 6, value_floor: error)
}

fn check_last_column_changes_nothing<T: Scalar>(a: Matrix<T>, weights: [F64]? = none) {
  plain = a.block(0, 0, a.rows(), a.columns() - 1)
  (beside, without) = (fitted(a, weights: weights), fitted(plain, weights: weights))
  expect beside.rank() == without.rank()

  (expected, left_out) = (without.predict(plain), without.left_out_predictions())
  for i, prediction in beside.predict(a) { expect is_unchanged(prediction, expected[i]) }
  for i, prediction in beside.left_out_predictions() {
    if is_unchanged(prediction, left_out[i]) { continue }

    // Without a row that's far larger than the rest, the rounding can count as a column of its own.
    rest =
      List.filled_by(a.rows(), k => if k == i { 0.0 } else { weights.map(all => all[k]) else 1.0 })
    expect prediction is not none and fitted(a, weights: rest).rank() > beside.rank()
  }
}

test "10,000 rows get the same predictions with a rounded copy as without it" {
  differences = Matrix.from_function(10_000, 3, (i, j) => {
    d = F64(i % 97 + 1) / 10.0
    [1.0, d, (F64(i) + d) - F64(i)][j]
  })

  a = each(lengths(10_000, 12), differences)
  check_last_column_changes_nothing(a)
  check_last_column_changes_nothing(turned(a, imaginary_unit))
}

type Values = even | normal | skewed | few_levels | wave
type Rounding = last_bit | digits | places | by_an_offset
type Company = nothing | intercept | groups | unix_time

data Problem { values: Values, rounding: Rounding, company: Company, is_weighted: Bool, seed: u32 }

// The last column is a rounded copy of the one before it.
fn Problem.design(self, rows: Size) -> Matrix<F64> {
  var rng = random.new(@seed)
  digits = 13 + rng.below(3)
  Matrix.from_rows(List.filled_by(rows, i => {
    value = match @values {
      :even => 100.0 * rng.float()
      :normal => rng.normal()
      :skewed => (2.0 * rng.normal()).exp()
      // Each comes at least twice. The other rows may not determine a level that's there just once.
      :few_levels => F64(1 + i % 5)
      // Where this should be zero, it's all rounding. With no company, the limit of 1e-4 applies.
      :wave => (F64(i) * math.pi / 6.0 + if @company is :nothing { 0.1 } else { 0.0 }).sin()
    }

    rounded = match @rounding {
      :last_bit => value / 2.54
      :digits => to_digits(value / 2.54, digits)
      :places => (value / 2.54).round_to(digits)
      :by_an_offset => (F64(i) + value) - F64(i)
    }

    others: List<F64> = match @company {
      :nothing => []
      :intercept => [1.0]
      :groups => [1.0, F64(i % 2), F64(1 - i % 2)]
      :unix_time => [1.0, F64(1_700_000_000 + 86_400 * i)]
    }

    others + [value, rounded]
  }))
}

test "a rounded copy that leaves the rank as it was changes no row's predictions" (
  problem: Problem,
) {
  var rng = random.new(problem.seed)
  a = problem.design([12, 60, 400][rng.below(3)])
  weights = List.filled_by(a.rows(), _ => if problem.is_weighted { 0.1 + rng.float() } else { 1.0 })

  // The copy's rounding may be coarse enough to count as a column of its own.
  rank = fitted(a.block(0, 0, a.rows(), a.columns() - 1)).rank()
  complex = turned(a, imaginary_unit)
  if fitted(a).rank() == rank and fitted(a, weights: weights).rank() == rank {
    check_last_column_changes_nothing(a, weights)
  }

  if fitted(complex).rank() == rank and fitted(complex, weights: weights).rank() == rank {
    check_last_column_changes_nothing(complex, weights)
  }
}

fn check_twins<T: Scalar>(once: Matrix<T>, weights: [F64]) {
  a = Matrix.from_function(2 * once.rows(), once.columns(), (i, j) => once.at(i / 2, j))
  regression = fitted(a, weights: weights)
  expect regression.predict(a).all(prediction => prediction is not none)
  expect regression.left_out_predictions().all(prediction => prediction is not none)
}

test "a fitted row gets a prediction, and a left-out one if another equals it" (sample: Sample) {
  // These have rows that the rank leaves out, which miss by over 1e-4 of their length.
  if sample.kind is :graded | :scattered { return }

  var rng = random.new(sample.seed)
  weights = List.filled_by(2 * sample.rows, _ => 2.0.powi(rng.below(21)))
  check_twins(sample.real(), weights)
  check_twins(sample.complex(), weights)
}

// All of the slots are a second long, but for the first few.
fn check_odd_slots<T: Scalar>(odd: Int, start: Int, unit: T) {
  slots = Matrix.from_function(20_000, 3, (i, j) => {
    (time, length) = if i < odd { (start, 2) } else { (i, 1) }
    [1.0, F64(1_700_000_000 + time), F64(1_700_000_000 + time + length)][j]
  })

  a = turned(slots, unit)
  regression = fitted(a)
  expect regression.rank() == 2 and regression.predict(a).all(prediction => prediction is not none)
  for i, prediction in regression.left_out_predictions() {
    expect (prediction is none) == (i == 0 and odd == 1)
  }
}

test "a row that alone breaks a dependence is predicted, but not by the other rows" {
  (odd, start) = (each(1, 2), each(10_000, 3_000_000))
  check_odd_slots(odd, start, 0.0)
  check_odd_slots(odd, start, imaginary_unit)
}

// Slot 10,000 is a second too long, and slot 5,000 is too long by `other_miss`.
fn check_two_long_slots<T: Scalar>(other_miss: F64, is_odd: Bool, unit: T) {
  slots = Matrix.from_function(20_000, 3, (i, j) => {
    miss = if i == 10_000 { 1.0 } else if i == 5000 { other_miss } else { 0.0 }
    [1.0, epoch + F64(i), epoch + F64(i + 1) + miss][j]
  })

  a = turned(slots, unit)
  regression = fitted(a)
  expect regression.rank() == 2
  expect is_about(regression.predict(a.row(10_000))[0], T(2.99985), 0.0141433, digits: 5)

  left_out = regression.left_out_predictions()
  for i, prediction in left_out { expect (prediction is none) == (is_odd and i == 10_000) }
  expect is_odd or is_about(left_out[10_000], T(2.99980), 0.0141436, digits: 5)
}

test "a row loses its left-out prediction if it misses by 1,000 times as much as the others" {
  (other_miss, is_odd) = each((1.0 / 128.0, false), (1.0 / 8192.0, true))
  check_two_long_slots(other_miss, is_odd, 0.0)
  check_two_long_slots(other_miss, is_odd, imaginary_unit)
}

test "equal rows predict each other, even where the rank would fall without one" {
  gap = F64(each(1..120)) * F64.epsilon()
  a = Matrix.from_function(20, 2, (i, j) => if i < 2 and j == 1 { 1.0 + gap } else { 1.0 })
  left_out = fitted(a, weights: List.filled_by(20, i => if i == 0 { 2.0 } else { 1.0 }))
    .left_out_predictions()
  expect left_out.all(prediction => prediction is not none)
}
