// The rules that a regression keeps for any matrix and weights.
import linalg { Estimate, Matrix, Regression, Scalar }
import random
import ./samples { Kind, Sample, Side, dense, imaginary_unit, in_units }

// How many powers of two a positive weight may be from 1.
table Unevenness | reach: Int {
  even           | 0
  slight         | 3
  great          | 40
}

// About a fifth of them are 0.
fn draw_weights(rows: Size, unevenness: Unevenness, seed: u32) -> List<F64> {
  var rng = random.new(seed)
  reach = unevenness.reach
  List.filled_by(rows, _ => {
    if rng.chance(0.2) { return 0.0 }
    if reach == 0 { 1.0 } else { (0.5 + rng.float()).ldexp(rng.below(2 * reach + 1) - reach) }
  })
}

fn weighted<T: Scalar>(a: Matrix<T>, weights: [F64]) -> Matrix<T> {
  rows = List.filled_by(a.rows(), i => i).filter(i => weights[i] > 0.0)
  Matrix.from_function(rows.size, a.columns(), (i, j) => a.at(rows[i], j) * weights[rows[i]].sqrt())
}

fn check_fit<T: Scalar>(sample: Sample, unit: T, weights: [F64]) {
  (a, b) = (sample.matrix(sample.rows, sample.columns, unit), dense(sample.rows, 2, unit, 5))
  regression = Regression(a, b, weights)
  (weighted_a, weighted_b) = (weighted(a, weights), weighted(b, weights))
  fit = linalg.least_squares(weighted_a, weighted_b) catch :overflow {
    expect regression.fit() fails :overflow
    return
  }

  expect regression.fit() == fit
  expect regression.column_fit(1) == linalg.least_squares(weighted_a, weighted_b.column(1))
  expect regression.rank() == fit.rank and regression.condition() == fit.condition
  expect regression.degrees_of_freedom() == weights.count(weight => weight > 0.0) - fit.rank

  for i, miss in regression.residuals(1) {
    terms = List.filled_by(a.columns(), j => a.at(i, j) * fit.x.at(j, 1))
    var plain = b.at(i, 1), size = b.at(i, 1).magnitude()
    for term in terms { (plain, size) = (plain - term, size + term.magnitude()) }
    expect (miss - plain).magnitude() <= 16.0 * F64.epsilon() * size
  }
}

test "the fit is least_squares's for the weighted problem, and has these residuals" (
  sample: Sample,
  unevenness: Unevenness,
) {
  // A tiny matrix gets large weights, or this test's own products would lose digits to underflow.
  lift = if sample.scale is :tiny { 200 } else { 0 }
  weights = draw_weights(sample.rows, unevenness, sample.seed).map(weight => weight.ldexp(lift))
  check_fit(sample, 0.0, weights)
  check_fit(sample, imaginary_unit, weights)
}

// Every result that isn't about a single fitted row.
fn results<T: Scalar + Shown>(regression: Regression<T>, new_rows: Matrix<T>) -> Text {
  fit = regression_fit_text(regression)
  var text = "{fit} {regression.degrees_of_freedom()} {regression.noise_level() else -1.0}"
  for i in 0..new_rows.columns() {
    text.add(" {estimate_text(regression.coefficient(i))} {regression.rounding_error(i) else -1.0}")
    for j in 0..new_rows.columns() { text.add(" {regression.covariance(i, j) else T(-1)}") }
  }

  text + "{regression.predict(new_rows).map(estimate_text)}"
}

fn regression_fit_text<T: Scalar + Shown>(regression: Regression<T>) -> Text {
  fit = regression.fit() catch :overflow { return "overflow" }
  "{fit.x} {fit.residual_norms} {fit.rank} {[fit.backward_error, fit.condition, fit.forward_error]}"
}

fn estimate_text<T: Scalar + Shown>(estimate: Estimate<T>?) -> Text {
  known = estimate else return "none"
  "{known.value} {known.standard_error else -1.0}"
}

fn check_unused_rows<T: Scalar + Shown>(sample: Sample, unit: T, weights: [F64], filler: F64) {
  (a, b) = (sample.matrix(sample.rows, sample.columns, unit), dense(sample.rows, 1, unit, 5))
  rows = List.filled_by(a.rows(), i => i).filter(i => weights[i] > 0.0)
  without = Regression(
    Matrix.from_function(rows.size, a.columns(), (i, j) => a.at(rows[i], j)),
    Matrix.from_function(rows.size, 1, (i, _) => b.at(rows[i], 0)),
    rows.map(i => weights[i]),
  )

  beside = Regression(filled_in(a, weights, filler), filled_in(b, weights, -filler), weights)
  expect results(beside, a) == results(without, a)
  expect rows.map(i => beside.residuals()[i]) == without.residuals()
  expect rows.map(i => beside.leverages()[i]) == without.leverages()

  left_out = beside.left_out_predictions()
  expect rows.map(i => left_out[i]) == without.left_out_predictions()
}

fn filled_in<T: Scalar>(a: Matrix<T>, weights: [F64], filler: F64) -> Matrix<T> {
  Matrix.from_function(a.rows(), a.columns(), (i, j) => {
    if weights[i] > 0.0 { a.at(i, j) } else { T.from_parts(filler, filler) }
  })
}

test "a row of weight 0 changes no other result, whatever it holds" (
  sample: Sample,
  unevenness: Unevenness,
) {
  weights = draw_weights(sample.rows, unevenness, sample.seed)
  filler = [1.7e308, 5e-324, 1.0][Int(sample.seed) % 3]
  check_unused_rows(sample, 0.0, weights, filler)
  check_unused_rows(sample, imaginary_unit, weights, filler)
}

fn check_other_units<T: Scalar>(a: Matrix<T>, unit: T, weights: [F64], exponents: [Int]) {
  b = dense(a.rows(), 1, unit, 5)
  (one, other) = (Regression(a, b, weights), Regression(in_units(a, exponents), b, weights))
  expect other.rank() == one.rank() and other.leverages() == one.leverages()
  expect other.noise_level() == one.noise_level()
  for j, exponent in exponents {
    expect other.is_determined(j) == one.is_determined(j)
    (some(estimate), some(moved)) = (one.coefficient(j), other.coefficient(j)) else continue
    expect moved.standard_error.map(error => error.ldexp(exponent)) == estimate.standard_error

    rounding = one.rounding_error(j) else never
    moved_rounding = (other.rounding_error(j) else never).ldexp(exponent)
    gap = (moved.value.times_power_of_two(exponent) - estimate.value).magnitude()
    if one.rank() == a.columns() {
      expect gap == 0.0 and moved_rounding == rounding
    } else {
      // Dependent columns can get another x, whose terms may cost it three digits.
      expect gap <= rounding + moved_rounding and moved_rounding <= 4096.0 * rounding
    }
  }

  moved_left_out = other.left_out_predictions()
  for i, prediction in one.left_out_predictions() {
    expect moved_left_out[i]?.standard_error == prediction?.standard_error
    expect one.rank() < a.columns() or moved_left_out[i] == prediction
  }

  rows = each(a, dense(2, a.columns(), unit, 6))
  moved_predictions = other.predict(in_units(rows, exponents))
  for i, prediction in one.predict(rows) {
    expect (moved_predictions[i] is none) == (prediction is none)
    expect moved_predictions[i]?.standard_error == prediction?.standard_error
  }
}

test "the noise level doesn't depend on which x the units pick for dependent columns" {
  sample = Sample { kind: :graded, rows: 3, columns: 3, scale: :ordinary, seed: 13 }
  exponents = [each(-300, 0, 300), each(-6, 0, 6), 0]
  check_other_units(sample.real(), 0.0, draw_weights(3, :great, 13), exponents)
  check_other_units(sample.complex(), imaginary_unit, draw_weights(3, :great, 13), exponents)
}

test "other units don't change what's determined, and change the results only to match" (
  kind: Kind,
  rows: Side,
  columns: Side,
  unevenness: Unevenness,
  seed: u32,
) {
  // Its entries aren't ordinary numbers, and would underflow in other units.
  if kind is :scattered { return }

  var rng = random.new(seed)
  reach = [2, 6, 300][rng.below(3)]
  exponents =
    List.filled_by(columns, _ => (rng.below(4 * reach + 1) - 2 * reach).clamp(-reach, reach))
  sample = Sample { kind, rows, columns, scale: :ordinary, seed }
  weights = draw_weights(rows, unevenness, seed)
  check_other_units(sample.real(), 0.0, weights, exponents)
  check_other_units(sample.complex(), imaginary_unit, weights, exponents)
}

fn check_own_entry<T: Scalar>(sample: Sample, unit: T, weights: [F64], typo: F64) {
  (a, b) = (sample.matrix(sample.rows, sample.columns, unit), dense(sample.rows, 1, unit, 5))
  mistyped =
    Matrix.from_function(b.rows(), b.rows(), (i, j) => if i == j { T(typo) } else { b.at(i, 0) })
  (one, other) = (Regression(a, b, weights), Regression(a, mistyped, weights))
  for i, prediction in one.left_out_predictions() {
    moved = other.left_out_predictions(i)[i]
    expect (moved is none) == (prediction is none)
    (some(before), some(after)) = (prediction, moved) else continue

    // The typo has no say in how much rounding is allowed.
    size = before.value.magnitude() + (before.standard_error else never)
    expect (after.value - before.value).magnitude() <= 1e-13 * size
  }
}

test "a row's own entry in b doesn't change its left-out value" (
  sample: Sample,
  unevenness: Unevenness,
) {
  weights = draw_weights(sample.rows, unevenness, sample.seed)
  typo = [0.0, 70.0, 1e18, -1.7e308][Int(sample.seed) % 4]
  check_own_entry(sample, 0.0, weights, typo)
  check_own_entry(sample, imaginary_unit, weights, typo)
}

test "a typo doesn't change its own value where the other rows' terms cancel" {
  sample = Sample { kind: :dense, rows: 9, columns: 5, scale: :ordinary, seed: 11 }
  check_own_entry(sample, 0.0, draw_weights(9, :great, 11), -1.7e308)
  check_own_entry(sample, imaginary_unit, draw_weights(9, :great, 11), -1.7e308)
}
