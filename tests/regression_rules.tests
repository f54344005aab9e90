// The rules that a regression keeps for any matrix and weights.
import linalg { Matrix, Regression, Scalar }
import random
import ./samples { Sample, dense, imaginary_unit }

// How many powers of two a positive weight may be from 1.
table Unevenness | reach: Int {
  even           | 0
  slight         | 3
  great          | 40
}

// About a fifth of them are 0.
fn draw_weights(rows: Size, unevenness: Unevenness, seed: u32) -> List<F64> {
  var rng = random.new(seed)
  reach = unevenness.reach
  List.filled_by(rows, _ => {
    if rng.chance(0.2) { return 0.0 }
    if reach == 0 { 1.0 } else { (0.5 + rng.float()).ldexp(rng.below(2 * reach + 1) - reach) }
  })
}

fn weighted<T: Scalar>(a: Matrix<T>, weights: [F64]) -> Matrix<T> {
  rows = List.filled_by(a.rows(), i => i).filter(i => weights[i] > 0.0)
  Matrix.from_function(rows.size, a.columns(), (i, j) => a.at(rows[i], j) * weights[rows[i]].sqrt())
}

fn check_fit<T: Scalar>(sample: Sample, unit: T, weights: [F64]) {
  (a, b) = (sample.matrix(sample.rows, sample.columns, unit), dense(sample.rows, 2, unit, 5))
  regression = Regression(a, b, weights)
  (weighted_a, weighted_b) = (weighted(a, weights), weighted(b, weights))
  fit = linalg.least_squares(weighted_a, weighted_b) catch :overflow {
    expect regression.fit() fails :overflow
    return
  }

  expect regression.fit() == fit
  expect regression.column_fit(1) == linalg.least_squares(weighted_a, weighted_b.column(1))
  expect regression.rank() == fit.rank and regression.condition() == fit.condition
  expect regression.degrees_of_freedom() == weights.count(weight => weight > 0.0) - fit.rank

  for i, miss in regression.residuals(1) {
    terms = List.filled_by(a.columns(), j => a.at(i, j) * fit.x.at(j, 1))
    var plain = b.at(i, 1), size = b.at(i, 1).magnitude()
    for term in terms { (plain, size) = (plain - term, size + term.magnitude()) }
    expect (miss - plain).magnitude() <= 16.0 * F64.epsilon() * size
  }
}

test "the fit is least_squares's for the weighted problem, and has these residuals" (
  sample: Sample,
  unevenness: Unevenness,
) {
  // A tiny matrix gets large weights, or this test's own products would lose digits to underflow.
  lift = if sample.scale is :tiny { 200 } else { 0 }
  weights = draw_weights(sample.rows, unevenness, sample.seed).map(weight => weight.ldexp(lift))
  check_fit(sample, 0.0, weights)
  check_fit(sample, imaginary_unit, weights)
}
