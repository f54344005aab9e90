// A regression against the textbook formulas, for columns whose dependences are known exactly.
import linalg { Estimate, Matrix, Regression, Scalar, Svd }
import random
import ./agreement { agrees, estimates_agree }
import ./samples { dense, imaginary_unit, plain_product }

type Few = Int where 0 <= it <= 4

data Problem { rank: Few, extra_rows: Few, extra_columns: Few, unused_rows: Few, seed: u32 }

// A is core * mix. The core's columns are independent, and mix is the identity beside a few
// combinations, in any order. So a row is determined just if it's some row times mix.
data Design<T: Scalar> { core: Matrix<T>, mix: Matrix<T>, order: List<Int>, weights: List<F64> }

// The rows that count have weights up to 2^reach.
fn Problem.design<T: Scalar>(self, unit: T, reach: Int) -> Design<T> {
  var rng = random.new(@seed), order = List.filled_by(@rank + @extra_columns, j => j)
  rng.shuffle(edit order)
  counted = @rank + @extra_rows
  core = Matrix.from_function(counted + @unused_rows, @rank, (i, j) => {
    T(30 * Int(i == j)) + sparse(edit rng, unit)
  })

  mix = Matrix.from_function(@rank, order.size, (i, j) => {
    if order[j] < @rank { T(Int(order[j] == i)) } else { sparse(edit rng, unit) }
  })

  weights = List.filled_by(core.rows(), i => {
    if i < counted {
      (0.5 + rng.float()).ldexp(rng.below(reach + 1) * rng.below(2))
    } else {
      0.0
    }
  })

  Design { core, mix, order, weights }
}

fn sparse<T: Scalar>(edit rng: random.Rng, unit: T) -> T {
  if rng.chance(0.6) { T(0) } else { T(rng.below(7) - 3) + unit * F64(rng.below(2)) }
}

// Which of the core's columns this one is, if no other column of A has a part of that.
fn Design.sole_use(self, column: Int) -> Int? {
  k = @order[column]
  if k < @mix.rows() and @mix.row(k).entries().count(entry => entry != 0) == 1 { k } else { none }
}

// Returns new rows for the core, the same for A, and those again with one dependence broken.
fn Design.new_rows(self, unit: T) -> (Matrix<T>, Matrix<T>, Matrix<T>) {
  var rng = random.new(7)
  for_core = Matrix.from_function(3, @mix.rows(), (_, _) => sparse(edit rng, unit))
  rows = plain_product(for_core, @mix)
  broken = Matrix.from_function(3, @order.size, (i, j) => {
    rows.at(i, j) + T(Int(@order[j] == @mix.rows()))
  })

  (for_core, rows, broken)
}

// The numbers here are around 1, and many are exactly 0.
fn is_near<T: Scalar>(actual: T?, expected: T?) -> Bool {
  agrees(actual, expected, digits: 11, floor: 1.0)
}

fn check_formulas<T: Scalar>(problem: Problem, unit: T) {
  design = problem.design(unit, 2)
  (core, weights) = (design.core, design.weights)
  b = dense(core.rows(), 2, unit, problem.seed)
  regression = Regression(plain_product(core, design.mix), b, weights)
  expect regression.rank() == problem.rank and regression.degrees_of_freedom() == problem.extra_rows

  pull = plain_product(core.adjoint(), Matrix.from_diagonal(weights.map(weight => T(weight))))
  inverse = linalg.solve(plain_product(pull, core), Matrix<T>.identity(problem.rank)).x
  x = plain_product(inverse, plain_product(pull, b.column(1)))
  misses = b.column(1).minus(plain_product(core, x)).entries()
  hat = plain_product(core, plain_product(inverse, pull))
  var sum = 0.0
  for i, miss in misses {
    expect is_near(regression.residuals(1)[i], miss)
    expect is_near(regression.leverages()[i], hat.at(i, i).real())
    sum += weights[i] * miss.magnitude().powi(2)
  }

  variance = if problem.extra_rows == 0 { none } else { some(sum / F64(problem.extra_rows)) }
  expect is_near(regression.noise_level(1), variance.map(square => square.sqrt()))

  for i in 0..design.order.size {
    k = design.sole_use(i)
    expect regression.is_determined(i) == (k is not none)
    if k is some(at) {
      check_estimate(regression.coefficient(i, 1), x.at(at, 0), inverse.at(at, at), variance)
    } else {
      expect regression.coefficient(i, 1) is none
    }

    for j in 0..design.order.size {
      expected = if (k, design.sole_use(j), variance) is (some(one), some(other), some(square)) {
        some(inverse.at(one, other) * square)
      } else {
        none
      }

      expect is_near(regression.covariance(i, j, 1), expected)
    }
  }

  (for_core, rows, broken) = design.new_rows(unit)
  (values, spreads) = (
    plain_product(for_core, x),
    plain_product(for_core, plain_product(inverse, for_core.adjoint())),
  )
  for i, prediction in regression.predict(rows, 1) {
    check_estimate(prediction, values.at(i, 0), spreads.at(i, i), variance)
  }

  expect problem.extra_columns == 0
    or regression.predict(broken).all(prediction => prediction is none)
}

// `spread` is the value's variance for a noise level of 1, and `variance` is the noise's.
fn check_estimate<T: Scalar>(actual: Estimate<T>?, value: T, spread: T, variance: F64?) {
  standard_error = variance.map(square => (square * spread.real()).sqrt())
  expected = Estimate { value, standard_error }
  expect estimates_agree(actual, expected, digits: 11, value_floor: 1.0, error_floor: 1.0)
}

test "every result is that of the formulas for the independent columns" (problem: Problem) {
  check_formulas(problem, 0.0)
  check_formulas(problem, imaginary_unit)
}

fn check_determined<T: Scalar>(problem: Problem, unit: T, reach: Int) {
  design = problem.design(unit, reach)
  b = dense(design.core.rows(), 1, unit, problem.seed)
  regression = Regression(plain_product(design.core, design.mix), b, design.weights)
  (_, rows, broken) = design.new_rows(unit)
  expect problem.extra_columns == 0
    or regression.predict(broken).all(prediction => prediction is none)

  // Weights that are further apart than this may cost results, but never add one.
  is_clear = reach <= 60
  expect not is_clear or regression.predict(rows).all(prediction => prediction is not none)
  for j in 0..design.order.size {
    if design.sole_use(j) is none {
      expect regression.coefficient(j) is none and regression.covariance(j, j) is none
    } else if is_clear {
      expect regression.is_determined(j)
    }
  }
}

test "no weights give a standard error to what the data don't determine" (problem: Problem) {
  reach = each(30, 60, 100, 140, 1000)
  check_determined(problem, 0.0, reach)
  check_determined(problem, imaginary_unit, reach)
}

// Each row is compared with a new regression on the core, in which it has weight 0.
fn check_left_out<T: Scalar>(problem: Problem, unit: T, reach: Int) {
  design = problem.design(unit, reach)
  (core, weights) = (design.core, design.weights)
  b = dense(core.rows(), 2, unit, problem.seed)
  regression = Regression(plain_product(core, design.mix), b, weights)
  predictions = regression.left_out_predictions(1)
  expect predictions.size == core.rows()

  for i, prediction in predictions {
    without = List.filled_by(weights.size, k => if k == i { 0.0 } else { weights[k] })
    evenly = without.map(weight => F64(Int(weight > 0.0)))
    if weights[i] == 0.0 or Regression(core, b, evenly).rank() < problem.rank {
      expect prediction is none
    } else if reach <= 2 {
      others = Regression(core, b, without)
      expect is_near(prediction?.value, others.predict(core.row(i), 1)[0]?.value else never)

      // The spread is the length of the shortest y for which y times the weighted rows is this one.
      roots = Matrix.from_diagonal(without.map(weight => T(weight.sqrt())))
      y = Svd(plain_product(roots, core).adjoint()).solve(core.row(i).adjoint()).x
      spread = y.norm_frobenius()
      error = (regression.noise_level(1) else never) * spread
      expect prediction?.standard_error is some(found) and (found - error).abs() <= 1e-9 * error
    } else if reach <= 30 {
      expect prediction is not none
    }
  }
}

test "a left-out prediction is that of the other rows, and is absent if they don't determine it" (
  problem: Problem,
) {
  reach = each(2, 30, 60, 100, 140, 1000)
  check_left_out(problem, 0.0, reach)
  check_left_out(problem, imaginary_unit, reach)
}

test "a row with a leverage of 0.99987 keeps the digits of its left-out value" {
  problem = Problem { rank: 4, extra_rows: 3, extra_columns: 3, unused_rows: 4, seed: 11 }
  check_left_out(problem, imaginary_unit, 2)
}

test "a row that the others only just determine keeps the digits of its standard error" {
  problem = Problem { rank: 4, extra_rows: 1, extra_columns: 1, unused_rows: 0, seed: 3649879150 }
  check_left_out(problem, 0.0, 2)
  check_left_out(problem, imaginary_unit, 2)
}
