// Times each operation on random real and complex matrices, and fails if an answer is wrong. Its
// argument is the number of rows, which is small enough by default for every test run.
import linalg { Cholesky, Complex, Eigen, Estimate, Lu, Matrix, Qr, Regression, Scalar, Svd }
import math
import random

data WrongAnswer { operation: Text, error: F64 }

const default_rows = 300
const right_sides = 100

fn timed<R: Owned, E>(name: Str, work: fn() -> R fails E) -> R fails E {
  start = Clock.monotonic()
  answer = work()
  Console.print("  {name.pad_end(24)} {(Clock.monotonic() - start).float_seconds().to_fixed(3)} s")
  answer
}

fn check(operation: Str, error: F64) {
  if not error < 1e-13 { fail WrongAnswer { operation, error } }
}

fn gap<T: Scalar>(actual: Matrix<T>, expected: Matrix<T>) -> F64 {
  actual.minus(expected).norm_frobenius() / expected.norm_frobenius()
}

// left * diagonal(values) * adjoint(right)
fn rebuilt<T: Scalar>(left: Matrix<T>, values: [F64], right: Matrix<T>) -> Matrix<T> {
  left.times(Matrix.from_diagonal(values.map(value => T(value)))).times(right.adjoint())
}

// For ordinary rows, the usual formula is accurate.
fn check_left_out<T: Scalar>(predictions: [Estimate<T>?], regression: Regression<T>, b: Matrix<T>) {
  (residuals, leverages) = (regression.residuals(), regression.leverages())
  for i, prediction in predictions {
    expected = b.at(i, 0) - residuals[i] / (1.0 - leverages[i])
    check("left out", ((prediction?.value else T(F64.nan())) - expected).magnitude())
  }
}

// `unit` is i for complex matrices, and 0 for real ones.
fn run<T: Scalar>(size: Size, unit: T) {
  var rng = random.new(1)
  a = Matrix.from_function(size, size, (_, _) => T(rng.normal()) + unit * rng.normal())
  b = Matrix.from_function(size, right_sides, (_, _) => T(rng.normal()) + unit * rng.normal())
  gram = timed("product", () => a.adjoint().times(a))

  lu = timed("LU", () => Lu(a))
  check("LU", timed("LU, {right_sides} solves", () => lu.solve(b)).backward_error)

  cholesky = timed("Cholesky", () => Cholesky(gram))
  check("Cholesky", cholesky.solve(b).backward_error)

  qr = timed("QR", () => Qr(a))
  check("QR", timed("QR, {right_sides} solves", () => qr.solve(b)).backward_error)
  check("QR", gap(qr.q().times(qr.r()), a.times(qr.permutation())))

  _ = timed("eigenvalues", () => linalg.eigenvalues(gram))
  eigen = timed("eigenvalues and vectors", () => Eigen(gram))
  check("eigenvalues", gap(rebuilt(eigen.vectors, eigen.values, eigen.vectors), gram))

  _ = timed("singular values", () => linalg.singular_values(a))
  svd = timed("SVD", () => Svd(a))
  check("SVD", gap(rebuilt(svd.u(), svd.values(), svd.v()), a))

  tall = Matrix.from_function(1000 * size, 20, (_, _) => T(rng.normal()) + unit * rng.normal())
  observed = Matrix.from_function(1000 * size, 1, (_, _) => T(rng.normal()))
  check(
    "least squares",
    timed("fit {tall.shape()}", () => linalg.least_squares(tall, observed)).backward_error,
  )

  // Most columns are there twice, in units up to 2^570 apart.
  repeated = Matrix.from_function(tall.rows(), 20, (i, j) => {
    tall.at(i, (j + 1) / 2).times_power_of_two(30 * j - 285)
  })

  fit = timed("fit, dependent columns", () => linalg.least_squares(repeated, observed))
  best = linalg.least_squares(tall.block(0, 0, tall.rows(), 11), observed).residual_norms[0]
  check(
    "dependent columns",
    (fit.residual_norms[0] / best - 1.0).abs() + F64((fit.rank - 11).abs()),
  )

  weights = List.filled_by(tall.rows(), _ => rng.float())
  whole = timed("regression", () => Regression(tall, observed, weights))
  check("leverages", (math.exact_sum(whole.leverages()) / 20.0 - 1.0).abs())
  check_left_out(timed("left out", () => whole.left_out_predictions()), whole, observed)

  // Only the first and last columns aren't repeated.
  dependent = timed("regression, dependent", () => Regression(repeated, observed, weights))
  expected = Regression(tall.block(0, 0, tall.rows(), 11), observed, weights)
  check_left_out(
    timed("left out, dependent", () => dependent.left_out_predictions()),
    expected,
    observed,
  )
  for j in 0..20 {
    error = dependent.coefficient(j)?.standard_error else 0.0
    wanted = expected.coefficient((j + 1) / 2)?.standard_error else F64.nan()
    check(
      "standard errors",
      (error.ldexp(30 * j - 285) / wanted - F64(Int(j == 0 or j == 19))).abs(),
    )
  }
}

fn main() -> u8 {
  size = if Env.args().first() is some(argument) { argument.to_int() else 0 } else { default_rows }
  if size < 1 {
    Log.line("usage: large [ROWS]")
    return 2
  }

  Console.print("real, {size}x{size}")
  run(size, 0.0)
  Console.print("complex, {size}x{size}")
  run(size, Complex { re: 0, im: 1 })
  0
}
