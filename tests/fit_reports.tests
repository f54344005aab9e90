// Each number in a fit's report is compared with its definition, on answers that are really wrong.
import linalg { Fit, Matrix, Qr, Scalar, Svd }
import ./samples { dense, imaginary_unit, optimal_backward_error, plain_product, shifted }

// An answer at this scale is subnormal, and so is rounded to about `bits` bits. That makes the
// solvers return a wrong answer of any size that's wanted, in every direction.
fn spoiled_problem<T: Scalar>(unit: T, bits: Int, seed: u32) -> (Matrix<T>, Matrix<T>) {
  (shifted(dense(7, 3, unit, seed), 600), shifted(dense(7, 1, unit, Int(seed) + 1), bits - 474))
}

fn check_spoiled_fits<T: Scalar>(unit: T, seed: u32) {
  bits = each(8, 16, 24)
  (given_a, given_b) = spoiled_problem(unit, bits, seed)
  (by_qr, by_svd) = (Qr(given_a).solve(given_b), Svd(given_a).solve(given_b))

  // The same problem at an ordinary scale, where it's solved well.
  (a, b) = (shifted(given_a, -600), shifted(given_b, 474 - bits))
  exact = linalg.least_squares(a, b).x
  for fit in [by_qr, by_svd] {
    x = shifted(fit.x, 1074 - bits)
    r = b.minus(plain_product(a, x))
    expect is_about(fit.residual_norms[0].ldexp(474 - bits), r.norm_frobenius())
    expect optimal_backward_error(a, x, b) <= fit.backward_error * 2.0.sqrt() + 1e-14
    expect x.minus(exact).norm_frobenius() / exact.norm_frobenius() <= fit.forward_error
  }

  // QR's estimate is the part of the residual that's in A's range, over the problem's size.
  x = shifted(by_qr.x, 1074 - bits)
  size = (a.norm_frobenius() * x.norm_frobenius()).hypot(b.norm_frobenius())
  expect is_about(by_qr.backward_error, plain_product(a, exact.minus(x)).norm_frobenius() / size)

  smallest = linalg.singular_values(a)[2]
  expected = plain_forward_error(a, shifted(by_svd.x, 1074 - bits), b, by_svd, smallest)
  expect is_about(by_svd.forward_error, expected)
}

fn is_about(actual: F64, expected: F64) -> Bool {
  actual == expected or (actual - expected).abs() <= 1e-5 * expected + 1e-15
}

// The first-order bound for a least-squares problem, relative to the exact x.
fn plain_forward_error<T: Scalar>(
  a: Matrix<T>,
  x: Matrix<T>,
  b: Matrix<T>,
  fit: Fit<T>,
  smallest_value: F64,
) -> F64 {
  condition = a.norm_frobenius() / smallest_value
  size = a.norm_frobenius() * x.norm_frobenius()
  miss = b.minus(plain_product(a, x)).norm_frobenius()
  change =
    fit.backward_error * condition * (2.0 + b.norm_frobenius() / size + condition * miss / size)
  if change < 1.0 { change / (1.0 - change) } else { F64.infinity() }
}

test "a wrong fit's report matches its definition, and covers the real errors" (seed: u32) {
  if each(true, false) {
    check_spoiled_fits(0.0, seed)
  } else {
    check_spoiled_fits(imaginary_unit, seed)
  }
}

// The columns are in different units, and the matrix is wide or has a repeated column.
fn check_spoiled_dependent_fit<T: Scalar>(unit: T, seed: u32) {
  (rows, step) = (each(2, 7), each(2, 6))
  free = dense(rows, 3, unit, seed)
  a = Matrix.from_function(rows, 4, (i, j) => free.at(i, j % 3).times_power_of_two(-step * j))
  b = dense(rows, 1, unit, Int(seed) + 1)
  fit = linalg.least_squares(shifted(a, 600), shifted(b, 8 - 474))
  expect fit.rank == min(rows, 3)
  expect if rows == 2 { is_about(fit.condition, Svd(a).condition()) } else { fit.condition > 1e14 }

  x = shifted(fit.x, 1074 - 8)
  expect is_about(
    fit.residual_norms[0].ldexp(474 - 8),
    b.minus(plain_product(a, x)).norm_frobenius(),
  )
  optimal = optimal_backward_error(a, x, b)
  expect fit.backward_error - 1e-14 <= optimal <= fit.backward_error * 2.0.sqrt() + 1e-14
}

test "a wrong fit of dependent columns is judged against the matrix as it was given" (seed: u32) {
  if each(true, false) {
    check_spoiled_dependent_fit(0.0, seed)
  } else {
    check_spoiled_dependent_fit(imaginary_unit, seed)
  }
}

test "leaving out a small singular value that mattered shows in the backward error" {
  small = 10.0.powi(-each(3, 8, 12))
  a = Matrix.from_diagonal([1.0, small])
  b = Matrix.from_column([1.0, small])
  fit = Svd(a, rank_tolerance: 0.01).solve(b)
  expect fit.x.entries() == [1.0, 0.0]
  expect small / 2.0 < fit.backward_error < small and fit.forward_error == F64.infinity()
}

test "an x that can only be zero, or has no entries, has no error" {
  for_zero = linalg.least_squares(dense(4, 2, 0.0, 1), Matrix<F64>.zeros(4, 1))
  expect for_zero.backward_error == 0.0 and for_zero.forward_error == 0.0

  empty = linalg.least_squares(Matrix<F64>.zeros(2, 0), Matrix.from_column([3.0, 4.0]))
  expect empty.backward_error == 0.0 and empty.forward_error == 0.0
  expect empty.residual_norms == [5.0] and empty.condition == 1.0
}
