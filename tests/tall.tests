// Rounding errors mustn't grow with the number of rows. They pile up fastest when values repeat, as
// they do in a column of ones, since each addition then rounds the same way.
import linalg { Matrix, Qr, Scalar, Svd }
import math
import random
import ./samples { dense, imaginary_unit, plain_product }

test "the mean of a million values has the errors that its report says" {
  rows = 1_000_003
  b = Matrix.from_function(rows, 1, (i, _) => if i < rows / 2 { 1.1 } else { -1.0999 })
  ones = Matrix.from_function(rows, 1, (_, _) => 1.0)
  mean = math.exact_sum(b.entries()) / F64(rows)

  fit = each(Qr(ones).solve(b), Svd(ones).solve(b))
  miss = (fit.x.at(0, 0) - mean).abs()
  expect fit.backward_error.is_near(miss * F64(rows).sqrt() / b.norm_frobenius(), 1e-15)
  expect miss / mean <= fit.forward_error
}

type Rows = Int where 1 <= it <= 20_000

const few_roundings = 12.0 * F64.epsilon()

// Each column has one value down to some row, and another from there on.
fn stepped<T: Scalar>(rows: Rows, unit: T, seed: u32) -> Matrix<T> {
  var rng = random.new(seed)
  steps = [rng.below(rows), rng.below(rows)]
  levels = dense(2, 2, unit, seed)
  Matrix.from_function(rows, 2, (i, j) => levels.at(Int(i < steps[j]), j))
}

fn exact_length<T: Scalar>(a: Matrix<T>) -> F64 {
  parts = a.entries().map(x => x.real()) + a.entries().map(x => x.imaginary())
  math.exact_dot(parts, parts).sqrt()
}

fn check_norms<T: Scalar>(column: Matrix<T>) {
  sum = math.exact_sum(column.entries().map(x => x.magnitude()))
  expect column.norm_one().is_near(sum, few_roundings * sum)

  // A tiny column's length is found another way.
  length = exact_length(column)
  tiny_length = column.scaled(T(2.0.powi(-600))).norm_frobenius()
  for found in [column.norm_frobenius(), tiny_length.ldexp(600)] {
    expect found.is_near(length, few_roundings * length)
  }
}

// A = left * right, where the columns of `left` have length 1.
fn check_factors<T: Scalar>(a: Matrix<T>, left: Matrix<T>, right: Matrix<T>) {
  expect exact_length(plain_product(left, right).minus(a)) <= few_roundings * exact_length(a)
  for j in 0..left.columns() {
    expect exact_length(left.column(j)).is_near(1.0, few_roundings)
  }
}

fn check_tall<T: Scalar>(a: Matrix<T>) {
  check_norms(a.column(0))

  qr = Qr(a)
  check_factors(a, qr.q(), qr.r().times(qr.permutation().transpose()))

  svd = Svd(a)
  values = Matrix.from_diagonal(svd.values().map(value => T(value)))
  check_factors(a, svd.u(), values.times(svd.v().adjoint()))
}

test "norms and factors are right to a few roundings, however many rows there are" (
  rows: Rows,
  seed: u32,
) {
  check_tall(stepped(rows, 0.0, seed))
  check_tall(stepped(rows, imaginary_unit, seed))
}
