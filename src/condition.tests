import math
import random
import /tests/samples { dense, imaginary_unit, plain_product }
import ./cholesky { Cholesky }
import ./lu { Lu }
import ./matrix { Matrix }
import ./qr { Qr }

// Multiplying by `inverse` stands in for solving.
fn estimate<T: Scalar>(inverse: Matrix<T>) -> F64 {
  estimate_inverse_norm<T>(
    inverse.rows(),
    (edit x) => multiply(inverse, edit x),
    (edit x) => multiply(inverse.adjoint(), edit x),
  )
}

fn multiply<T: Scalar>(a: Matrix<T>, edit x: [T]) {
  column = Matrix.from_column(x) catch _ { panic("the vector isn't finite") }
  x.copy_from((plain_product(a, column) catch _ { panic("the product overflowed") }).entries())
}

fn check_estimate<T: Scalar>(inverse: Matrix<T>) {
  expect inverse.norm_one() / 3.0 <= estimate(inverse) <= inverse.norm_one() * (1.0 + 1e-14)
}

test "the estimate is a lower bound, and is close for these random matrices" {
  size = each(0, 1, 2, 5, 20)
  seed = each(0..10)
  check_estimate(dense(size, size, 0.0, seed))
  check_estimate(dense(size, size, imaginary_unit, seed))
}

test "the climb finds a large column that the first guess cancels" {
  expect estimate(Matrix<F64>.from_rows([[1, 0, 0], [0, 90, -89], [0, 0, 1]])) == 90.0
}

test "the second climb finds columns that the first can't see" {
  inverse = Matrix<F64>.from_rows([[2, 0, 0], [0, 101, -100], [0, -100, 101]])
  expect estimate(inverse) == inverse.norm_one()
}

test "a solve that overflows makes the estimate infinite" {
  bad = each(F64.nan(), F64.infinity())
  expect estimate_inverse_norm<F64>(2, (edit x) => x.fill(bad), (edit x) => x.fill(1.0))
    == F64.infinity()
  expect estimate_inverse_norm<F64>(2, (edit x) => x.fill(1.0), (edit x) => x.fill(bad))
    == F64.infinity()
}

// A factorisation that gives the estimator a wrong solve still gets a plausible number. So its
// estimate is compared with the one for an inverse that's written out. LU finds that, since it
// keeps the zeros in a triangle's inverse exact, and the estimator reads their signs.
fn check_condition<T: Scalar>(condition: F64, a: Matrix<T>) {
  inverse = Lu(a).solve(Matrix<T>.identity(a.rows())).x
  expect (condition / (a.norm_one() * estimate(inverse)) - 1.0).abs() < 1e-9
}

fn check_factorisations<T: Scalar>(size: Size, unit: T, seed: Int) {
  square = dense(size, size, unit, seed)
  lu = Lu(square)
  check_condition(lu.condition, plain_product(lu.permutation(), square))

  tall = dense(size + 3, size, unit, seed)
  qr = Qr(tall)
  check_condition(qr.condition(), qr.r())
  expect qr.solve(tall).condition == qr.condition()

  gram = plain_product(tall.adjoint(), tall)
  check_condition(Cholesky(gram).condition, gram)
}

test "each factorisation gives the estimator its inverse, and the adjoint of that" {
  size = each(2, 5, 12)
  seed = each(0..10)
  check_factorisations(size, 0.0, seed)
  check_factorisations(size, imaginary_unit, seed)
}

type Variables = Int where 4 <= it <= 30

// The ways that one variable commonly repeats up to three others.
table Repeat | weights: [F64; 3] {
  same       | [1.0, 0.0, 0.0]
  negated    | [-1.0, 0.0, 0.0]
  mean       | [0.5, 0.5, 0.0]
  total      | [1.0, 1.0, 0.0]
  balance    | [1.0, 1.0, -1.0]
}

// The matrix of a ridge regression in which one variable repeats others, all evenly spaced. It has
// one weak direction, which is at right angles to most regular patterns.
fn with_a_repeat<T: Scalar>(size: Variables, repeat: Repeat, unit: T, seed: u32) -> Matrix<T> {
  var rng = random.new(seed)
  step = 1 + rng.below((size - 1) / 3)
  first = rng.below(size - 3 * step)
  var places = List.filled_by(4, k => first + k * step)
  rng.shuffle(edit places)

  free = dense(2 * size, size, unit, seed)
  observed = Matrix.from_function(2 * size, size, (i, j) => {
    if j != places[3] { return free.at(i, j) }
    math.sum_of_pairs(places[..3], repeat.weights, (place, weight) => free.at(i, place) * weight)
  })

  observed.adjoint().times(observed).plus(Matrix<T>.identity(size).scaled(T(1e-8)))
}

fn check_is_near_true<T: Scalar>(condition: F64, a: Matrix<T>) {
  exact = a.norm_one() * Lu(a).solve(Matrix<T>.identity(a.rows())).x.norm_one()
  expect exact / 3.0 <= condition <= exact * 1.01
}

fn check_repeat<T: Scalar>(a: Matrix<T>) {
  check_is_near_true(Lu(a).condition, a)
  check_is_near_true(Cholesky(a).condition, a)
  check_is_near_true(Qr(a).condition(), Qr(a).r())
}

test "a variable that repeats others is noticed, wherever they are" (
  size: Variables,
  repeat: Repeat,
  seed: u32,
) {
  check_repeat(with_a_repeat(size, repeat, 0.0, seed))
  check_repeat(with_a_repeat(size, repeat, imaginary_unit, seed))
}
