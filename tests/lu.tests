import linalg { Complex, Lu, Matrix, Qr, Scalar, Shape }
import random
import ./samples {
  Sample, dense, hilbert, imaginary_unit, is_close, is_upper_triangular, largest,
  plain_backward_error, plain_product, turned,
}

test "a zero in the corner is pivoted away" {
  lu = Lu(Matrix<F64>.from_rows([[0, 2, 1], [2, 1, 0], [4, 4, 4]]))
  expect lu.row_order == [2, 0, 1]
  expect "{lu.lower()}" == "[[1, 0, 0], [0, 1, 0], [0.5, -0.5, 1]]"
  expect "{lu.upper()}" == "[[4, 4, 4], [0, 2, 1], [0, 0, -1.5]]"

  solution = lu.solve(Matrix.from_column([7.0, 4.0, 24.0]))
  expect solution.x.entries() == [1.0, 2.0, 3.0] and solution.backward_error == 0.0
}

fn check_lu<T: Scalar>(sample: Sample, unit: T) {
  a = sample.matrix(sample.rows, sample.rows, unit)
  lu = Lu(a) catch :singular(_) {
    expect sample.kind != :dense
    return
  }

  expect is_upper_triangular(lu.upper()) and is_upper_triangular(lu.lower().transpose())
  expect largest(lu.lower()) <= 1.0 + 4.0 * F64.epsilon()
  product = plain_product(lu.lower(), lu.upper())
  expect is_close(product, plain_product(lu.permutation(), a), 12.0 * lu.growth())

  b = plain_product(a, dense(sample.rows, 3, unit, 5))
  solution = lu.solve(b)
  expect solution.backward_error <= 4.0 * F64.epsilon() * lu.growth()
  expected = plain_backward_error(a, solution.x, b)
  expect (solution.backward_error - expected).abs() <= 1e-9 * expected + 1e-30
}

test "the factors give back the matrix, and the backward error is small and true" (sample: Sample) {
  check_lu(sample, 0.0)
  check_lu(sample, imaginary_unit)
}

test "a matrix of several panels is factored and solved as well" {
  size = each(64, 65, 139)
  check_panels(dense(size, size, 0.0, 1))
  check_panels(dense(size, size, imaginary_unit, 1))
}

fn check_panels<T: Scalar>(a: Matrix<T>) {
  lu = Lu(a)
  expect largest(lu.lower()) <= 1.0 + 4.0 * F64.epsilon()
  expect is_close(lu.lower().times(lu.upper()), lu.permutation().times(a), 12.0 * lu.growth())
  expect lu.solve(a.column(0)).backward_error <= 4.0 * F64.epsilon()

  // The copy of a row cancels exactly, though the two are in different panels.
  last = a.rows() - 1
  twins = Matrix.from_function(a.rows(), a.rows(), (i, j) => a.at(if i == last { 0 } else { i }, j))
  expect Lu(twins) fails :singular(_)
}

fn check_condition<T: Scalar>(a: Matrix<T>) {
  inverse = linalg.solve(a, Matrix<T>.identity(a.rows()))
  exact = a.norm_one() * inverse.x.norm_one()
  expect exact / 3.0 <= inverse.condition <= exact * (1.0 + 1e-9)
}

test "the condition estimate is close for these random matrices" {
  seed = each(0..20)
  check_condition(dense(9, 9, 0.0, seed))
  check_condition(dense(9, 9, imaginary_unit, seed))
}

test "the report on a Hilbert matrix matches its known condition and covers the real error" {
  ones = Matrix.from_column(List.filled(8, 1.0))
  solution = linalg.solve(hilbert(8), hilbert(8).times(ones))
  expect (solution.condition / 33_872_791_095.0 - 1.0).abs() < 1e-5
  expect 1e-9 < solution.x.minus(ones).norm_one() / 8.0 < solution.forward_error < 1e-4
}

// Wilkinson's matrix is well conditioned, but its last column doubles at each step of elimination.
fn wilkinson(size: Size) -> Matrix<F64> {
  Matrix.from_function(size, size, (i, j) => if i == j or j == size - 1 {
    1.0
  } else if i > j {
    -1.0
  } else {
    0.0
  })
}

test "element growth shows in the backward error" {
  lu = Lu(wilkinson(70))
  b = dense(70, 1, 0.0, 1)
  solution = lu.solve(b)
  expect lu.growth() == 2.0.powi(69)
  expect solution.backward_error > 1e-3
  expect solution.backward_error.is_near(plain_backward_error(wilkinson(70), solution.x, b), 1e-12)
}

// The last two columns are one variable in two units, and both grow during elimination.
fn hidden_copy() -> Matrix<F64> {
  Matrix.from_function(60, 60, (i, j) => {
    if j >= 58 { return F64(i + 1) / [1.0, 10.0][j - 58] }
    if i == j { 1.0 } else if i > j { -0.9 } else { 0.0 }
  })
}

fn check_hidden_copy<T: Scalar>(unit: T) {
  a = turned(hidden_copy(), unit)
  ending = Matrix.from_column(List.filled(57, T(0)) + [T(10), T(-9), T(-8.999999999)])
  for b in [ending, a.column(0)] {
    for solution in [linalg.solve(a, b), Lu(a).solve(b)] {
      expect solution.condition >= 1e15 and solution.forward_error >= 1.0
    }
  }
}

test "element growth doesn't hide that a matrix is nearly singular" {
  check_hidden_copy(0.0)
  check_hidden_copy(imaginary_unit)
}

test "element growth doesn't make a well-conditioned matrix seem nearly singular" {
  real = wilkinson(60)
  complex = Matrix.from_function(60, 60, (i, j) => imaginary_unit * real.at(i, j))
  expect 20.0 <= Lu(real).condition <= 180.0 and 20.0 <= Lu(complex).condition <= 180.0
}

type GrowingSide = Int where 4 <= it <= 80
type Digits = Int where 0 <= it <= 18

// Elimination nearly doubles the last three columns at each step. The very last is a multiple of
// the one before it, apart from a change in about this digit.
fn check_growing<T: Scalar>(size: GrowingSide, digits: Digits, seed: u32, unit: T) {
  var rng = random.new(seed)
  (below, factor) = (-0.5 - 0.5 * rng.float(), T(0.1) + unit * 0.3)
  free = dense(size, 3, unit, seed)
  a = Matrix.from_function(size, size, (i, j) => {
    if j == size - 1 {
      return free.at(i, 1) * factor + free.at(i, 2) * 10.0.powi(-digits)
    }

    if j >= size - 3 { return free.at(i, j + 3 - size) }
    T(if i == j { 1.0 } else if i > j { below } else { 0.0 })
  })

  lu = Lu(a) catch :singular(_) { return }

  // QR has no growth, and rounding blurs its inverse only above about 1e15.
  inverse = Qr(a, 0.0).solve(Matrix<T>.identity(size)).x catch :rank_deficient(_) { return }
  condition = a.norm_one() * inverse.norm_one()
  expect lu.condition >= min(condition, 1e15) / 10.0
  if condition > 1e14 { return }
  expect lu.condition <= 2.0 * condition

  for b in [a.column(0), dense(size, 1, unit, 5)] {
    (solution, exact) = (lu.solve(b), Qr(a, 0.0).solve(b))
    error = solution.x.minus(exact.x).norm_one() / exact.x.norm_one()
    expect error <= 10.0 * solution.forward_error
  }
}

test "however large the growth, the report has the true condition and covers the real error" (
  size: GrowingSide,
  digits: Digits,
  seed: u32,
) {
  check_growing(size, digits, seed, 0.0)
  check_growing(size, digits, seed, imaginary_unit)
}

test "a singular matrix is refused, or its answer is reported as worthless" {
  expect Lu(Matrix<F64>.from_rows([[1, 2], [2, 4]])) fails :singular(1)
  expect Lu(Matrix<Complex>.zeros(3, 3)) fails :singular(0)

  a = Matrix<F64>.from_rows([[1, 2, 3], [4, 5, 6], [7, 8, 9]])
  solution = linalg.solve(a, Matrix.from_column([6.0, 15.0, 24.0]))
  expect solution.condition > 1e16 and solution.forward_error == F64.infinity()
}

test "growth can cancel a pivot of a well-conditioned matrix, which QR solves" {
  // Multiple shooting for a boundary-value problem makes such a matrix.
  a = Matrix.from_function(200, 200, (i, j) => {
    if i == j or j == i + 198 { return 1.0 }
    if i / 2 == j / 2 + 1 { [-1.0, -0.5][(i + j) % 2] } else { 0.0 }
  })

  expect Lu(a) fails :singular(199)
  expect Qr(a).solve(a.column(0)).forward_error < 1e-12
}

test "wrong shapes are refused" {
  expect Lu(Matrix<F64>.zeros(2, 3)) fails :not_square(Shape { rows: 2, columns: 3 })
  expect Lu(Matrix<F64>.identity(2)).solve(Matrix.zeros(3, 1)) fails :shape_mismatch(_, _)
}

test "entries at the ends of the range are solved like any others" {
  size = each(1.5e308, 5e-324)
  a = Matrix.from_rows([[size, size], [size, -size]])
  solution = linalg.solve(a, Matrix.from_column([size, 0.0]))
  expect solution.x.entries() == [0.5, 0.5] and solution.condition.is_near(2.0, 1e-12)

  wide = [1e200, 1e-200]
  expect linalg.solve(Matrix.from_diagonal(wide), Matrix.from_column(wide)).x.entries()
    == [1.0, 1.0]
  expect linalg.solve(Matrix<F64>.identity(2), Matrix.from_column(wide)).x.entries() == wide
}

test "an answer that floats can't hold is an error, or has a backward error that says so" {
  (huge, tiny) = (Matrix.from_column([1e300]), Matrix.from_column([1e-300]))
  expect linalg.solve(tiny, huge) fails :overflow
  expect linalg.solve(huge, tiny).backward_error == 1.0
  expect Lu(Matrix.from_rows([[1e308, 1e308], [1e308, -1e308]])).upper() fails :overflow
}

test "a breakdown names its column, in whichever panel that is" {
  column = each(0, 63, 64, 130)
  a = Matrix.from_diagonal(List.filled_by(131, j => F64(Int(j != column))))
  expect Lu(a) fails :singular(found) and found == column
}

test "the condition and the growth don't change when a tiny entry stops the usual scaling" {
  a = Matrix.from_rows([[4e200, 0.0, 1e-200], [0.0, 1e200, 1e200], [0.0, -1e200, 4e200]])
  lu = Lu(a)
  expect lu.growth().is_near(1.25, 1e-14) and lu.condition.is_near(5.0, 1e-14)
  expect Lu(Matrix<F64>.identity(each(0, 3))).growth() == 1.0
}

test "elimination that overflows is an error" {
  a = Matrix.from_rows([[1e308, 1e308, 0.0], [1e308, -1e308, 0.0], [0.0, 0.0, 5e-324]])
  expect Lu(a) fails :overflow
}

test "a factorisation answers for the matrix as it was, each time that it's used" {
  var a = dense(5, 5, 0.0, 1)
  b = dense(5, 3, 0.0, 2)
  lu = Lu(a)
  together = lu.solve(b)
  a.set(0, 0, 100.0)

  alone = List.filled_by(3, j => lu.solve(b.column(j)))
  for j, solution in alone { expect solution.x == together.x.column(j) }
  expect alone.map(solution => solution.backward_error).max() == together.backward_error
  expect linalg.solve(a, b).x != together.x
}
