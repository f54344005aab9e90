// A fit doesn't depend on the units of its columns.
import linalg { Complex, Fit, Matrix, Qr, Scalar, Svd }
import random
import ./agreement { agrees, all_agree }
import ./designs { readings, two_groups }
import ./samples { Kind, Sample, Side, dense, imaginary_unit, in_units, plain_product }

// The fit of independent columns, which a kept Qr has to give too.
fn only_fit<T: Scalar>(a: Matrix<T>, b: Matrix<T>) -> Fit<T> {
  fit = linalg.least_squares(a, b)
  expect fit.rank == a.columns() and Qr(a).solve(b) == fit
  fit
}

test "a line is fitted to a day of Unix times" {
  a = Matrix.from_function(86_400, 2, (i, j) => if j == 0 { 1.0 } else { F64(1_700_000_000 + i) })
  fit = only_fit(a, Matrix.from_function(86_400, 1, (i, _) => 20.0 + F64(i) / 8192.0))
  expect all_agree(fit.x.entries(), [-207499.53125, 1.0 / 8192.0]) and fit.residual_norms[0] < 1e-6
}

test "a huge column doesn't hide a column of ones, except from Svd" {
  a = Matrix.from_function(4, 2, (i, j) => if j == 0 { 1.0 } else { F64(i + 1) * 1e15 })
  fit = only_fit(a, Matrix.from_column(readings))
  expect all_agree(fit.x.entries(), [3.5, 1.4e-15]) and agrees(fit.residual_norms[0], 4.2.sqrt())
  expect Svd(a).rank() == 1
}

test "a tiny complex column counts" {
  a = Matrix.from_function(4, 2, (i, j) => [Complex(1), imaginary_unit * F64(i + 1) * 1e-20][j])
  fit = only_fit(a, Matrix.from_column(readings.map(reading => Complex(reading))))
  expect all_agree(fit.x.entries(), [Complex(3.5), imaginary_unit * -1.4e20])
  expect agrees(fit.residual_norms[0], 4.2.sqrt())
}

test "a cubic in the year is fitted" {
  a = Matrix.from_function(75, 4, (i, j) => F64((1950 + i).pow(j)))
  fit = only_fit(a, Matrix.from_function(75, 1, (i, _) => F64((1950 + i - 1987).pow(3))))
  expect all_agree(fit.x.entries(), [-7845011803.0, 11844507.0, -5961.0, 1.0], digits: 6)
  expect fit.residual_norms[0] < 0.01
}

test "dependent columns still count beside a huge one" {
  a = two_groups(step: 1e18)
  fit = linalg.least_squares(a, Matrix.from_column(readings))
  x = fit.x.entries()
  expect fit.rank == 3 and agrees(fit.residual_norms[0], 2.0)
  expect agrees(x[0] + x[1], 3.5) and agrees(x[0] + x[2], 3.0) and agrees(x[3], 1.5e-18)
}

test "dependent columns have the same rank and residual in other units" {
  a = Matrix<F64>.from_rows([[2, -1, -4], [-34, -37, -12], [4, 25, 32]])
  b = Matrix.from_column([1.0, 2.0, 3.0])
  fit = linalg.least_squares(a, b)
  expect fit.rank == 2 and fit.residual_norms[0].is_near(1.59200589, 5e-9)
  expect all_agree(fit.x.entries(), [-0.0855761144, -0.00479889180, 0.100653045], digits: 8)

  rescaled = linalg.least_squares(in_units(a, [0, 70, -70]), b)
  expect rescaled.rank == 2 and agrees(rescaled.residual_norms[0], fit.residual_norms[0])
}

test "comparable columns get the shortest x, and a column of zeros never counts" {
  wide = linalg.least_squares(Matrix<F64>.from_rows([[1, 2]]), Matrix.from_column([5.0]))
  expect wide.rank == 1 and all_agree(wide.x.entries(), [1.0, 2.0])

  (a, b) = (Matrix<F64>.from_rows([[1, 0], [1, 0]]), Matrix.from_column([1.0, 3.0]))
  fit = linalg.least_squares(a, b)
  expect fit.rank == 1
    and all_agree(fit.x.entries(), [2.0, 0.0])
    and agrees(fit.residual_norms[0], 2.0.sqrt())
  expect Qr(a).solve(b) fails :rank_deficient(1)
}

// How many powers of two a column may be multiplied or divided by.
table Spread | reach: Int {
  slight     | 1
  moderate   | 5
  wide       | 20
  extreme    | 300
}

// Half of the exponents are at the ends of their range.
fn draw_exponents(count: Size, spread: Spread, seed: u32) -> List<Int> {
  var rng = random.new(seed)
  reach = spread.reach
  List.filled_by(count, _ => (rng.below(4 * reach + 1) - 2 * reach).clamp(-reach, reach))
}

// The sizes of b and of each term of Ax, added up. Rounding is relative to this, in any units.
fn size_of_terms<T: Scalar>(a: Matrix<T>, x: Matrix<T>, b: Matrix<T>) -> F64 {
  terms = List.filled_by(a.columns(), j => a.column(j).norm_frobenius() * x.at(j, 0).magnitude())
  b.norm_frobenius() + terms.sum()
}

fn check_other_units<T: Scalar>(a: Matrix<T>, b: Matrix<T>, exponents: [Int]) {
  other = in_units(a, exponents)
  for tolerance in [none, some(0.0), some(1e-6), some(0.5)] {
    expect Qr(other, tolerance).rank() == Qr(a, tolerance).rank()
  }

  (fit, other_fit) = (linalg.least_squares(a, b), linalg.least_squares(other, b))
  expect other_fit.rank == fit.rank

  rounding =
    8.0 * F64.epsilon() * (size_of_terms(a, fit.x, b) + size_of_terms(other, other_fit.x, b))
  expect other_fit.residual_norms[0].is_near(fit.residual_norms[0], rounding)
  expect other_fit.residual_norms[0].is_near(
    b.minus(plain_product(other, other_fit.x)).norm_frobenius(),
    rounding,
  )

  expect other_fit.backward_error <= 40.0 * F64.epsilon()
  if fit.rank < a.columns() { return }

  expect in_units(other_fit.x.transpose(), exponents) == fit.x.transpose()
  expect Qr(other).solve(b) == other_fit
}

test "other units change only the coefficients, each by its column's factor" (
  kind: Kind,
  rows: Side,
  columns: Side,
  spread: Spread,
  seed: u32,
) {
  // Its entries aren't ordinary numbers, and would underflow in other units.
  if kind is :scattered { return }

  sample = Sample { kind, rows, columns, scale: :ordinary, seed }
  exponents = draw_exponents(columns, spread, seed)
  check_other_units(sample.real(), dense(rows, 1, 0.0, 5), exponents)
  check_other_units(sample.complex(), dense(rows, 1, imaginary_unit, 5), exponents)
}

type Few = Int where 0 <= it <= 5

// Columns of whole numbers, which a heavy diagonal makes independent.
fn independent<T: Scalar>(rows: Size, columns: Size, unit: T, seed: u32) -> Matrix<T> {
  var rng = random.new(seed)
  Matrix.from_function(rows, columns, (i, j) => {
    T(rng.below(9) - 4 + 30 * Int(i == j)) + unit * F64(rng.below(9) - 4)
  })
}

// The columns of `basis` and `extra` exact combinations of them, in any order.
fn with_combinations<T: Scalar>(basis: Matrix<T>, extra: Size, unit: T, seed: u32) -> Matrix<T> {
  var rng = random.new(seed), order = List.filled_by(basis.columns() + extra, j => j)
  rng.shuffle(edit order)
  weights = Matrix.from_function(basis.columns(), order.size, (i, j) => {
    if order[j] < basis.columns() { return T(Int(order[j] == i)) }
    if rng.chance(0.5) { T(0) } else { T(rng.below(7) - 3) + unit * F64(rng.below(2)) }
  })

  plain_product(basis, weights)
}

fn check_known_rank<T: Scalar>(basis: Matrix<T>, extra: Size, spread: Spread, unit: T, seed: u32) {
  exponents = draw_exponents(basis.columns() + extra, spread, seed)
  a = in_units(with_combinations(basis, extra, unit, seed), exponents)
  b = dense(a.rows(), 1, unit, seed)
  fit = linalg.least_squares(a, b)
  expect fit.rank == basis.columns()

  best = plain_product(basis, Svd(basis).solve(b).x)
  expect plain_product(a, fit.x).minus(best).norm_frobenius() <= 1e-11 * b.norm_frobenius()
  if spread is :slight {
    shortest = Svd(a, rank_tolerance: 1e-10).solve(b).x
    expect fit.x.minus(shortest).norm_frobenius() <= 1e-12 * shortest.norm_frobenius()
  }

  // Qr may miss that columns are dependent, but then its report has to warn of it.
  by_qr = Qr(a).solve(b) catch :rank_deficient(_) { return }
  expect extra == 0 or by_qr.forward_error > 0.1
}

test "columns of a known rank get that rank and the best fit, in any units" (
  rank: Few,
  extra_rows: Few,
  extra_columns: Few,
  spread: Spread,
  seed: u32,
) {
  rows = rank + extra_rows
  check_known_rank(independent(rows, rank, 0.0, seed), extra_columns, spread, 0.0, seed)

  unit = imaginary_unit
  check_known_rank(independent(rows, rank, unit, seed), extra_columns, spread, unit, seed)
}

// The second column is a multiple of the first. Each list has the real or the imaginary parts.
const hidden_multiples: List<(List<F64>, List<F64>)> = [
  ([-1, 14, -17, 64], [7, -38, -26, 166]),
  ([-1129, -190, 5523, 8379], [-57, -855, -9695, 2128]),
  ([-1108, 2294, -6870, -7270], [-3617, -1945, 7000, -2820]),
]

test "dependent columns are found even if factoring them rounds by more than the tolerance" {
  (re, im) = each(hidden_multiples)
  a = Matrix.from_function(2, 2, (i, j) => Complex { re: re[2 * i + j], im: im[2 * i + j] })
  expect linalg.least_squares(in_units(a, [0, each(0, 300)]), a.column(0)).rank == 1
}
