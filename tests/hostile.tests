// Whatever the entries and shapes, a call returns an error or an answer with a usable report.
import linalg {
  Cholesky, Complex, Eigen, Error, Estimate, Fit, Lu, Matrix, Qr, Regression, Scalar, Shape,
  Solution, Svd,
}
import ./samples { has_orthonormal_columns }

type Few = Int where 0 <= it <= 4

// These are the sizes at which something overflows, underflows or loses its digits.
const extremes = [0.0, 5e-324, 3e-308, 1e-280, 1e-160, 1e-16, 1.0, 3.0, 1e16, 1e160, 1e300, 1.7e308]

data Entry { size: u8, is_negative: Bool }

fn Entry.value(self) -> F64 {
  extremes[Int(@size) % extremes.size] * if @is_negative { -1.0 } else { 1.0 }
}

fn filled<T: Scalar>(rows: Few, columns: Few, entries: [Entry], skip: Int) -> Matrix<T> {
  Matrix.from_function(rows, columns, (i, j) => {
    at = skip + i * columns + j
    T.from_parts(entries[at % entries.size].value(), entries[(3 * at + 1) % entries.size].value())
  })
}

fn check_solution<T: Scalar>(solve: fn() -> Solution<T> fails Error) {
  solution = solve() catch e {
    expect e is :not_square(_) | :singular(_) | :not_positive_definite(_) | :overflow
    return
  }

  expect 0.0 <= solution.backward_error <= 1.0 + 1e-14
  expect solution.condition >= 1.0 and solution.forward_error >= 0.0
}

fn check_fit<T: Scalar>(solve: fn() -> Fit<T> fails Error) {
  fit = solve() catch e {
    expect e is :rank_deficient(_) | :overflow
    return
  }

  expect 0.0 <= fit.backward_error <= 2.0 and fit.residual_norms.all(norm => norm >= 0.0)
  expect fit.condition >= 1.0 and fit.forward_error >= 0.0
}

fn check_all<T: Scalar>(a: Matrix<T>, b: Matrix<T>) {
  check_solution(() => Lu(a).solve(b))
  check_fit(() => linalg.least_squares(a, b))
  tolerance: F64? = each(none, 0.0)
  check_fit(() => Qr(a, tolerance).solve(b))
  check_fit(() => Svd(a, tolerance).solve(b))
  expect has_orthonormal_columns(Qr(a).q())
  expect has_orthonormal_columns(Svd(a).u()) and has_orthonormal_columns(Svd(a).v())
  if a.rows() != a.columns() { return }

  hermitian = Matrix.from_function(a.rows(), a.rows(), (i, j) => {
    if i == j { T(a.at(i, i).real().abs()) } else if i > j { a.at(i, j) } else { a.at(j, i).conj() }
  })

  check_solution(() => Cholesky(hermitian).solve(b))
  eigen = Eigen(hermitian) catch :overflow { return }
  expect has_orthonormal_columns(eigen.vectors)
}

test "extreme entries cause no crash, stall or NaN" (
  rows: Few,
  columns: Few,
  first: Entry,
  rest: List<Entry>,
) {
  entries = List.filled(1, first) + rest
  if each(true, false) {
    check_all(filled<F64>(rows, columns, entries, 0), filled<F64>(rows, 2, entries, 17))
  } else {
    check_all(filled<Complex>(rows, columns, entries, 0), filled<Complex>(rows, 2, entries, 17))
  }
}

fn is_number<T: Scalar>(number: T) -> Bool {
  not (number.real().is_nan() or number.imaginary().is_nan())
}

fn is_usable<T: Scalar>(estimate: Estimate<T>?) -> Bool {
  known = estimate else return true
  is_number(known.value) and (known.standard_error else 0.0) >= 0.0
}

// No entries or valid weights make it fail.
fn check_regression<T: Scalar>(a: Matrix<T>, b: Matrix<T>, weights: [F64]) {
  regression = Regression(a, b, weights)
  check_fit(() => regression.fit())
  expect regression.leverages().all(leverage => 0.0 <= leverage <= 1.0)
  expect regression.leverages().sum().is_near(F64(regression.rank()), 1e-13)
  for column in 0..b.columns() {
    expect regression.residuals(column).all(is_number)
    expect (regression.noise_level(column) else 0.0) >= 0.0
    expect regression.predict(a, column).all(is_usable)
    expect regression.left_out_predictions(column).all(is_usable)
    for i in 0..a.columns() {
      expect (regression.coefficient(i, column) is not none) == regression.is_determined(i)
      expect is_usable(regression.coefficient(i, column))
      expect (regression.rounding_error(i, column) else 0.0) >= 0.0
      for j in 0..a.columns() {
        expect is_number(regression.covariance(i, j, column) else T(0))
      }
    }
  }
}

test "extreme entries and weights give a regression no error or NaN" (
  rows: Few,
  columns: Few,
  first: Entry,
  rest: List<Entry>,
) {
  entries = List.filled(1, first) + rest
  weights = filled<F64>(rows, 1, entries, 29).entries().map(weight => weight.abs())
  check_regression(
    filled<F64>(rows, columns, entries, 0),
    filled<F64>(rows, 2, entries, 17),
    weights,
  )
  check_regression(
    filled<Complex>(rows, columns, entries, 0),
    filled<Complex>(rows, 2, entries, 17),
    weights,
  )
}

test "a result with more entries than any list can hold is an error" {
  side = 1 << each(25, 32, 56)
  (tall, wide) = (Matrix<F64>.zeros(side, 0), Matrix<F64>.zeros(0, side))
  expect tall.times(wide) fails :too_large(shape) and shape == Shape { rows: side, columns: side }
  expect Svd(wide).solve(wide) fails :too_large(_)
  expect linalg.least_squares(wide, wide) fails :too_large(_)
  expect Regression(wide, wide) fails :too_large(_)
  expect Matrix.from_function(side, side, (_, _) => 0.0) fails :too_large(_)
}

test "a matrix with no entries takes no time, however long its other side is" {
  wide = Matrix<F64>.zeros(0, 1 << 56)
  a = each(wide, wide.transpose())
  expect a.norm_one() == 0.0 and a.norm_infinity() == 0.0 and a.norm_frobenius() == 0.0
  expect a.plus(a) == a and a.scaled(2.0) == a
  expect wide.times(wide.transpose()) == Matrix.zeros(0, 0)
  expect linalg.singular_values(a).is_empty() and Svd(a).rank() == 0
}

test "a factorisation can solve even though a factor is too large to be returned" {
  a = Matrix.from_rows([[1.5e308, 1.5e308], [1.5e308, -1.5e308]])
  b = Matrix.from_column([1.5e308, 0.0])
  expect Lu(a).upper() fails :overflow
  expect Qr(a).r() fails :overflow
  expect Svd(a).values() fails :overflow
  for x in [Lu(a).solve(b).x, Qr(a).solve(b).x, Svd(a).solve(b).x] {
    expect x.entries().all(entry => entry.is_near(0.5, 1e-15))
  }
}

test "a breakdown is reported before a right-hand side of the wrong height" {
  (a, b) = (Matrix<F64>.zeros(2, 2), Matrix<F64>.zeros(3, 1))
  expect Qr(a).solve(b) fails :rank_deficient(0)
  expect linalg.solve(a, b) fails :singular(0)
}

test "a matrix with no entries has condition 1" {
  a = Matrix<F64>.zeros(0, 0)
  expect [Lu(a).condition, Cholesky(a).condition, Qr(a).condition(), Svd(a).condition()].all(
    condition => condition == 1.0
  )
}
