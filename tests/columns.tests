// With several columns in b, each is solved as if it were alone, and the report is the worst one's.
import linalg { Cholesky, Fit, Lu, Matrix, Qr, Scalar, Solution, Svd }
import ./samples { Side, dense, imaginary_unit, plain_product, shifted }

// The size of a column of b. Beside a large A, a tiny column's answer underflows, and so is bad.
table Column | size: F64 {
  zero       | 0.0
  tiny       | 1e-300
  ordinary   | 1.0
  huge       | 1e300
}

type Columns = List<Column> where 1 <= it.size <= 4

fn right_sides<T: Scalar>(rows: Size, columns: Columns, unit: T, seed: u32) -> Matrix<T> {
  b = dense(rows, columns.size, unit, Int(seed) + 1)
  Matrix.from_function(rows, columns.size, (i, j) => b.at(i, j) * columns[j].size)
}

fn check_solution<T: Scalar, E>(b: Matrix<T>, solve: fn(Matrix<T>) -> Solution<T> fails E) {
  together = solve(b)
  alone = List.filled_by(b.columns(), j => solve(b.column(j)))
  for j, solution in alone { expect solution.x == together.x.column(j) }
  expect alone.map(solution => solution.backward_error).max() == together.backward_error
  expect alone.map(solution => solution.forward_error).max() == together.forward_error
}

fn check_fit<T: Scalar, E>(b: Matrix<T>, solve: fn(Matrix<T>) -> Fit<T> fails E) {
  together = solve(b)
  alone = List.filled_by(b.columns(), j => solve(b.column(j)))
  for j, fit in alone { expect fit.x == together.x.column(j) }
  expect alone.map(fit => fit.residual_norms[0]) == together.residual_norms
  expect alone.map(fit => fit.backward_error).max() == together.backward_error
  expect alone.map(fit => fit.forward_error).max() == together.forward_error
}

fn check_every_solver<T: Scalar>(size: Side, columns: Columns, unit: T, seed: u32) {
  root = dense(size + 2, size, unit, seed)
  tall = shifted(root, 300)
  tall_b = right_sides(size + 2, columns, unit, seed)
  check_fit(tall_b, b => Qr(tall).solve(b))
  check_fit(tall_b, b => Svd(tall).solve(b))

  square = shifted(plain_product(root.adjoint(), root), 300)
  square_b = right_sides(size, columns, unit, seed)
  check_solution(square_b, b => Lu(square).solve(b))
  check_solution(square_b, b => Cholesky(square).solve(b))
}

test "a report on several columns is the worst of their own reports" (
  size: Side,
  columns: Columns,
  seed: u32,
) {
  check_every_solver(size, columns, 0.0, seed)
  check_every_solver(size, columns, imaginary_unit, seed)
}

test "one bad answer spoils the report, whichever column it's in" {
  bad = each(0..3)
  a = Matrix.from_column([1e300])
  b = Matrix.from_function(1, 3, (_, j) => if j == bad { 1e-300 } else { 1e300 })

  fit = each(Qr(a).solve(b), Svd(a).solve(b))
  expect fit.x.at(0, bad) == 0.0 and fit.x.at(0, (bad + 1) % 3) == 1.0
  expect fit.backward_error > 0.5 and fit.forward_error == F64.infinity()

  solution = each(Lu(a).solve(b), Cholesky(a).solve(b))
  expect solution.backward_error == 1.0 and solution.forward_error == F64.infinity()
}

test "a fit's worst forward error needn't be in the column with the worst backward error" {
  // Both answers are exact. One column has a large residual, which makes its answer sensitive.
  a = Matrix.from_rows([[1.0, 0.0], [0.0, 2.0.powi(-10)], [0.0, 0.0]])
  sensitive = each(0, 1)
  b = Matrix.from_function(3, 2, (i, j) => [1.0, 0.0, if j == sensitive { 1e6 } else { 0.0 }][i])

  fit = each(Qr(a).solve(b), Svd(a).solve(b))
  expect fit.backward_error == 0.0 and fit.forward_error > 1e-4
  expect linalg.least_squares(a, b.column(1 - sensitive)).forward_error < 1e-12
}
