import linalg { Cholesky, Eigen, Lu, Matrix, Qr, Scalar, Svd }
import ./samples { Side, dense, imaginary_unit, plain_product }

// Returns a view with a's entries, which is offset, strided, transposed and conjugated, and has
// other numbers all around it.
fn disguised<T: Scalar>(a: Matrix<T>) -> Matrix<T> {
  host = Matrix.from_function(3 * a.columns() + 1, 2 * a.rows() + 2, (i, j) => {
    if i % 3 == 1 and j % 2 == 0 and j > 0 { a.at(j / 2 - 1, i / 3).conj() } else { T(1e9) }
  })

  host.block(1, 2, 3 * a.columns(), 2 * a.rows()).strided(3, 2).adjoint()
}

fn check_same_results<T: Scalar>(size: Side, extra_rows: Side, unit: T, seed: u32) {
  tall = dense(size + extra_rows, size, unit, seed)
  tall_b = dense(size + extra_rows, 2, unit, 1)
  square = plain_product(tall.adjoint(), tall).plus(Matrix<T>.identity(size))
  square_b = dense(size, 2, unit, 2)
  expect disguised(tall) == tall

  expect disguised(tall).times(disguised(square)) == tall.times(square)
  expect disguised(tall).plus(disguised(tall)) == tall.plus(tall)
  expect disguised(tall).minus(tall.scaled(T(3))) == tall.minus(disguised(tall).scaled(T(3)))
  expect disguised(tall).norm_one() == tall.norm_one()
  expect disguised(tall).norm_infinity() == tall.norm_infinity()
  expect disguised(tall).norm_frobenius() == tall.norm_frobenius()

  // Comparing a solution compares its reports too.
  expect Lu(disguised(square)).solve(disguised(square_b)) == Lu(square).solve(square_b)
  expect Cholesky(disguised(square)).solve(disguised(square_b)) == Cholesky(square).solve(square_b)
  expect Qr(disguised(tall)).solve(disguised(tall_b)) == Qr(tall).solve(tall_b)
  expect Svd(disguised(tall)).solve(disguised(tall_b)) == Svd(tall).solve(tall_b)
  expect Eigen(disguised(square)) == Eigen(square)
}

test "a view gives exactly the results of a copy" (size: Side, extra_rows: Side, seed: u32) {
  check_same_results(size, extra_rows, 0.0, seed)
  check_same_results(size, extra_rows, imaginary_unit, seed)
}

test "a factorisation answers for the matrix as it was, each time that it's used" {
  var a = dense(5, 5, 0.0, 1)
  b = dense(5, 3, 0.0, 2)
  lu = Lu(a)
  together = lu.solve(b)
  a.set(0, 0, 100.0)

  alone = List.filled_by(3, j => lu.solve(b.column(j)))
  for j, solution in alone { expect solution.x == together.x.column(j) }
  expect alone.map(solution => solution.backward_error).max() == together.backward_error
  expect linalg.solve(a, b).x != together.x
}
