import /tests/samples { dense, imaginary_unit, plain_product }
import ./cholesky { Cholesky }
import ./lu { Lu }
import ./matrix { Matrix }
import ./qr { Qr }

// Multiplying by `inverse` stands in for solving.
fn estimate<T: Scalar>(inverse: Matrix<T>) -> F64 {
  estimate_inverse_norm<T>(
    inverse.rows(),
    (edit x) => multiply(inverse, edit x),
    (edit x) => multiply(inverse.adjoint(), edit x),
  )
}

fn multiply<T: Scalar>(a: Matrix<T>, edit x: [T]) {
  column = Matrix.from_column(x) catch _ { panic("the vector isn't finite") }
  x.copy_from((plain_product(a, column) catch _ { panic("the product overflowed") }).entries())
}

fn check_estimate<T: Scalar>(inverse: Matrix<T>) {
  expect inverse.norm_one() / 3.0 <= estimate(inverse) <= inverse.norm_one() * (1.0 + 1e-14)
}

test "the estimate is a lower bound, and is close for these random matrices" {
  size = each(0, 1, 2, 5, 20)
  seed = each(0..10)
  check_estimate(dense(size, size, 0.0, seed))
  check_estimate(dense(size, size, imaginary_unit, seed))
}

test "the climb finds a large column that the first guess cancels" {
  expect estimate(Matrix<F64>.from_rows([[1, 0, 0], [0, 90, -89], [0, 0, 1]])) == 90.0
}

test "the zigzag notices columns that the climb can't see" {
  inverse = Matrix<F64>.from_rows([[2, 0, 0], [0, 101, -100], [0, -100, 101]])
  expect 150.0 < estimate(inverse) < inverse.norm_one()
}

test "a solve that overflows makes the estimate infinite" {
  bad = each(F64.nan(), F64.infinity())
  expect estimate_inverse_norm<F64>(2, (edit x) => x.fill(bad), (edit x) => x.fill(1.0))
    == F64.infinity()
  expect estimate_inverse_norm<F64>(2, (edit x) => x.fill(1.0), (edit x) => x.fill(bad))
    == F64.infinity()
}

// A factorisation that gives the estimator a wrong solve still gets a plausible number. So its
// estimate is compared with the one for an inverse that's written out. LU finds that, since it
// keeps the zeros in a triangle's inverse exact, and the estimator reads their signs.
fn check_condition<T: Scalar>(condition: F64, a: Matrix<T>) {
  inverse = Lu(a).solve(Matrix<T>.identity(a.rows())).x
  expect (condition / (a.norm_one() * estimate(inverse)) - 1.0).abs() < 1e-9
}

fn check_factorisations<T: Scalar>(size: Size, unit: T, seed: Int) {
  square = dense(size, size, unit, seed)
  lu = Lu(square)
  check_condition(lu.condition, plain_product(lu.permutation(), square))

  tall = dense(size + 3, size, unit, seed)
  qr = Qr(tall)
  check_condition(qr.condition(), qr.r())
  expect qr.solve(tall).condition == qr.condition()

  gram = plain_product(tall.adjoint(), tall)
  check_condition(Cholesky(gram).condition, gram)
}

test "each factorisation gives the estimator its inverse, and the adjoint of that" {
  size = each(2, 5, 12)
  seed = each(0..10)
  check_factorisations(size, 0.0, seed)
  check_factorisations(size, imaginary_unit, seed)
}
