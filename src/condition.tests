import /tests/samples { dense, imaginary_unit, plain_product }
import ./matrix { Matrix }

// Multiplying by `inverse` stands in for solving.
fn estimate<T: Scalar>(inverse: Matrix<T>) -> F64 {
  estimate_inverse_norm<T>(
    inverse.rows(),
    (edit x) => multiply(inverse, edit x),
    (edit x) => multiply(inverse.adjoint(), edit x),
  )
}

fn multiply<T: Scalar>(a: Matrix<T>, edit x: [T]) {
  column = Matrix.from_column(x) catch _ { panic("the vector isn't finite") }
  x.copy_from((plain_product(a, column) catch _ { panic("the product overflowed") }).entries())
}

fn check_estimate<T: Scalar>(inverse: Matrix<T>) {
  expect inverse.norm_one() / 3.0 <= estimate(inverse) <= inverse.norm_one() * (1.0 + 1e-14)
}

test "the estimate is a lower bound, and is close for these random matrices" {
  size = each(0, 1, 2, 5, 20)
  seed = each(0..10)
  check_estimate(dense(size, size, 0.0, seed))
  check_estimate(dense(size, size, imaginary_unit, seed))
}

test "the climb finds a large column that the first guess cancels" {
  expect estimate(Matrix<F64>.from_rows([[1, 0, 0], [0, 90, -89], [0, 0, 1]])) == 90.0
}

test "the zigzag notices columns that the climb can't see" {
  inverse = Matrix<F64>.from_rows([[2, 0, 0], [0, 101, -100], [0, -100, 101]])
  expect 150.0 < estimate(inverse) < inverse.norm_one()
}

test "a solve that overflows makes the estimate infinite" {
  bad = each(F64.nan(), F64.infinity())
  expect estimate_inverse_norm<F64>(2, (edit x) => x.fill(bad), (edit x) => x.fill(1.0))
    == F64.infinity()
  expect estimate_inverse_norm<F64>(2, (edit x) => x.fill(1.0), (edit x) => x.fill(bad))
    == F64.infinity()
}
