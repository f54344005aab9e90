// Each tolerance that the documentation gives is tried from both sides.
import linalg { Matrix, Qr, Svd }

// A matrix whose two directions have the sizes 1 and `small`, times a power of two.
fn two_directions(rows: Size, columns: Size, small: F64, exponent: Int) -> Matrix<F64> {
  Matrix.from_function(rows, columns, (i, j) => {
    if i == j and i < 2 { [1.0, small][i].ldexp(exponent) } else { 0.0 }
  })
}

test "the default rank tolerance is epsilon times the longer side" {
  (rows, columns) = each((40, 2), (2, 40), (40, 40), (3, 7))
  exponent = each(0, 600, -600)
  limit = F64(max(rows, columns)) * F64.epsilon()

  at_limit = two_directions(rows, columns, limit, exponent)
  expect Qr(at_limit).rank() == 1 and Svd(at_limit).rank() == 1
  expect linalg.least_squares(at_limit, Matrix<F64>.zeros(rows, 1)).rank == 1

  over = two_directions(rows, columns, 1.001 * limit, exponent)
  expect Qr(over).rank() == 2 and Svd(over).rank() == 2
  expect linalg.least_squares(over, Matrix<F64>.zeros(rows, 1)).rank == 2
}

test "a chosen rank tolerance is a fraction of the largest direction, whatever the shape" {
  a = two_directions(40, 2, 0.25, each(0, 600, -600))
  expect Qr(a, 0.25).rank() == 1 and Svd(a, 0.25).rank() == 1
  expect Qr(a, 0.249).rank() == 2 and Svd(a, 0.249).rank() == 2
  expect Qr(a, 1.0).rank() == 0 and Svd(a, 1.0).rank() == 0
}
