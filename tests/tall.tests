// Rounding errors mustn't grow with the number of rows. They pile up fastest when values repeat, as
// they do in a column of ones, since each addition then rounds the same way.
import linalg { Matrix, Qr, Svd }
import math

test "the mean of a million values has the errors that its report says" {
  rows = 1_000_003
  b = Matrix.from_function(rows, 1, (i, _) => if i < rows / 2 { 1.1 } else { -1.0999 })
  ones = Matrix.from_function(rows, 1, (_, _) => 1.0)
  mean = math.exact_sum(b.entries()) / F64(rows)

  fit = each(Qr(ones).solve(b), Svd(ones).solve(b))
  miss = (fit.x.at(0, 0) - mean).abs()
  expect fit.backward_error.is_near(miss * F64(rows).sqrt() / b.norm_frobenius(), 1e-15)
  expect miss / mean <= fit.forward_error
}
