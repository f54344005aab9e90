// The answer to a square system, and the report on how far to trust it.
import ./error { Error }
import ./grid { Grid, check_size }
import ./kernels
import ./matrix { Matrix }
import ./original { Original }
import ./precision { unit_roundoff }
import ./scalar { Scalar }
import ./scaling

// The answer to Ax = b. All norms here are 1-norms. If b has several columns, so does x, and each
// error is that of the worst column.
pub data Solution<T: Scalar> {
  x: Matrix<T>,
  // The smallest relative change to A and b that would make x exact, which is
  // |b - Ax| / (|A| |x| + |b|). It's measured with the original A and b. Near 1e-16 is ideal.
  backward_error: F64,
  // An estimate of |A| |inverse of A|, which is how much a change to A or b can be magnified in x.
  // It can run low, usually by less than a factor of 3, but by any amount for an unlucky matrix.
  condition: F64,
  // An estimate of |x - exact x| / |exact x|, from the other two, so it can run low as well. It's
  // infinity if no digit of x can be trusted.
  forward_error: F64,
}

// Finds x column by column. `solve` answers for A divided by 2^exponent, and is given each column
// of b at a scale of its own, so that a large column can't drown a small one.
internal inline fn solve_columns<T: Scalar>(
  original: Original<T>,
  b: Grid<T>,
  exponent: Int,
  solve: fn([T]) -> List<T>,
) -> Matrix<T> fails Error {
  if b.rows != original.grid.rows { fail :shape_mismatch(original.shape(), b.shape()) }
  check_size(original.grid.columns, b.columns)

  var x = Grid<T>.zeros(original.grid.columns, b.columns)
  for j in 0..b.columns {
    b_exponent = scaling.lossless_exponent(b.column(j))
    x.column(j).copy_from(solve(scaling.shifted(b.column(j), -b_exponent)))
    scaling.shift(edit x.column(j), b_exponent - exponent)
  }

  Matrix.from_grid(x)
}

// Whether no column of x has a larger backward error than the one that's reported.
internal spec fn Solution.covers(self, original: Original<T>, b: Grid<T>) -> Bool {
  answers = @x.to_grid()
  answers.rows == original.grid.columns
    and b.rows == original.grid.rows
    and answers.columns == b.columns
    and every j in 0..b.columns {
      not column_error(original, answers.column(j), b.column(j)) > @backward_error
    }
}

// Judges the x that the caller will get, so that the report covers any underflow in it too.
internal fn Solution.judge(
  original: Original<T>,
  take x: Matrix<T>,
  b: Grid<T>,
  condition: F64,
) -> Solution<T> {
  require x.rows() == original.grid.columns, b.rows == original.grid.rows, x.columns() == b.columns
  claim identical(result.x, old x) and identical(result.condition, condition)
  claim result.covers(original, b)

  unknowns = x.to_grid()
  errors = List.filled_by(b.columns, j => column_error(original, unknowns.column(j), b.column(j)))
  backward_error = errors.max() else 0.0
  Solution { x, backward_error, condition, forward_error: forward_error(backward_error, condition) }
}

// The backward error of one column.
internal fn column_error<T: Scalar>(original: Original<T>, x: [T], b: [T]) -> F64 {
  require x.size == original.grid.columns, b.size == original.grid.rows

  residual = original.residual(x, b)
  miss = kernels.sum_of_magnitudes(residual.r)
  size = original.norm_one * kernels.sum_of_magnitudes(residual.x)
    + kernels.sum_of_magnitudes(residual.b)
  if miss == 0.0 { 0.0 } else { miss / size }
}

// The standard bound (Higham, Accuracy and Stability of Numerical Algorithms, theorem 7.2). A
// backward error under one rounding counts as one, or a singular matrix could look trustworthy.
fn forward_error(backward_error: F64, condition: F64) -> F64 {
  magnified = condition * max(backward_error, unit_roundoff)
  if magnified < 1.0 { 2.0 * magnified / (1.0 - magnified) } else { F64.infinity() }
}
