// The Cholesky factorisation, which takes half the work of LU and has no element growth.
import ./condition { condition_number, estimate_inverse_norm }
import ./error { Error }
import ./grid { Grid }
import ./hermitian { check_hermitian }
import ./kernels
import ./matrix { Matrix }
import ./original { Original }
import ./scalar { Scalar }
import ./scaling
import ./solution { Solution, solve_columns }
import ./triangular

// A = L * adjoint(L) for a symmetric or Hermitian positive definite A, where L is lower triangular
// and its diagonal is real and positive.
pub type Cholesky<T: Scalar> {
  original: Original<T>,
  // This is L divided by 2^exponent. What's above the diagonal means nothing.
  factor: Grid<T>,
  exponent: Int,
  // An estimate of the condition number in the 1-norm. It can run low.
  pub readonly condition: F64,
}

pub fn Cholesky.new(a: Matrix<T>) -> Cholesky<T> fails Error {
  claim (fails :not_square(_)) == (a.rows() != a.columns())
  claim if succeeds { result.size() == a.rows() }

  check_hermitian(a)

  unscaled = a.to_grid()
  exponent = scaling.lossless_exponent(unscaled.entries).floor_div(2)
  var factor = unscaled.shifted(-2 * exponent)
  eliminate(edit factor)

  // The inverse is Hermitian too, so it's its own adjoint.
  original = Original(a)
  inverse_norm = estimate_inverse_norm<T>(
    a.rows(),
    (edit x) => substitute(factor, edit x),
    (edit x) => substitute(factor, edit x),
  )
  condition =
    condition_number(original.norm_one, inverse_norm.ldexp(original.exponent - 2 * exponent))
  Cholesky { original, factor, exponent, condition }
}

// Solves Ax = b for each column of b.
pub fn Cholesky.solve(self, b: Matrix<T>) -> Solution<T> fails Error {
  claim (fails :shape_mismatch(_, _)) == (b.rows() != @size())
  claim if succeeds { result.x.columns() == b.columns() }

  x = solve_columns(@original, b, 2 * @exponent, column => {
    var unknowns = copy column
    substitute(@factor, edit unknowns)
    unknowns
  })

  Solution.judge(@original, x, b, @condition)
}

// The number of rows, and of columns.
pub fn Cholesky.size(self) -> Size { @original.grid.rows }

pub fn Cholesky.lower(self) -> Matrix<T> fails Error {
  lower =
    Grid.from_function(@size(), @size(), (i, j) => if i >= j { @factor.at(i, j) } else { T(0) })
  Matrix.from_grid(lower.shifted(@exponent))
}

// Replaces the lower triangle of a matrix by its factor.
fn eliminate<T: Scalar>(edit a: Grid<T>) fails Error {
  for k in 0..a.rows {
    // This refuses a NaN too. Only a matrix that isn't positive definite can overflow here, and an
    // overflow anywhere in a row reaches that row's pivot.
    pivot = a.at(k, k).real()
    if not pivot > 0.0 { fail :not_positive_definite(k) }

    root = pivot.sqrt()
    a.at(k, k) = T(root)
    for edit entry in a.column(k)[k + 1..] { entry = entry / root }

    column = copy a.column(k)
    for j in k + 1..a.columns {
      kernels.add_multiple(edit a.column(j)[j..], -column[j].conj(), column[j..])
    }
  }
}

fn substitute<T: Scalar>(factor: Grid<T>, edit x: [T]) {
  triangular.solve_lower(factor, :stored, edit x)
  triangular.solve_lower_adjoint(factor, :stored, edit x)
}
