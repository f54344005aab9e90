// The Cholesky factorisation, which takes half the work of LU and has no element growth.
import ./condition { condition_number, estimate_inverse_norm }
import ./error { Error }
import ./grid { Grid }
import ./hermitian { check_hermitian }
import ./matrix { Matrix }
import ./original { Original }
import ./scalar { Scalar }
import ./scaling { Exponent }
import ./solution { Solution, solve_columns }
import ./tiles { Panel, add_product, panel_depth, tile_columns, tile_rows }
import ./triangular

// A = L * adjoint(L) for a symmetric or Hermitian positive definite A, where L is lower triangular
// and its diagonal is real and positive.
pub type Cholesky<T: Scalar> {
  original: Original<T>,
  // This is L divided by 2^exponent. What's above the diagonal means nothing.
  factor: Grid<T>,
  exponent: Exponent,
  // An estimate of the condition number in the 1-norm. It can run low.
  pub readonly condition: F64,
}
  where original.grid.columns == original.grid.rows
    and factor.rows == original.grid.rows
    and factor.columns == original.grid.rows

pub fn Cholesky.new(a: Matrix<T>) -> Cholesky<T> fails Error {
  claim (fails :not_square(_)) == (a.rows() != a.columns())
  claim if succeeds { result.size() == a.rows() }

  unscaled = a.to_grid()
  check_hermitian(unscaled)

  exponent = scaling.lossless_exponent(unscaled.entries).floor_div(2)
  var factor = unscaled.shifted(-2 * exponent)
  eliminate(edit factor)

  // The inverse is Hermitian too, so it's its own adjoint.
  original = Original(a)
  inverse_norm = estimate_inverse_norm<T>(
    a.rows(),
    (edit x) => substitute(factor, edit x),
    (edit x) => substitute(factor, edit x),
  )
  condition =
    condition_number(original.norm_one, inverse_norm.ldexp(original.exponent - 2 * exponent))
  Cholesky { original, factor, exponent, condition }
}

// Solves Ax = b for each column of b.
pub fn Cholesky.solve(self, b: Matrix<T>) -> Solution<T> fails Error {
  claim (fails :shape_mismatch(_, _)) == (b.rows() != @size())
  claim if succeeds { result.x.shape() == b.shape() }
  claim if succeeds {
    result.covers(@original, b.to_grid()) and identical(result.condition, @condition)
  }

  claim succeeds or fails :shape_mismatch(_, _) or fails :overflow

  @solve_grid(b.to_grid())
}

// This only sees b's entries, which is why a view gets the same answer as a copy.
fn Cholesky.solve_grid(self, b: Grid<T>) -> Solution<T> fails Error {
  x = solve_columns(@original, b, 2 * @exponent, column => {
    var unknowns = copy column
    substitute(@factor, edit unknowns)
    unknowns
  })

  Solution.judge(@original, x, b, @condition)
}

// The number of rows, and of columns.
pub fn Cholesky.size(self) -> Size { @original.grid.rows }

pub fn Cholesky.lower(self) -> Matrix<T> fails Error {
  lower =
    Grid.from_function(@size(), @size(), (i, j) => if i >= j { @factor.at(i, j) } else { T(0) })
  Matrix.from_grid(lower.shifted(@exponent))
}

// Replaces the lower triangle of a matrix by its factor. Columns are eliminated a panel at a time,
// so that the rest are updated by one fast product.
fn eliminate<T: Scalar>(edit a: Grid<T>) fails Error {
  require a.columns == a.rows
  claim succeeds or fails :not_positive_definite(_)

  for first in 0..a.rows by panel_depth {
    end = min(first + panel_depth, a.rows)
    eliminate_panel(edit a, first, end)

    lower = Panel<T, tile_rows>(a.rows - end, end - first, (i, k) => a.at(end + i, first + k))
    adjoint =
      Panel<T, tile_columns>(a.rows - end, end - first, (j, k) => -a.at(end + j, first + k).conj())
    add_product(edit a, lower, adjoint, :lower)
  }
}

fn eliminate_panel<T: Scalar>(edit a: Grid<T>, first: Int, end: Int) fails Error {
  require 0 <= first <= end <= a.rows, a.columns == a.rows

  for k in first..end {
    // This refuses a NaN too. Only a matrix that isn't positive definite can overflow here, and an
    // overflow anywhere in a row reaches that row's pivot.
    pivot = a.at(k, k).real()
    if not pivot > 0.0 { fail :not_positive_definite(k) }

    root = pivot.sqrt()
    a.at(k, k) = T(root)
    for edit entry in a.column(k)[k + 1..] { entry = entry / root }
    for j in k + 1..end {
      a.subtract_multiple(j, a.at(j, k).conj(), k, top: j, bottom: a.rows)
    }
  }
}

fn substitute<T: Scalar>(factor: Grid<T>, edit x: [T]) {
  require x.size == factor.rows, x.size == factor.columns

  triangular.solve_lower(factor, :stored, edit x)
  triangular.solve_lower_adjoint(factor, :stored, edit x)
}
