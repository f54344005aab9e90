// The matrix that a factorisation was made from, which it keeps so that it can judge its answers
// without relying on its own factors.
import ./error { Shape }
import ./grid { Grid }
import ./kernels
import ./matrix { Matrix }
import ./scalar { Scalar, sum_and_error }
import ./scaling { Exponent }

// The matrix is `grid` times 2^exponent. The norms are the grid's, so they can't overflow.
internal type Original<T: Scalar> {
  pub readonly grid: Grid<T>,
  pub readonly exponent: Exponent,
  pub readonly norm_one: F64,
  pub readonly norm_frobenius: F64,
}

// One column of a problem, scaled to go with Original.grid, so that r = b - grid * x. The true b
// and r are these times 2^exponent.
internal data Residual<T: Scalar> { x: List<T>, b: List<T>, r: List<T>, exponent: Int }

internal fn Original.new(a: Matrix<T>) -> Original<T> {
  claim result.grid.rows == a.rows() and result.grid.columns == a.columns()

  Original.of(a.to_grid())
}

internal fn Original.of(take unscaled: Grid<T>) -> Original<T> {
  claim result.grid.rows == old unscaled.rows and result.grid.columns == old unscaled.columns

  exponent = scaling.normalizing_exponent(unscaled.entries)
  grid = unscaled.shifted(-exponent)
  Original {
    exponent,
    norm_one: grid.norm_one(),
    norm_frobenius: kernels.length(grid.entries),
    grid,
  }
}

internal fn Original.shape(self) -> Shape { @grid.shape() }

// Works out b - Ax in twice the usual precision. A good x leaves a residual no larger than the
// rounding errors of an ordinary product, which would often make it seem to be exactly zero.
internal fn Original.residual(self, x: [T], b: [T]) -> Residual<T> {
  require x.size == @grid.columns, b.size == @grid.rows
  claim result.x.size == x.size and result.b.size == b.size and result.r.size == b.size
  claim -2200 <= result.exponent <= 2200

  // Whichever of Ax and b can be larger is brought near 1. A zero has no say in that.
  product_exponent = @exponent + scaling.normalizing_exponent(x)
  b_exponent = scaling.normalizing_exponent(b)
  exponent = if @norm_one == 0.0 or kernels.largest_part(x) == 0.0 {
    b_exponent
  } else if kernels.largest_part(b) == 0.0 {
    product_exponent
  } else {
    max(product_exponent, b_exponent)
  }

  scaled_x = scaling.shifted(x, @exponent - exponent)
  scaled_b = scaling.shifted(b, -exponent)
  var r = copy scaled_b, lost = List.filled(b.size, T(0))
  for j, unknown in scaled_x {
    add_multiple_exactly(edit r, edit lost, -unknown, @grid.column(j))
  }

  kernels.add_multiple(edit r, T(1), lost)
  Residual { x: scaled_x, b: scaled_b, r, exponent }
}

// Does sums += factor * source, and adds all that rounding took from it to `lost`.
internal simd fn add_multiple_exactly<T: Scalar>(
  edit sums: [T],
  edit lost: [T],
  factor: T,
  source: [T],
) {
  require sums.size == source.size, lost.size == source.size

  for i in 0..source.size {
    (product, product_error) = source[i].product_and_error(factor)
    (sum, sum_error) = sum_and_error(sums[i], product)
    sums[i] = sum
    lost[i] += product_error + sum_error
  }
}
