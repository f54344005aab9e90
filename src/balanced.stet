// The SVD of a matrix whose columns have each been divided by their length. It finds a rank that
// ignores their units, and fits at that rank. With AP = QR, fitting A to b is fitting R to
// adjoint(Q) * b, so the SVD is of R, however tall A is.
import ./bidiagonal { Factors, decompose }
import ./error { Error }
import ./fit { ColumnReport, Conditioning, Report }
import ./grid { Grid }
import ./kernels
import ./matrix { Matrix }
import ./qr { Qr }
import ./rank { count_rank, default_tolerance }
import ./scalar { Scalar }
import ./solution { solve_columns }
import ./units { length_ratio }

// Columns are comparable if the longest is at most this times the shortest. Choosing the shortest x
// for them can magnify the fit's rounding by as much.
const comparable_ratio = 1024.0

internal type Balanced<T: Scalar> {
  pub readonly qr: Qr<T>,
  // These are the factors of qr.balanced_triangle().
  pub readonly factors: Factors<T>,
}
  where factors.left.rows == qr.triangle.rows
    and factors.right.rows == qr.triangle.columns
    and factors.values.size == qr.triangle.rows

internal fn Balanced.new(take qr: Qr<T>) -> Balanced<T> fails Error {
  claim if succeeds { identical(result.qr, old qr) }

  factors = decompose(qr.balanced_triangle(), :vectors_too, none)
  Balanced { qr, factors }
}

// How many singular values are over the default tolerance.
internal fn Balanced.rank(self) -> Size {
  claim result <= @qr.triangle.rows
  claim if result == @qr.shape().columns { @qr.rank() == result }

  rank = count_rank(@factors.values, none, @qr.shape())
  if rank == 0 or rank < @qr.shape().columns { return rank }

  // Near the tolerance, rounding can make these disagree, and then the columns count as dependent.
  limit = default_tolerance(@qr.shape()) * @factors.values[0]
  if @qr.rank() == rank and @measure_again(rank - 1) > limit { rank } else { rank - 1 }
}

// Measures a singular value from A itself, in twice the usual precision. With few rows, the
// rounding in the factors can be more than the tolerance.
fn Balanced.measure_again(self, k: Int) -> F64 {
  require 0 <= k < @factors.values.size

  x = @qr.unbalanced(@factors.right.column(k))
  image = @qr.original.residual(x, List.filled(@qr.shape().rows, T(0)))
  value = kernels.inner_product(@factors.left.column(k), @qr.coordinates(image.r)).magnitude()
  value.ldexp(image.exponent - @qr.original.exponent)
}

// Fits with just the first `rank` directions, so that many x fit equally well.
internal fn Balanced.find_x(self, b: Grid<T>, rank: Size) -> Matrix<T> fails Error {
  require rank <= @qr.triangle.rows
  claim if succeeds {
    result.rows() == @qr.shape().columns
      and result.columns() == b.columns
      and b.rows == @qr.shape().rows
  }

  // Where the columns' lengths are far apart, the shortest x can have huge terms that cancel, and
  // spoil the fit. So there it's the terms that are kept small.
  if length_ratio(@qr.original.grid) <= comparable_ratio {
    @shortest_x(b, rank)
  } else {
    @x_with_smallest_terms(b, rank)
  }
}

// The report is on A as it was given.
internal fn Balanced.judge(self, x: Grid<T>, b: Grid<T>) -> Report fails Error {
  require x.rows == @qr.shape().columns, b.rows == @qr.shape().rows, x.columns == b.columns
  claim if succeeds { result.columns.size == b.columns }

  given = decompose(@qr.triangle, :vectors_too, none)
  conditioning = Conditioning.from_singular_values(given.values)
  columns = List.filled_by(b.columns, j => {
    ColumnReport(@qr.original, x.column(j), b.column(j), conditioning, (r, damping) => {
      given.explained(@qr.coordinates(r), damping)
    })
  })

  Report { columns, conditioning }
}

// The best fit that's shortest once each entry is multiplied by its column's length.
fn Balanced.x_with_smallest_terms(self, b: Grid<T>, rank: Size) -> Matrix<T> fails Error {
  require rank <= @factors.values.size

  solve_columns(@qr.original, b, @qr.original.exponent, column => {
    @qr.unbalanced(@factors.solve(@qr.coordinates(column), rank))
  })
}

// The best fit that's shortest in the caller's units.
fn Balanced.shortest_x(self, b: Grid<T>, rank: Size) -> Matrix<T> fails Error {
  require rank <= @factors.values.size

  // An x fits best when its inner product with each of these columns is that direction's amount.
  directions = Matrix.from_function(@qr.lengths.size, rank, (j, k) => {
    @factors.right.at(j, k) * @qr.divisor(j)
  })

  (grid, factored) = (directions.to_grid(), Qr<T>.new(directions))
  solve_columns(@qr.original, b, @qr.original.exponent, column => {
    amounts = @factors.amounts(@qr.coordinates(column), rank)
    var x = factored.solve_adjoint(amounts)

    // That's only right relative to the longest column. Solving for what it missed makes it right
    // for the short ones too.
    missed = List.filled_by(rank, k => amounts[k] - kernels.inner_product(grid.column(k), x))
    kernels.add_multiple(edit x, T(1), factored.solve_adjoint(missed))
    @qr.in_given_order(x)
  })
}
