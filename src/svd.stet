// The singular value decomposition.
import ./bidiagonal { Factors, decompose }
import ./error { Error, Shape }
import ./fit { ColumnReport, Conditioning, Fit }
import ./grid { Grid }
import ./matrix { Matrix }
import ./original { Original }
import ./rank { check_tolerance, count_rank }
import ./scalar { Scalar }
import ./scaling
import ./solution { solve_columns }

// A = U * diagonal(values) * adjoint(V) for an m by n matrix A. With k = min(m, n), U is m by k, V
// is n by k, and both have orthonormal columns. Each value is right to within a few roundings of
// the largest, so a much smaller one has fewer correct digits.
pub type Svd<T: Scalar> {
  internal readonly original: Original<T>,
  // These are the factors of original.grid.
  factors: Factors<T>,
  found_rank: Size,
  internal readonly conditioning: Conditioning,
}
  where factors.left.rows == original.grid.rows
    and factors.right.rows == original.grid.columns
    and factors.values.size == min(original.grid.rows, original.grid.columns)
    and found_rank <= factors.values.size

// `rank_tolerance` is a fraction of the largest value, and by default it's max(m, n) * epsilon.
// Fails with :no_convergence after `max_sweeps`, which is 30 for each value by default.
pub fn Svd.new(a: Matrix<T>, rank_tolerance: F64? = none, max_sweeps: Size? = none) -> Svd<T>
    fails Error {
  claim succeeds or fails :bad_tolerance or fails :no_convergence(_)
  claim if succeeds { result.shape() == a.shape() }
  claim never panics
  claim terminates

  Svd.of(Original(a), rank_tolerance, max_sweeps)
}

// This only sees A's entries, which is why a view gets the same factors as a copy.
internal fn Svd.of(take original: Original<T>, rank_tolerance: F64?, max_sweeps: Size?) -> Svd<T>
    fails Error {
  claim succeeds or fails :bad_tolerance or fails :no_convergence(_)
  claim if succeeds { result.shape() == (old original).shape() }

  factors = decompose(original.grid, :vectors_too, max_sweeps)
  found_rank = count_rank(factors.values, check_tolerance(rank_tolerance), original.shape())
  conditioning = Conditioning.from_singular_values(factors.values)
  Svd { original, factors, found_rank, conditioning }
}

// Returns the same values as Svd, and saves most of the time by leaving out the vectors.
pub fn singular_values<T: Scalar>(a: Matrix<T>, max_sweeps: Size? = none) -> List<F64> fails Error {
  original = Original(a)
  scaling.restore(decompose(original.grid, :values_only, max_sweeps).values, original.exponent)
}

// The singular values, from highest to lowest.
pub fn Svd.values(self) -> List<F64> fails Error {
  scaling.restore(@factors.values, @original.exponent)
}

pub fn Svd.u(self) -> Matrix<T> fails Error { Matrix.from_grid(@factors.left) }

pub fn Svd.v(self) -> Matrix<T> fails Error { Matrix.from_grid(@factors.right) }

// How many values are over the tolerance.
pub fn Svd.rank(self) -> Size { @found_rank }

// The largest value over the smallest, which is the condition number in the 2-norm. Rounding blurs
// the smallest, so above about 1e15 this only says that the matrix is nearly singular, and it can
// run low.
pub fn Svd.condition(self) -> F64 { @conditioning.condition() }

// The shape of A.
pub fn Svd.shape(self) -> Shape { @original.shape() }

// Finds the shortest x among those that make b - Ax shortest, for each column of b. Values that the
// rank left out count as zero.
pub fn Svd.solve(self, b: Matrix<T>) -> Fit<T> fails Error {
  claim (fails :shape_mismatch(_, _)) == (b.rows() != @shape().rows)
  claim if succeeds {
    result.x.rows() == @shape().columns and result.x.columns() == b.columns()
  }

  @solve_grid(b.to_grid())
}

// This only sees b's entries, which is why a view gets the same answer as a copy.
internal fn Svd.solve_grid(self, b: Grid<T>) -> Fit<T> fails Error {
  claim if succeeds {
    result.x.rows() == @shape().columns
      and result.x.columns() == b.columns
      and b.rows == @shape().rows
  }

  claim if succeeds {
    result.rank == @rank() and identical(result.condition, @condition())
  }

  claim if succeeds {
    every j in 0..b.columns {
      result.covers(@judge(result.x.to_grid().column(j), b.column(j)))
    }
  }

  x = @find_x(b)
  answers = x.to_grid()
  reports = List.filled_by(b.columns, j => @judge(answers.column(j), b.column(j)))
  Fit.judge(x, reports, @rank(), @conditioning)
}

internal fn Svd.find_x(self, b: Grid<T>) -> Matrix<T> fails Error {
  solve_columns(@original, b, @original.exponent, column => @factors.solve(column, @rank()))
}

internal fn Svd.judge(self, x: [T], b: [T]) -> ColumnReport {
  require x.size == @shape().columns, b.size == @shape().rows

  ColumnReport(@original, x, b, @conditioning, (r, damping) => @factors.explained(r, damping))
}
