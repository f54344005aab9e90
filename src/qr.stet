// Householder QR with column pivoting.
import ./error { Error, Shape }
import ./fit { ColumnReport, Conditioning, Fit }
import ./grid { Grid }
import ./kernels
import ./matrix { Matrix }
import ./original { Original }
import ./rank { Tolerance, check_tolerance, count_rank }
import ./reflector { Reflector, multiply_out }
import ./scalar { Scalar }
import ./scaling { Scaled }
import ./solution { solve_columns }
import ./triangular
import ./triangularize { triangularize, triangularize_by_length }
import ./units { share_of, take_out_units }

// AP = QR for an m by n matrix A, where P reorders the columns. With k = min(m, n), Q is m by k and
// has orthonormal columns, and R is k by n and upper triangular. R's diagonal is real. Each entry
// of it, as a fraction of its own column's length, falls in magnitude, up to rounding. That's the
// sine of the angle between the column and those before it, so it's the same in any units.
pub type Qr<T: Scalar> {
  internal readonly original: Original<T>,
  // Q is the start of their product.
  reflectors: List<Reflector<T>>,
  // This is R, at the scale of original.grid.
  internal readonly triangle: Grid<T>,
  // The length of each of the triangle's columns. One that's zero or negligible has none.
  internal readonly lengths: List<F64?>,
  // Column j of QR is column column_order[j] of A.
  pub readonly column_order: List<Int>,
  found_rank: Size,
  // Each solve needs this. A wide matrix has none, since it can't be solved with.
  kept_conditioning: Conditioning?,
}
  where triangle.rows == min(original.grid.rows, original.grid.columns)
    and triangle.columns == original.grid.columns
    and lengths.size == original.grid.columns
    and column_order.size == original.grid.columns
    and found_rank <= triangle.rows
    and reflectors.all(reflector => reflector.size() == original.grid.rows)
    and column_order.all(column => 0 <= column < column_order.size)
  claim @column_order.all_distinct(column => column)

// `rank_tolerance` is a fraction of each column's length. By default it's max(m, n) * epsilon.
pub fn Qr.new(a: Matrix<T>, rank_tolerance: F64? = none) -> Qr<T> fails Error {
  claim succeeds or fails :bad_tolerance
  claim if succeeds { result.shape() == a.shape() }
  claim if succeeds {
    identical(result, Qr.of(Original(a), check_tolerance(rank_tolerance)))
  }

  Qr.of(Original(a), check_tolerance(rank_tolerance))
}

// This only sees A's entries, which is why a view gets the same factors as a copy.
internal fn Qr.of(take original: Original<T>, rank_tolerance: Tolerance? = none) -> Qr<T> {
  claim result.shape() == (old original).shape()
  claim never panics
  claim terminates

  var work = copy original.grid, column_order = List.filled_by(work.columns, j => j)
  var given_lengths = List<Scaled<F64>?>()
  for j in 0..work.columns { given_lengths.push(take_out_units(edit work.column(j))) }

  // Each step takes the column that has the largest share of its length left.
  reflectors =
    triangularize(edit work, edit column_order, (j, left) => share_of(left, given_lengths[j]))

  var triangle = work.upper_triangle()
  sines = List.filled_by(triangle.rows, k => {
    share_of(triangle.at(k, k).real(), given_lengths[column_order[k]])
  })

  found_rank = count_rank(sines, rank_tolerance, original.shape())
  for j, given_j in column_order {
    if given_lengths[given_j] is some(length) {
      scaling.shift(edit triangle.column(j), length.exponent)
    }
  }

  is_wide = triangle.rows < triangle.columns
  kept_conditioning = if is_wide { none } else { some(Conditioning.from_triangle(triangle)) }
  lengths = column_order.map(given_j => given_lengths[given_j]?.value())
  Qr { original, reflectors, triangle, lengths, column_order, found_rank, kept_conditioning }
}

internal fn Qr.of_grid(take a: Grid<T>, rank_tolerance: Tolerance? = none) -> Qr<T> {
  claim result.shape() == (old a).shape()

  Qr.of(Original.of(a), rank_tolerance)
}

// How many entries of R's diagonal are over the tolerance, each as a fraction of its column's
// length. Unlike the rank from least_squares, this one can miss a matrix that's nearly singular.
pub fn Qr.rank(self) -> Size { @found_rank }

// An estimate of R's condition number in the 1-norm. It can run low. In the 2-norm, R's and A's are
// the same, and within a factor of n of that one. A wide R is first reduced to a square triangle
// with the same singular values, so each call then takes about as long as factoring did.
pub fn Qr.condition(self) -> F64 { @conditioning().condition() }

internal fn Qr.conditioning(self) -> Conditioning {
  if @kept_conditioning is some(kept) { return kept }

  var tall = @triangle.adjoint()
  _ = triangularize_by_length(edit tall)
  Conditioning.from_triangle(tall.upper_triangle())
}

// Finds the x that makes b - Ax shortest, for each column of b. That has to be the only such x, so
// this fails with :rank_deficient if A is wide or its columns are dependent. least_squares handles
// those.
pub fn Qr.solve(self, b: Matrix<T>) -> Fit<T> fails Error {
  claim (fails :rank_deficient(_)) == (@rank() < @shape().columns)
  claim if succeeds { b.rows() == @shape().rows and @rank() >= @shape().columns }
  claim if succeeds {
    result.x.rows() == @shape().columns and result.x.columns() == b.columns()
  }

  @solve_grid(b.to_grid())
}

// This only sees b's entries, which is why a view gets the same answer as a copy.
internal fn Qr.solve_grid(self, b: Grid<T>) -> Fit<T> fails Error {
  claim if succeeds {
    result.x.rows() == @shape().columns
      and result.x.columns() == b.columns
      and b.rows == @shape().rows
  }

  claim if succeeds {
    result.rank == @rank() and identical(result.condition, @condition())
  }

  claim if succeeds {
    every j in 0..b.columns {
      result.covers(@judge(result.x.to_grid().column(j), b.column(j)))
    }
  }

  if @rank() < @shape().columns { fail :rank_deficient(@rank()) }

  x = @find_x(b)
  answers = x.to_grid()
  reports = List.filled_by(b.columns, j => @judge(answers.column(j), b.column(j)))
  Fit.judge(x, reports, @rank(), @conditioning())
}

internal fn Qr.find_x(self, b: Grid<T>) -> Matrix<T> fails Error {
  require @rank() >= @shape().columns

  solve_columns(@original, b, @original.exponent, column => @solve_column(column))
}

// The x that best fits original.grid to one column. A's columns have to be independent.
internal fn Qr.solve_column(self, column: [T]) -> List<T> {
  require column.size == @shape().rows, @shape().columns <= column.size
  claim result.size == @shape().columns

  var unknowns = @coordinates(column)
  triangular.solve_upper(@triangle, edit unknowns)
  @in_given_order(unknowns)
}

internal fn Qr.judge(self, x: [T], b: [T]) -> ColumnReport {
  require x.size == @shape().columns, b.size == @shape().rows

  // Leaving out the damping gives an upper bound, and saves a factorisation for each column.
  ColumnReport(@original, x, b, @conditioning(), (r, _) => kernels.length(@coordinates(r)))
}

// The shape of A.
pub fn Qr.shape(self) -> Shape { @original.shape() }

pub fn Qr.permutation(self) -> Matrix<T> fails Error {
  size = @column_order.size
  Matrix.from_function(size, size, (i, j) => T(Int(@column_order[j] == i)))
}

pub fn Qr.q(self) -> Matrix<T> fails Error { Matrix.from_grid(@q_grid()) }

internal fn Qr.q_grid(self) -> Grid<T> {
  claim result.rows == @shape().rows and result.columns == @triangle.rows

  multiply_out(@reflectors, @original.grid.rows, @triangle.rows)
}

pub fn Qr.r(self) -> Matrix<T> fails Error {
  Matrix.from_grid(@triangle.shifted(@original.exponent))
}

// What balancing divides the triangle's column by. One with no length is left as it is.
internal fn Qr.divisor(self, column: Int) -> F64 {
  require 0 <= column < @lengths.size

  @lengths[column] else 1.0
}

// R with each column divided by its length. It's the same in any units.
internal fn Qr.balanced_triangle(self) -> Grid<T> {
  claim result.rows == @triangle.rows and result.columns == @triangle.columns

  var balanced = copy @triangle
  for j in 0..balanced.columns {
    divisor = @divisor(j)
    for edit entry in balanced.column(j) { entry = entry / divisor }
  }

  balanced
}

// Turns unknowns for the balanced triangle into those for original.grid.
internal fn Qr.unbalanced(self, unknowns: [T]) -> List<T> {
  require unknowns.size == @shape().columns
  claim result.size == unknowns.size

  @in_given_order(List.filled_by(unknowns.size, j => unknowns[j] / @divisor(j)))
}

// The shortest x for which adjoint(A) * x = b. A's columns have to be independent.
internal fn Qr.solve_adjoint(self, b: [T]) -> List<T> {
  require b.size == @shape().columns, b.size <= @shape().rows
  claim result.size == @shape().rows

  var x = List.filled(@original.grid.rows, T(0))
  for j, given_j in @column_order { x[j] = b[given_j] }
  triangular.solve_upper_adjoint(@triangle, edit x[..b.size])
  for reflector in reverse @reflectors { reflector.apply(edit x) }
  scaling.shifted(x, -@original.exponent)
}

// P * unknowns
internal fn Qr.in_given_order(self, unknowns: [T]) -> List<T> {
  require unknowns.size == @shape().columns
  claim result.size == unknowns.size

  var moved = List.filled(unknowns.size, T(0))
  for j, given_j in @column_order { moved[given_j] = unknowns[j] }
  moved
}

// adjoint(Q) * column
internal fn Qr.coordinates(self, column: [T]) -> List<T> {
  require column.size == @original.grid.rows
  claim result.size == @triangle.rows

  var rotated = @rotated(column)
  rotated.truncate(@triangle.rows)
  rotated
}

// The column's coordinates, followed by those of the part that Q's columns leave out.
internal fn Qr.rotated(self, column: [T]) -> List<T> {
  require column.size == @original.grid.rows
  claim result.size == column.size

  var rotated = copy column
  for reflector in @reflectors { reflector.apply_adjoint(edit rotated) }
  rotated
}
