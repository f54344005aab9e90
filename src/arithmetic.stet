// Sums, products and norms.
part of matrix

pub fn Matrix.plus(self, other: Matrix<T>) -> Matrix<T> fails Error {
  claim (fails :shape_mismatch(_, _)) == (@shape() != other.shape())
  claim if succeeds { result.shape() == @shape() }

  if @shape() != other.shape() { fail :shape_mismatch(@shape(), other.shape()) }
  Matrix.from_grid(Grid.from_function(@rows(), @columns(), (i, j) => @at(i, j) + other.at(i, j)))
}

pub fn Matrix.minus(self, other: Matrix<T>) -> Matrix<T> fails Error {
  claim (fails :shape_mismatch(_, _)) == (@shape() != other.shape())
  claim if succeeds { result.shape() == @shape() }

  if @shape() != other.shape() { fail :shape_mismatch(@shape(), other.shape()) }
  Matrix.from_grid(Grid.from_function(@rows(), @columns(), (i, j) => @at(i, j) - other.at(i, j)))
}

// Multiplies each entry by a number.
pub fn Matrix.scaled(self, factor: T) -> Matrix<T> fails Error {
  if not factor.has_finite_parts() { fail :factor_not_finite }
  Matrix.from_grid(Grid.from_function(@rows(), @columns(), (i, j) => factor * @at(i, j)))
}

// The matrix product.
pub fn Matrix.times(self, other: Matrix<T>) -> Matrix<T> fails Error {
  claim (fails :shape_mismatch(_, _)) == (@columns() != other.rows())
  claim if succeeds {
    result.rows() == @rows() and result.columns() == other.columns()
  }

  if @columns() != other.rows() { fail :shape_mismatch(@shape(), other.shape()) }
  check_size(@rows(), other.columns())
  if @rows() == 0 or other.columns() == 0 { return Matrix.zeros(@rows(), other.columns()) }

  var product = Grid<T>.zeros(@rows(), other.columns())
  for first in 0..@columns() by panel_depth {
    depth = min(panel_depth, @columns() - first)
    left = Panel<T, tile_rows>(@rows(), depth, (i, k) => @at(i, first + k))
    right = Panel<T, tile_columns>(other.columns(), depth, (j, k) => other.at(first + k, j))
    add_product(edit product, left, right, :whole)
  }

  Matrix.from_grid(product)
}

// The largest sum of magnitudes in a column. Each norm is infinity if it's too large for an F64.
pub fn Matrix.norm_one(self) -> F64 { @to_grid().norm_one() }

// The largest sum of magnitudes in a row.
pub fn Matrix.norm_infinity(self) -> F64 { @transpose().norm_one() }

// The square root of the sum of the squared magnitudes. For one column, that's its length.
pub fn Matrix.norm_frobenius(self) -> F64 { kernels.length(@entries()) }

// All the algorithms start from this copy, so none can tell a view from any other matrix.
internal fn Matrix.to_grid(self) -> Grid<T> {
  claim result.rows == @rows() and result.columns == @columns()
  claim every k in 0..@rows() * @columns() {
    identical(result.entries[k], @at(k % @rows(), k / @rows()))
  }

  Grid.from_function(@rows(), @columns(), (i, j) => @at(i, j))
}

// Takes what an algorithm worked out. Its inputs were finite, so anything else is an overflow.
internal fn Matrix.from_grid(take grid: Grid<T>) -> Matrix<T> fails Error {
  claim if succeeds {
    result.rows() == grid.rows and result.columns() == grid.columns
  }

  claim succeeds or fails :overflow

  if not grid.is_finite() { fail :overflow }
  Matrix { layout: Layout.by_columns(grid.rows, grid.columns), storage: Frozen.of(grid.entries) }
}
