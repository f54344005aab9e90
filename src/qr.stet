// Householder QR with column pivoting.
import ./error { Error }
import ./grid { Grid }
import ./kernels
import ./matrix { Matrix }
import ./original { Original }
import ./rank { count_rank }
import ./reflector { Reflector, multiply_out }
import ./scalar { Scalar }

// AP = QR for an m by n matrix A, where P reorders the columns. With k = min(m, n), Q is m by k and
// has orthonormal columns, and R is k by n and upper triangular. R's diagonal is real, and falls in
// magnitude, up to rounding.
pub type Qr<T: Scalar> {
  original: Original<T>,
  // Q is the start of their product.
  reflectors: List<Reflector<T>>,
  // This is R, at the scale of original.grid.
  triangle: Grid<T>,
  // Column j of QR is column column_order[j] of A.
  pub readonly column_order: List<Int>,
  // How many entries of R's diagonal are over the tolerance. Unlike the SVD's, this rank can miss a
  // matrix that's nearly singular.
  pub readonly rank: Size,
}

// `rank_tolerance` is a fraction of the first entry of R. By default it's max(m, n) * epsilon.
pub fn Qr.new(a: Matrix<T>, rank_tolerance: F64? = none) -> Qr<T> fails Error {
  claim succeeds or fails :bad_tolerance

  original = Original(a)
  var work = copy original.grid, column_order = List.filled_by(a.columns(), j => j)
  reflectors = triangularize(edit work, edit column_order)
  triangle = work.upper_triangle()
  diagonal = List.filled_by(triangle.rows, k => triangle.at(k, k).real())
  rank = count_rank(diagonal, rank_tolerance, a.shape())
  Qr { original, reflectors, triangle, column_order, rank }
}

pub fn Qr.permutation(self) -> Matrix<T> fails Error {
  size = @column_order.size
  Matrix.from_function(size, size, (i, j) => T(Int(@column_order[j] == i)))
}

pub fn Qr.q(self) -> Matrix<T> fails Error {
  Matrix.from_grid(multiply_out(@reflectors, @original.grid.rows, @triangle.rows))
}

pub fn Qr.r(self) -> Matrix<T> fails Error {
  Matrix.from_grid(@triangle.shifted(@original.exponent))
}

// Leaves R in the upper triangle of `a`, and returns the reflectors that made it.
fn triangularize<T: Scalar>(edit a: Grid<T>, edit column_order: [Int]) -> List<Reflector<T>> {
  var reflectors = List<Reflector<T>>()
  var lengths = List.filled_by(a.columns, j => kernels.length(a.column(j)))
  for k in 0..min(a.rows, a.columns) {
    longest = k + kernels.find_largest(lengths[k..])
    column_order.swap(k, longest)
    a.swap_columns(k, longest)

    (reflector, image) = Reflector.that_clears(a.column(k), k)
    a.at(k, k) = T(image)

    // Each length is measured again while its column is in the cache. Updating the old one would
    // be cheaper, but cancels for the very columns that decide the rank.
    for j in k + 1..a.columns {
      reflector.apply_adjoint(edit a.column(j))
      lengths[j] = kernels.length(a.column(j)[k + 1..])
    }

    reflectors.push(reflector)
  }

  reflectors
}
