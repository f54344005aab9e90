// Choosing a method for a least-squares problem of any shape and rank. The rank is that of the
// balanced matrix, which is A with each column divided by its length.
import ./balanced { Balanced }
import ./error { Error, Shape }
import ./fit { Conditioning, Fit }
import ./grid { Grid }
import ./matrix { Matrix }
import ./original { Original }
import ./qr { Qr }
import ./rank { default_tolerance }
import ./scalar { Scalar }
import ./svd { Svd }
import ./units { length_ratio }

// How far a condition estimate is allowed to have run low.
const estimate_margin = 10.0

// A matrix is as good as balanced if its longest column is at most this times its shortest.
const balanced_ratio = 4.0

pub fn least_squares<T: Scalar>(a: Matrix<T>, b: Matrix<T>) -> Fit<T> fails Error {
  claim if succeeds {
    b.rows() == a.rows() and result.x.rows() == a.columns() and result.x.columns() == b.columns()
  }

  claim if succeeds and result.rank == a.columns() {
    if Qr<T>.new(a) returns qr { qr.rank() == a.columns() }
  }

  solve(Original(a), b.to_grid())
}

// This only sees the entries, which is why views get the same answer as copies.
fn solve<T: Scalar>(take a: Original<T>, b: Grid<T>) -> Fit<T> fails Error {
  spec shape = (old a).shape()

  claim if succeeds {
    b.rows == shape.rows and result.x.rows() == shape.columns and result.x.columns() == b.columns
  }

  claim if succeeds and result.rank == shape.columns {
    if Qr.of(old a, none) returns qr { qr.rank() == shape.columns }
  }

  // Qr lists its columns, and an empty matrix can have more than memory holds.
  if a.grid.rows == 0 or a.grid.columns == 0 { return Svd.of(a, none, none).solve_grid(b) }

  // Most wide matrices need just their own SVD. Balancing multiplies the condition by no more than
  // the columns' ratio.
  if a.grid.rows < a.grid.columns and length_ratio(a.grid) <= balanced_ratio {
    svd = Svd.of(a, none, none)
    if has_full_rank(svd.condition() * balanced_ratio, svd.shape()) { return svd.solve_grid(b) }
  }

  // QR is faster, but its rank can be too high, so an SVD decides whenever that's in doubt.
  qr = Qr.of(a, none)
  columns = qr.shape().columns
  if qr.rank() == columns and has_full_rank(condition_bound(qr.balanced_triangle()), qr.shape()) {
    return qr.solve_grid(b)
  }

  balanced = Balanced(qr)
  rank = balanced.rank()
  if rank == columns { balanced.qr.solve_grid(b) } else { balanced.solve(b, rank) }
}

// Whether this condition in the 2-norm puts every singular value well over the default tolerance.
fn has_full_rank(condition: F64, shape: Shape) -> Bool {
  condition * estimate_margin * default_tolerance(shape) < 1.0
}

// A triangle's condition in the 2-norm is at most the number of columns times that in the 1-norm.
fn condition_bound<T: Scalar>(triangle: Grid<T>) -> F64 {
  require triangle.rows == triangle.columns

  Conditioning.from_triangle(triangle, triangle.columns).condition() * F64(triangle.columns)
}
