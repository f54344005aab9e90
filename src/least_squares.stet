// Choosing a method for a least-squares problem of any shape and rank. The rank is that of the
// balanced matrix, which is A with each column divided by its length.
import ./balanced { Balanced }
import ./error { Error, Shape }
import ./fit { Conditioning, Fit, Report }
import ./grid { Grid }
import ./matrix { Matrix }
import ./original { Original }
import ./qr { Qr }
import ./rank { default_tolerance }
import ./scalar { Scalar }
import ./svd { Svd }
import ./units { length_ratio }

// How far a condition estimate is allowed to have run low.
const estimate_margin = 10.0

// A matrix is as good as balanced if its longest column is at most this times its shortest.
const balanced_ratio = 4.0

pub fn least_squares<T: Scalar>(a: Matrix<T>, b: Matrix<T>) -> Fit<T> fails Error {
  claim if succeeds {
    b.rows() == a.rows() and result.x.rows() == a.columns() and result.x.columns() == b.columns()
  }

  claim if succeeds and result.rank == a.columns() {
    if Qr<T>.new(a) returns qr { qr.rank() == a.columns() }
  }

  solve(Original(a), b.to_grid())
}

// This only sees the entries, which is why views get the same answer as copies.
fn solve<T: Scalar>(take a: Original<T>, b: Grid<T>) -> Fit<T> fails Error {
  spec shape = (old a).shape()

  claim if succeeds {
    b.rows == shape.rows and result.x.rows() == shape.columns and result.x.columns() == b.columns
  }

  claim if succeeds and result.rank == shape.columns {
    if Qr.of(old a) returns qr { qr.rank() == shape.columns }
  }

  solver = Solver(a)
  x = solver.find_x(b)
  report = solver.judge(x.to_grid(), b)
  Fit.judge(x, report.columns, solver.rank, report.conditioning)
}

internal type Method<T: Scalar> =
  // A is empty, or is wide and has independent rows.
  | svd(Svd<T>)
  // The columns are independent.
  | qr(Qr<T>)
  | balanced(Balanced<T>)

// The factors that suit a matrix, and its rank.
internal data Solver<T: Scalar> { method: Method<T>, rank: Size }
  where match method {
    :svd(svd) => rank == svd.rank()
    :qr(qr) => rank == qr.rank() and rank == qr.shape().columns
    :balanced(balanced) => rank <= balanced.qr.triangle.rows
  }

internal fn Solver.new(take a: Original<T>) -> Solver<T> fails Error {
  spec shape = (old a).shape()

  claim if succeeds { result.shape() == shape }
  claim if succeeds and result.rank == shape.columns {
    if Qr.of(old a) returns qr { qr.rank() == shape.columns }
  }

  // Qr lists its columns, and an empty matrix can have more than memory holds.
  if a.grid.rows == 0 or a.grid.columns == 0 { return Solver.by_svd(Svd.of(a, none, none)) }

  // Most wide matrices need just their own SVD. Balancing multiplies the condition by no more than
  // the columns' ratio.
  if a.grid.rows < a.grid.columns and length_ratio(a.grid) <= balanced_ratio {
    svd = Svd.of(a, none, none)
    if has_full_rank(svd.condition() * balanced_ratio, svd.shape()) { return Solver.by_svd(svd) }
  }

  // QR is faster, but its rank can be too high, so an SVD decides whenever that's in doubt.
  qr = Qr.of(a)
  columns = qr.shape().columns
  if qr.rank() == columns and has_full_rank(condition_bound(qr.balanced_triangle()), qr.shape()) {
    return Solver { rank: columns, method: :qr(qr) }
  }

  balanced = Balanced(qr)
  rank = balanced.rank()
  Solver { rank, method: if rank == columns { :qr(balanced.qr) } else { :balanced(balanced) } }
}

fn Solver.by_svd(take svd: Svd<T>) -> Solver<T> { Solver { rank: svd.rank(), method: :svd(svd) } }

// The shape of A.
internal fn Solver.shape(self) -> Shape {
  match @method {
    :svd(svd) => svd.shape()
    :qr(qr) => qr.shape()
    :balanced(balanced) => balanced.qr.shape()
  }
}

internal fn Solver.find_x(self, b: Grid<T>) -> Matrix<T> fails Error {
  claim if succeeds {
    result.rows() == @shape().columns and result.columns() == b.columns and b.rows == @shape().rows
  }

  match @method {
    :svd(svd) => svd.find_x(b)
    :qr(qr) => qr.find_x(b)
    :balanced(balanced) => balanced.find_x(b, @rank)
  }
}

internal fn Solver.judge(self, x: Grid<T>, b: Grid<T>) -> Report fails Error {
  require x.rows == @shape().columns, b.rows == @shape().rows, x.columns == b.columns
  claim if succeeds { result.columns.size == b.columns }

  match @method {
    :svd(svd) => Report {
      columns: List.filled_by(b.columns, j => svd.judge(x.column(j), b.column(j))),
      conditioning: svd.conditioning,
    }
    :qr(qr) => Report {
      columns: List.filled_by(b.columns, j => qr.judge(x.column(j), b.column(j))),
      conditioning: qr.conditioning(),
    }
    :balanced(balanced) => balanced.judge(x, b)
  }
}

// Whether this condition in the 2-norm puts every singular value well over the default tolerance.
fn has_full_rank(condition: F64, shape: Shape) -> Bool {
  condition * estimate_margin * default_tolerance(shape) < 1.0
}

// A triangle's condition in the 2-norm is at most the number of columns times that in the 1-norm.
fn condition_bound<T: Scalar>(triangle: Grid<T>) -> F64 {
  require triangle.rows == triangle.columns

  Conditioning.from_triangle(triangle).condition() * F64(triangle.columns)
}
