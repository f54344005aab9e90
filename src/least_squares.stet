// Choosing between QR and the SVD, for a least-squares problem of any shape and rank.
import ./error { Error }
import ./fit { Fit }
import ./matrix { Matrix }
import ./qr { Qr }
import ./rank { default_tolerance }
import ./scalar { Scalar }
import ./svd { Svd }

// How far a condition estimate is allowed to have run low.
const estimate_margin = 10.0

pub fn least_squares<T: Scalar>(a: Matrix<T>, b: Matrix<T>) -> Fit<T> fails Error {
  claim if succeeds {
    b.rows() == a.rows() and result.x.rows() == a.columns() and result.x.columns() == b.columns()
  }

  if a.rows() < a.columns() { return Svd<T>.new(a).solve(b) }

  // QR is faster, and keeps more digits when the columns are in very different units. But its rank
  // can be too high, so the SVD decides whenever that's in doubt.
  by_qr = Qr<T>.new(a)
  looks_independent = by_qr.rank() == a.columns()
  if looks_independent and is_well_conditioned(by_qr) { return by_qr.solve(b) }

  by_svd = Svd<T>.new(a)
  if looks_independent and by_svd.rank() == a.columns() { by_qr.solve(b) } else { by_svd.solve(b) }
}

// Whether R's condition puts every singular value well over the default tolerance. The condition in
// the 2-norm is at most the number of columns times that in the 1-norm.
fn is_well_conditioned<T: Scalar>(qr: Qr<T>) -> Bool {
  qr.condition() * estimate_margin * F64(qr.shape().columns) * default_tolerance(qr.shape()) < 1.0
}
