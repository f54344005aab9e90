// Why no algorithm can tell a view from a copy: the two have identical grids. The laws that follow
// from that are in laws/views.stet.
part of matrix

// Whether two matrices have the same shape, and the same bits in each entry, however they're
// stored.
pub spec fn have_same_entries<T: Scalar>(a: Matrix<T>, b: Matrix<T>) -> Bool {
  a.rows() == b.rows() and a.columns() == b.columns() and every i in 0..a.rows() {
    every j in 0..a.columns() { identical(a.at(i, j), b.at(i, j)) }
  }
}

pub proof fn storage_is_forgotten<T: Scalar>(a: Matrix<T>, b: Matrix<T>) {
  require have_same_entries(a, b)
  claim identical(a.to_grid(), b.to_grid())
  claim identical(a.entries(), b.entries())
}
