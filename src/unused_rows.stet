// Why a row of weight 0 can't change a regression: its Model is made from identical grids, whatever
// that row holds. The law that follows from that is in laws/regression.stet.
part of regression

// Whether two matrices have a row for each weight, and only differ where that's 0.
pub spec fn agree_where_weighted<T: Scalar>(a: Matrix<T>, b: Matrix<T>, weights: [F64]) -> Bool {
  a.rows() == weights.size
    and b.rows() == a.rows()
    and b.columns() == a.columns()
    and every i in 0..a.rows() {
      weights[i] == 0.0 or every j in 0..a.columns() { identical(a.at(i, j), b.at(i, j)) }
    }
}

// Every method but `residuals` reads only these.
pub spec fn agree_but_for_residuals<T: Scalar>(one: Regression<T>, other: Regression<T>) -> Bool {
  identical(one.model, other.model)
    and identical(one.row_leverages, other.row_leverages)
    and identical(one.counted, other.counted)
}

pub proof fn unused_rows_are_forgotten<T: Scalar>(a: Matrix<T>, b: Matrix<T>, weights: [F64]) {
  require weights.size <= Size.max_items(), agree_where_weighted(a, b, weights)
  claim identical(
    a.to_grid().pick_rows(counted_rows(weights)),
    b.to_grid().pick_rows(counted_rows(weights)),
  )
}
