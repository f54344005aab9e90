// A row of weight 0 changes no other result of a regression, whatever it holds.
part of proved

pub proof fn unused_rows_are_ignored<T: Scalar>(
  a: Matrix<T>,
  a2: Matrix<T>,
  b: Matrix<T>,
  b2: Matrix<T>,
  weights: [F64],
) {
  require weights.size <= Size.max_items()
  require agree_where_weighted(a, a2, weights), agree_where_weighted(b, b2, weights)
  claim if Regression(a, b, weights) returns one and Regression(a2, b2, weights) returns other {
    agree_but_for_residuals(one, other)
  }

  claim if Regression(a, b, weights) fails e { Regression(a2, b2, weights) fails e }

  unused_rows_are_forgotten(a, a2, weights)
  unused_rows_are_forgotten(b, b2, weights)
}

// As in views.stet, the steps here are what gets the law checked for each type.
pub proof fn unused_rows_of_both_kinds(
  real: Matrix<F64>,
  complex: Matrix<Complex>,
  weights: [F64],
) {
  require weights.size <= Size.max_items(),
    real.rows() == weights.size,
    complex.rows() == weights.size
  claim agree_where_weighted(real, real, weights)

  unused_rows_are_ignored(real, real, real, real, weights)              // For F64.
  unused_rows_are_ignored(complex, complex, complex, complex, weights)  // For Complex.
}
