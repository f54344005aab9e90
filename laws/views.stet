// A view gives the same results as a copy of its entries. Each law here takes two matrices with the
// same entries, and says that a call gives both the same answer, to the last bit, or the same
// error.
part of proved

pub proof fn same_arithmetic<T: Scalar>(
  a: Matrix<T>,
  a2: Matrix<T>,
  b: Matrix<T>,
  b2: Matrix<T>,
  factor: T,
) {
  require have_same_entries(a, a2), have_same_entries(b, b2)
  claim if a.plus(b) returns x { identical(a2.plus(b2), x) }
  claim if a.plus(b) fails e { a2.plus(b2) fails e }

  claim if a.minus(b) returns x { identical(a2.minus(b2), x) }
  claim if a.minus(b) fails e { a2.minus(b2) fails e }

  claim if a.scaled(factor) returns x { identical(a2.scaled(factor), x) }
  claim if a.scaled(factor) fails e { a2.scaled(factor) fails e }
}

pub proof fn same_norms<T: Scalar>(a: Matrix<T>, a2: Matrix<T>) {
  require have_same_entries(a, a2)
  claim identical(a.norm_one(), a2.norm_one())
  claim identical(a.norm_infinity(), a2.norm_infinity())
  claim identical(a.norm_frobenius(), a2.norm_frobenius())

  storage_is_forgotten(a, a2)
  storage_is_forgotten(a.transpose(), a2.transpose())
}

pub proof fn same_factors<T: Scalar>(a: Matrix<T>, a2: Matrix<T>, tolerance: F64?, sweeps: Size?) {
  require have_same_entries(a, a2)
  claim if Lu(a) returns x { identical(Lu(a2), x) }
  claim if Lu(a) fails e { Lu(a2) fails e }

  claim if Cholesky(a) returns x { identical(Cholesky(a2), x) }
  claim if Cholesky(a) fails e { Cholesky(a2) fails e }

  claim if Qr(a, tolerance) returns x { identical(Qr(a2, tolerance), x) }
  claim if Qr(a, tolerance) fails e { Qr(a2, tolerance) fails e }

  claim if Svd(a, tolerance, sweeps) returns x { identical(Svd(a2, tolerance, sweeps), x) }
  claim if Svd(a, tolerance, sweeps) fails e { Svd(a2, tolerance, sweeps) fails e }

  claim if Eigen(a, sweeps) returns x { identical(Eigen(a2, sweeps), x) }
  claim if Eigen(a, sweeps) fails e { Eigen(a2, sweeps) fails e }

  claim if linalg.eigenvalues(a, sweeps) returns x { identical(linalg.eigenvalues(a2, sweeps), x) }
  claim if linalg.eigenvalues(a, sweeps) fails e { linalg.eigenvalues(a2, sweeps) fails e }

  claim if linalg.singular_values(a, sweeps) returns x {
    identical(linalg.singular_values(a2, sweeps), x)
  }

  claim if linalg.singular_values(a, sweeps) fails e { linalg.singular_values(a2, sweeps) fails e }

  storage_is_forgotten(a, a2)
}

pub proof fn same_solutions<T: Scalar>(a: Matrix<T>, a2: Matrix<T>, b: Matrix<T>, b2: Matrix<T>) {
  require have_same_entries(a, a2), have_same_entries(b, b2)
  claim if linalg.solve(a, b) returns x { identical(linalg.solve(a2, b2), x) }
  claim if linalg.solve(a, b) fails e { linalg.solve(a2, b2) fails e }

  claim if linalg.least_squares(a, b) returns x { identical(linalg.least_squares(a2, b2), x) }
  claim if linalg.least_squares(a, b) fails e { linalg.least_squares(a2, b2) fails e }

  storage_is_forgotten(a, a2)
  storage_is_forgotten(b, b2)
}

pub proof fn same_regression<T: Scalar>(
  a: Matrix<T>,
  a2: Matrix<T>,
  b: Matrix<T>,
  b2: Matrix<T>,
  weights: [F64]?,
  column: Int,
) {
  require have_same_entries(a, a2), have_same_entries(b, b2)
  claim if Regression(a, b, weights) returns x { identical(Regression(a2, b2, weights), x) }
  claim if Regression(a, b, weights) fails e { Regression(a2, b2, weights) fails e }

  claim every regression: Regression<T> {
    (if regression.predict(a, column) returns x { identical(regression.predict(a2, column), x) })
      and (if regression.predict(a, column) fails e { regression.predict(a2, column) fails e })
  }

  storage_is_forgotten(a, a2)
  storage_is_forgotten(b, b2)
}

pub proof fn same_with_kept_factors<T: Scalar>(b: Matrix<T>, b2: Matrix<T>) {
  require have_same_entries(b, b2)
  claim every lu: Lu<T> {
    (if lu.solve(b) returns x { identical(lu.solve(b2), x) })
      and (if lu.solve(b) fails e { lu.solve(b2) fails e })
  }

  claim every cholesky: Cholesky<T> {
    (if cholesky.solve(b) returns x { identical(cholesky.solve(b2), x) })
      and (if cholesky.solve(b) fails e { cholesky.solve(b2) fails e })
  }

  claim every qr: Qr<T> {
    (if qr.solve(b) returns x { identical(qr.solve(b2), x) })
      and (if qr.solve(b) fails e { qr.solve(b2) fails e })
  }

  claim every svd: Svd<T> {
    (if svd.solve(b) returns x { identical(svd.solve(b2), x) })
      and (if svd.solve(b) fails e { svd.solve(b2) fails e })
  }

  storage_is_forgotten(b, b2)
}

// A generic law is only proved for the types that it's used with. Neither lemma here needs its
// steps, which are what gets each law checked. Their comments keep `stet prove --prune` from
// removing them.
pub proof fn copies_of_both_kinds(real: Matrix<F64>, complex: Matrix<Complex>) {
  claim have_same_entries(real, real.compact()) and have_same_entries(complex, complex.compact())

  use_every_law(real)     // For F64.
  use_every_law(complex)  // For Complex.
}

proof fn use_every_law<T: Scalar>(a: Matrix<T>) {
  claim have_same_entries(a, a)

  same_arithmetic(a, a, a, a, T(1))     // Sums and multiples. Products are only tested.
  same_norms(a, a)                      // All three norms.
  same_factors(a, a, none, none)        // The factorisations, and the values without vectors.
  same_solutions(a, a, a, a)            // The calls that factor and solve.
  same_regression(a, a, a, a, none, 0)  // A regression and its predictions.
  same_with_kept_factors(a, a)          // Each factorisation's own solve.
}
