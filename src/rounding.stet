// Estimating how far rounding has moved each coefficient. It's worked out for the balanced matrix
// B, so the columns' units don't make it cautious.
import ./basis { Basis }
import ./kernels
import ./original { Residual }
import ./scalar { Scalar }
import ./spread { Spread }

// How much weighting and factoring may change b, or a column of B, relative to its length.
const change = 2.0 * F64.epsilon()

// How much a change to the problem can be magnified in one coefficient of B.
internal data Sensitivity {
  // The length of its row of B's pseudoinverse.
  to_terms: F64,
  // The sum of the magnitudes in its row of the inverse of adjoint(B) * B.
  to_residual: F64,
}

internal fn Sensitivity.new<T: Scalar>(spread: Spread<T>, index: Int) -> Sensitivity {
  require 0 <= index < spread.inverse.rows

  row = spread.inverse.row(index)
  covariances = spread.inverse.times(row.map(entry => entry.conj()))
  Sensitivity { to_terms: kernels.length(row), to_residual: kernels.sum_of_magnitudes(covariances) }
}

// What one column's residual shows, at that residual's scale.
internal data Evidence<T: Scalar> {
  // What would take each coefficient of B to the best fit.
  corrections: List<T>,
  // The lengths of b and of each term of Ax, added up.
  terms: F64,
  residual_length: F64,
}

// `inside` is the residual's coordinates in the basis.
internal fn Evidence.new(basis: Basis<T>, residual: Residual<T>, inside: [T]) -> Evidence<T> {
  require residual.x.size == basis.qr.shape().columns, inside.size == basis.rank
  claim result.corrections.size == residual.x.size

  var terms = kernels.length(residual.b)
  for j, given_j in basis.qr.column_order {
    terms += residual.x[given_j].magnitude() * kernels.length(basis.qr.triangle.column(j))
  }

  Evidence {
    corrections: basis.spread.inverse.times(inside),
    terms,
    residual_length: kernels.length(residual.r),
  }
}

// The correction is only rough, so it's doubled. The rest is a first-order bound on the error that
// it can't see (Higham, Accuracy and Stability of Numerical Algorithms, section 20.1).
internal fn Evidence.error(self, index: Int, sensitivity: Sensitivity) -> F64 {
  require 0 <= index < @corrections.size

  unseen = sensitivity.to_terms * @terms + sensitivity.to_residual * @residual_length
  2.0 * @corrections[index].magnitude() + change * unseen
}
