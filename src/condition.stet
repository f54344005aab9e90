// Estimates a condition number from a few solves, where the true one would take a whole inverse.
import ./kernels
import ./scalar { Scalar, direction }

// More rounds seldom raise the estimate (Higham, ACM TOMS 14, 1988).
const max_rounds = 5

// Estimates the 1-norm of the inverse of a matrix, by Hager's method from two starting points.
// Each guess is |inverse * x| for some x of norm 1, so the estimate can run low and not high. It's
// infinity if a solve overflows.
internal inline fn estimate_inverse_norm<T: Scalar>(
  size: Size,
  solve: fn(edit [T]),
  solve_adjoint: fn(edit [T]),
) -> F64 {
  if size == 0 { return 0.0 }

  // A climb can miss a weak direction that's at right angles to its start. When one variable
  // repeats others, that's so of any regular pattern, so the second start has none.
  flat = List.filled(size, T(1))
  irregular = List.filled_by(size, i => T(F64(i + 1).powi(2).sin()))
  max(climb(flat, solve, solve_adjoint), climb(irregular, solve, solve_adjoint))
}

// Moves from `start` to ever larger columns of the inverse, and returns the best guess on the way.
inline fn climb<T: Scalar>(start: [T], solve: fn(edit [T]), solve_adjoint: fn(edit [T])) -> F64 {
  require start.size > 0

  start_norm = kernels.sum_of_magnitudes(start)
  var x = start.map(entry => entry / start_norm), climbed = 0.0
  for _ in 0..max_rounds {
    solve(edit x)
    guess = norm_or_infinity(x)
    if guess <= climbed { break }
    climbed = guess

    // The gradient says which column of the inverse is likely to be larger still.
    for edit entry in x { entry = direction(entry) }
    solve_adjoint(edit x)
    if not norm_or_infinity(x).is_finite() { return F64.infinity() }
    column = kernels.find_largest(x)
    x.fill(T(0))
    x[column] = T(1)
  }

  climbed
}

// No condition number is under 1, though an estimate or an empty matrix could make it seem so. A
// zero matrix's is infinite.
internal fn condition_number(norm: F64, inverse_norm: F64) -> F64 {
  claim if norm >= 0.0 and norm.is_finite() { result >= 1.0 }

  if inverse_norm.is_finite() { max(norm * inverse_norm, 1.0) } else { F64.infinity() }
}

fn norm_or_infinity<T: Scalar>(x: [T]) -> F64 {
  norm = kernels.sum_of_magnitudes(x)
  if norm.is_nan() { F64.infinity() } else { norm }
}
