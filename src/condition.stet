// Estimates a condition number from a few solves, where the true one would take a whole inverse.
import ./kernels
import ./scalar { Scalar, direction }

// More rounds seldom raise the estimate (Higham, ACM TOMS 14, 1988).
const max_rounds = 5

// Estimates the 1-norm of the inverse of a matrix, by Hager's method with Higham's safeguard.
// Each guess is |inverse * x| for some x of norm 1, so the estimate can run low and not high. It's
// infinity if a solve overflows.
internal inline fn estimate_inverse_norm<T: Scalar>(
  size: Size,
  solve: fn(edit [T]),
  solve_adjoint: fn(edit [T]),
) -> F64 {
  if size == 0 { return 0.0 }

  var x = List.filled(size, T(1.0 / F64(size))), climbed = 0.0
  for _ in 0..max_rounds {
    solve(edit x)
    guess = norm_or_infinity(x)
    if guess <= climbed { break }
    climbed = guess

    // The gradient says which column of the inverse is likely to be larger still.
    for edit entry in x { entry = direction(entry) }
    solve_adjoint(edit x)
    if not norm_or_infinity(x).is_finite() { return F64.infinity() }
    column = kernels.find_largest(x)
    x.fill(T(0))
    x[column] = T(1)
  }

  // This vector catches the common matrices on which the climb stalls early.
  var zigzag =
    List.filled_by(size, i => T(F64(if i % 2 == 0 { size + i } else { -size - i }) / F64(size)))
  zigzag_norm = kernels.sum_of_magnitudes(zigzag)
  solve(edit zigzag)
  max(climbed, norm_or_infinity(zigzag) / zigzag_norm)
}

// No condition number is under 1, though an estimate or an empty matrix could make it seem so. A
// zero matrix's is infinite.
internal fn condition_number(norm: F64, inverse_norm: F64) -> F64 {
  claim if norm >= 0.0 and norm.is_finite() { result >= 1.0 }

  if inverse_norm.is_finite() { max(norm * inverse_norm, 1.0) } else { F64.infinity() }
}

fn norm_or_infinity<T: Scalar>(x: [T]) -> F64 {
  norm = kernels.sum_of_magnitudes(x)
  if norm.is_nan() { F64.infinity() } else { norm }
}
