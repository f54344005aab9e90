// The loops over one or two columns, where the algorithms spend most of their time.
import math
import ./scalar { Scalar, sum_and_error }

// How many terms are added in the plain way. Vector lanes share them, so each gets only a few.
const terms_per_block = 256

// target += factor * source
internal simd fn add_multiple<T: Scalar>(edit target: [T], factor: T, source: [T]) {
  require target.size == source.size

  for i in 0..target.size { target[i] += factor * source[i] }
}

// The largest real or imaginary part, ignoring its sign.
internal fn largest_part<T: Scalar>(entries: [T]) -> F64 {
  var largest = 0.0
  for entry in entries { largest = max(largest, entry.largest_part()) }
  largest
}

internal fn sum_of_magnitudes<T: Scalar>(entries: [T]) -> F64 {
  sum_of(entries, entry => entry.magnitude())
}

// The Euclidean length.
internal simd fn length<T: Scalar>(entries: [T]) -> F64 {
  // In this range no square has overflowed, and any that vanished were too small to matter.
  squares = sum_of(entries, entry => (entry.conj() * entry).real())
  if 1e-280 < squares < 1e280 { return squares.sqrt() }

  exponent = largest_part(entries).frexp().1
  scaled_squares = sum_of(entries, entry => {
    scaled = entry.times_power_of_two(-exponent)
    (scaled.conj() * scaled).real()
  })

  scaled_squares.sqrt().ldexp(exponent)
}

// The sum of conj(a[i]) * b[i].
internal simd fn inner_product<T: Scalar>(a: [T], b: [T]) -> T {
  require a.size == b.size

  sum_of_pairs(a, b, (x, y) => x.conj() * y)
}

inline fn sum_of<T: Scalar>(entries: [T], term: fn(T) -> F64) -> F64 {
  sum_of_pairs(entries, entries, (entry, _) => term(entry))
}

// In a plain sum of similar terms, each addition rounds the same way, so the error grows with their
// number. This keeps what rounding takes as each block is added, so that it doesn't.
inline fn sum_of_pairs<T: Scalar, N: Scalar>(a: [T], b: [T], term: fn(T, T) -> N) -> N {
  require a.size == b.size

  var sum = N(0), lost = N(0)
  for first in 0..a.size by terms_per_block {
    end = min(first + terms_per_block, a.size)
    (rounded, error) = sum_and_error(sum, math.sum_of_pairs(a[first..end], b[first..end], term))
    sum = rounded
    lost += error
  }

  // After an overflow, `lost` is a NaN.
  if sum.has_finite_parts() { sum + lost } else { sum }
}

// The position of the first entry of the largest magnitude.
internal fn find_largest<T: Scalar>(entries: [T]) -> Int {
  require entries.size > 0
  claim 0 <= result < entries.size

  entries.find_max_by(entry => entry.magnitude()) else never
}
