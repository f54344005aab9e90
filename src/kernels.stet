// The loops over one or two columns, where the algorithms spend most of their time.
import math
import ./scalar { Scalar }

// target += factor * source
internal simd fn add_multiple<T: Scalar>(edit target: [T], factor: T, source: [T]) {
  require target.size == source.size

  for i in 0..target.size { target[i] += factor * source[i] }
}

// The largest real or imaginary part, ignoring its sign.
internal fn largest_part<T: Scalar>(entries: [T]) -> F64 {
  var largest = 0.0
  for entry in entries { largest = max(largest, entry.largest_part()) }
  largest
}

internal fn sum_of_magnitudes<T: Scalar>(entries: [T]) -> F64 {
  math.sum_of(entries, entry => entry.magnitude())
}

// The Euclidean length.
internal simd fn length<T: Scalar>(entries: [T]) -> F64 {
  // In this range no square has overflowed, and any that vanished were too small to matter.
  squares = math.sum_of(entries, entry => (entry.conj() * entry).real())
  if 1e-280 < squares < 1e280 { return squares.sqrt() }

  exponent = largest_part(entries).frexp().1
  scaled_squares = math.sum_of(entries, entry => {
    scaled = entry.times_power_of_two(-exponent)
    (scaled.conj() * scaled).real()
  })

  scaled_squares.sqrt().ldexp(exponent)
}

// The sum of conj(a[i]) * b[i].
internal simd fn inner_product<T: Scalar>(a: [T], b: [T]) -> T {
  require a.size == b.size

  math.sum_of_pairs(a, b, (x, y) => x.conj() * y)
}

// The position of the first entry of the largest magnitude.
internal fn find_largest<T: Scalar>(entries: [T]) -> Int {
  require entries.size > 0
  claim 0 <= result < entries.size

  entries.find_max_by(entry => entry.magnitude()) else never
}
