// Each algorithm works on its input divided by a power of two, so that entries near 1e308 or 1e-308
// get the same treatment as entries near 1. These functions choose the power.
import ./error { Error }
import ./kernels
import ./scalar { Scalar }

// How small scaling may make an entry. This leaves some room above the subnormal floats.
const smallest_kept_exponent = -900

// A range that holds the exponent of every float.
internal type Exponent = Int where -1100 <= it <= 1100

// A range for scales that come from a few floats, such as an entry and its weight.
internal type WideExponent = Int where -3300 <= it <= 3300

// A range for the scale of a result, which comes from two of those.
internal type ResultExponent = Int where -6600 <= it <= 6600

// It's `number` times 2^exponent, which needn't fit in a float.
internal data Scaled<T: Scalar> { number: T, exponent: ResultExponent }

// It's infinite if it's too large for floats.
internal fn Scaled.value(self) -> T { @number.times_power_of_two(@exponent) }

// One float, taken apart by `split`. Its number is near 1 or is zero, so a product of them can't
// overflow or vanish.
internal type Split<T: Scalar> = Scaled<T> where -1100 <= it.exponent <= 1100

internal inline fn split<T: Scalar>(float: T) -> Split<T> {
  exponent = float.largest_part().frexp().1
  Scaled { number: float.times_power_of_two(-exponent), exponent }
}

// It's `entries` times 2^exponent.
internal data ScaledRow<T: Scalar> { entries: List<T>, exponent: ResultExponent }

internal fn ScaledRow.length(self) -> Scaled<F64> {
  Scaled { number: kernels.length(@entries), exponent: @exponent }
}

// The largest exponent of `count` numbers, which sets the scale for working with them all. A zero
// has no exponent, so this is none if they're all zero.
internal inline fn top_exponent(count: Size, exponent_of: fn(Int) -> Int?) -> Int? {
  var top: Int? = none
  for k in 0..count {
    exponent = exponent_of(k) else continue
    top = max(top else exponent, exponent)
  }

  top
}

// Dividing by 2^result brings the largest part between 1/2 and 1. An entry that's under 1e-308 of
// the largest loses digits, which no norm can notice.
internal fn normalizing_exponent<T: Scalar>(entries: [T]) -> Exponent {
  kernels.largest_part(entries).frexp().1
}

// Like normalizing_exponent, but stops short if a small entry would suffer. Elimination needs this,
// or diag(1e200, 1e-200) would become singular.
internal fn lossless_exponent<T: Scalar>(entries: [T]) -> Exponent {
  var smallest = F64.max_value()
  for entry in entries {
    if entry != 0 { smallest = min(smallest, entry.largest_part()) }
  }

  min(normalizing_exponent(entries), max(0, smallest.frexp().1 - smallest_kept_exponent))
}

// Multiplies each entry by 2^exponent.
internal fn shift<T: Scalar>(edit entries: [T], exponent: Int) {
  factor = 1.0.ldexp(exponent)
  if factor > 0.0 and factor.is_finite() {
    for edit entry in entries { entry = entry * factor }
  } else {
    for edit entry in entries { entry = entry.times_power_of_two(exponent) }
  }
}

internal fn shifted<T: Scalar>(entries: [T], exponent: Int) -> List<T> {
  claim result.size == entries.size

  var moved = copy entries
  shift(edit moved, exponent)
  moved
}

// Undoes the scaling of eigenvalues or singular values.
internal fn restore(values: [F64], exponent: Int) -> List<F64> fails Error {
  restored = shifted(values, exponent)
  if not restored.all(value => value.is_finite()) { fail :overflow }
  restored
}
