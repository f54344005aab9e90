// A regression's noise level, and what's in proportion to it.
import ./scalar { Scalar }
import ./scaling { ResultExponent, Scaled, Split, WideExponent, split }

// The true level is `level` times 2^exponent. A Spread is for A divided by 2^a_exponent.
internal type Noise { level: Split<F64>, exponent: ResultExponent, a_exponent: WideExponent }

// `miss` is the square root of the least sum. With no degrees of freedom, that says nothing.
internal fn Noise.measure(miss: Scaled<F64>, freedom: Size, a_exponent: WideExponent) -> Noise? {
  claim (result is none) == (freedom == 0)

  if freedom == 0 { return none }
  Noise { level: split(miss.number / F64(freedom).sqrt()), exponent: miss.exponent, a_exponent }
}

internal fn Noise.true_level(self) -> F64 { @level.number.ldexp(@level.exponent + @exponent) }

// The same noise, to go with a Spread that's for A divided by another power of two.
internal fn Noise.for_scale(self, a_exponent: WideExponent) -> Noise {
  Noise { ..self, a_exponent }
}

// These take what a Spread gives for a level of 1.
internal fn Noise.standard_error(self, plain: Scaled<F64>) -> F64 {
  (plain.number * @level.number).ldexp(plain.exponent + @shift())
}

internal fn Noise.covariance<T: Scalar>(self, plain: Scaled<T>) -> T {
  (plain.number * @level.number.powi(2)).times_power_of_two(plain.exponent + 2 * @shift())
}

fn Noise.shift(self) -> Int { @level.exponent + @exponent - @a_exponent }
