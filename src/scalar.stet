// What the algorithms need of an entry, so that each is written once for real and complex numbers.
import ./complex { Complex }

// The type of a matrix's entries, which is F64 or Complex.
pub trait Scalar: Float {
  magnitude(self) -> F64 uses nothing

  // The larger of |re| and |im|. Unlike the magnitude, this can't overflow.
  largest_part(self) -> F64 uses nothing

  has_finite_parts(self) -> Bool uses nothing

  // Multiplies by 2^exponent, which is exact unless the result leaves the range of normal floats.
  times_power_of_two(self, exponent: Int) -> Self uses nothing
}

pub F64 is Scalar {
  fn magnitude(self) -> F64 { @abs() }
  fn largest_part(self) -> F64 { @abs() }
  fn has_finite_parts(self) -> Bool { @is_finite() }
  fn times_power_of_two(self, exponent: Int) -> F64 { @ldexp(exponent) }
}

pub Complex is Scalar {
  fn magnitude(self) -> F64 { @abs() }
  fn largest_part(self) -> F64 { max(@re.abs(), @im.abs()) }
  fn has_finite_parts(self) -> Bool { @re.is_finite() and @im.is_finite() }
  fn times_power_of_two(self, exponent: Int) -> Complex { @shifted(exponent) }
}
