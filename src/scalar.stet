// What the algorithms need of an entry, so that each is written once for real and complex numbers.
import ./complex { Complex }

// The type of a matrix's entries, which is F64 or Complex.
pub trait Scalar: Float {
  const is_complex: Bool

  // F64 ignores `im`.
  from_parts(re: F64, im: F64) -> Self uses nothing

  imaginary(self) -> F64 uses nothing
  magnitude(self) -> F64 uses nothing

  // The larger of |re| and |im|. Unlike the magnitude, this can't overflow.
  largest_part(self) -> F64 uses nothing

  has_finite_parts(self) -> Bool uses nothing

  // Multiplies by 2^exponent, which is exact unless the result leaves the range of normal floats.
  times_power_of_two(self, exponent: Int) -> Self uses nothing

  // The rounded product, and what rounding took from it.
  product_and_error(self, other: Self) -> (Self, Self) uses nothing
}

pub F64 is Scalar {
  is_complex = false
  fn from_parts(re: F64, _im: F64) -> F64 { re }
  fn imaginary(self) -> F64 { 0.0 }
  fn magnitude(self) -> F64 { @abs() }
  fn largest_part(self) -> F64 { @abs() }
  fn has_finite_parts(self) -> Bool { @is_finite() }
  fn times_power_of_two(self, exponent: Int) -> F64 { @ldexp(exponent) }
  fn product_and_error(self, other: F64) -> (F64, F64) { real_product_and_error(self, other) }
}

pub Complex is Scalar {
  is_complex = true
  fn from_parts(re: F64, im: F64) -> Complex { Complex { re, im } }
  fn imaginary(self) -> F64 { @im }
  fn magnitude(self) -> F64 { @abs() }
  fn largest_part(self) -> F64 { max(@re.abs(), @im.abs()) }
  fn has_finite_parts(self) -> Bool { @re.is_finite() and @im.is_finite() }
  fn times_power_of_two(self, exponent: Int) -> Complex { @shifted(exponent) }

  inline fn product_and_error(self, other: Complex) -> (Complex, Complex) {
    (re, re_error) = two_products_and_error(@re, other.re, -@im, other.im)
    (im, im_error) = two_products_and_error(@re, other.im, @im, other.re)
    (Complex { re, im }, Complex { re: re_error, im: im_error })
  }
}

// The rounded sum, and exactly what rounding took from it (Knuth's two-sum).
internal fn sum_and_error<T: Float>(a: T, b: T) -> (T, T) {
  sum = a + b
  b_part = sum - a
  (sum, (a - (sum - b_part)) + (b - b_part))
}

fn real_product_and_error(a: F64, b: F64) -> (F64, F64) { (a * b, a.mul_add(b, -(a * b))) }

// Works out a * b + c * d, and what rounding took from it.
inline fn two_products_and_error(a: F64, b: F64, c: F64, d: F64) -> (F64, F64) {
  (first, first_error) = real_product_and_error(a, b)
  (second, second_error) = real_product_and_error(c, d)
  (sum, sum_error) = sum_and_error(first, second)
  (sum, first_error + second_error + sum_error)
}

// The number of magnitude 1 that points the same way as this one, or 1 if this is zero.
internal fn direction<T: Scalar>(number: T) -> T {
  if number == 0 { return T(1) }

  // The magnitude of a subnormal number has too few digits to divide by.
  near_one = number.times_power_of_two(-number.largest_part().frexp().1)
  near_one / near_one.magnitude()
}
