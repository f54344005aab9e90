// Complex numbers in double precision, with the usual operators.

pub data Complex { re: F64, im: F64 }

pub Complex is vector (re as real)

pub Complex is Shown {
  fn text(self) -> Text {
    if @im < 0.0 { "{@re}-{-@im}i" } else { "{@re}+{@im.abs()}i" }
  }
}

// The number with this magnitude, at this angle in radians.
pub fn Complex.polar(magnitude: F64, angle: F64) -> Complex {
  Complex { re: magnitude * angle.cos_full_range(), im: magnitude * angle.sin_full_range() }
}

pub fn Complex.abs(self) -> F64 { @re.hypot(@im) }

// The angle from the positive real axis, in radians from -pi to pi.
pub fn Complex.angle(self) -> F64 { @im.atan2(@re) }

pub fn Complex.conj(self) -> Complex { Complex { re: @re, im: -@im } }

pub fn Complex.times(self, other: Complex) -> Complex {
  Complex { re: @re * other.re - @im * other.im, im: @re * other.im + @im * other.re }
}

pub fn Complex.over(self, divisor: Complex) -> Complex {
  if divisor.im == 0.0 { return self / divisor.re }

  // Both numbers are brought near 1 first, so that the products can't overflow or vanish.
  top = @shifted(-@exponent())
  bottom = divisor.shifted(-divisor.exponent())
  quotient = top * bottom.conj() / (bottom.re * bottom.re + bottom.im * bottom.im)
  quotient.shifted(@exponent() - divisor.exponent())
}

// The square root whose real part isn't negative.
pub fn Complex.sqrt(self) -> Complex {
  if @re == 0.0 and @im == 0.0 { return Complex { re: 0.0, im: @im } }

  half_exponent = @exponent() / 2
  near_one = @shifted(-2 * half_exponent)
  larger = ((near_one.abs() + near_one.re.abs()) / 2.0).sqrt().ldexp(half_exponent)
  smaller = @im.abs() / (2.0 * larger)
  if @re >= 0.0 {
    Complex { re: larger, im: smaller.copysign(@im) }
  } else {
    Complex { re: smaller, im: larger.copysign(@im) }
  }
}

// Multiplies by 2^exponent.
internal fn Complex.shifted(self, exponent: Int) -> Complex {
  Complex { re: @re.ldexp(exponent), im: @im.ldexp(exponent) }
}

fn Complex.exponent(self) -> Int {
  claim -1100 <= result <= 1100

  max(@re.abs(), @im.abs()).frexp().1
}
