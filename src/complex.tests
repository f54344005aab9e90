import math { pi }

fn z(re: F64, im: F64) -> Complex { Complex { re, im } }

expect z(1, 2) * z(3, -4) == z(11, 2)
expect z(11, 2) / z(3, -4) == z(1, 2)
expect z(1, 2) + 1.0 == z(2, 2)
expect z(3, -4).abs() == 5.0
expect z(0, 2).angle() == pi / 2.0
expect (Complex.polar(2.0, pi / 6.0) - z(3.0.sqrt(), 1)).abs() < 1e-15
expect "{z(1.5, -2)} and {z(0, 1)}" == "1.5-2i and 0+1i"

test "a square root is the one in the right half of the plane" {
  expect z(3, 4).sqrt() == z(2, 1)
  expect z(3, -4).sqrt() == z(2, -1)
  expect z(-3, -4).sqrt() == z(1, -2)
  expect z(-4, 0).sqrt() == z(0, 2)
  expect z(0, 0).sqrt() == z(0, 0)
}

test "division and square roots work at both ends of the range" {
  exponent = each(-1070, -600, 600, 1020)
  expect z(11, 2).shifted(exponent) / z(3, -4).shifted(exponent) == z(1, 2)
  expect z(12, 5).shifted(exponent).over(z(12, 5)) == z(1, 0).shifted(exponent)
  expect z(3, 4).shifted(exponent).sqrt() == z(2, 1).shifted(exponent / 2)
}

test "division undoes multiplication" (a: (i8, i8), b: (i8, i8)) {
  left = z(F64(a.0), F64(a.1))
  right = z(F64(b.0), F64(b.1))
  if right != z(0, 0) { expect left * right / right == left }
}
