// Comparing the numbers that a call gives with those that a test expects.
import linalg { Estimate, Scalar }

// Whether they agree to this many digits, or are both absent. `floor` is added to the expected
// number's size, for one that may be near zero.
pub fn agrees<T: Scalar>(actual: T?, expected: T?, digits: Int = 9, floor: F64 = 0.0) -> Bool {
  wanted = expected else return actual is none
  actual is some(found)
    and (found - wanted).magnitude() <= 10.0.powi(-digits) * (wanted.magnitude() + floor)
}

pub fn all_agree<T: Scalar>(actual: [T], expected: [T], digits: Int = 9) -> Bool {
  actual.size == expected.size
    and List.filled_by(actual.size, i => i).all(i => agrees(actual[i], expected[i], digits))
}

// Whether the values agree, and so do the standard errors.
pub fn estimates_agree<T: Scalar>(
  actual: Estimate<T>?,
  expected: Estimate<T>?,
  digits: Int = 9,
  value_floor: F64 = 0.0,
  error_floor: F64 = 0.0,
) -> Bool {
  agrees(actual?.value, expected?.value, digits, value_floor)
    and agrees(actual?.standard_error, expected?.standard_error, digits, error_floor)
}

pub fn is_about<T: Scalar>(
  actual: Estimate<T>?,
  value: T,
  standard_error: F64,
  digits: Int = 9,
) -> Bool {
  estimates_agree(actual, Estimate { value, standard_error }, digits)
}

test "an estimate has to be there, with both of its numbers right" {
  estimate = Estimate { value: 8.0, standard_error: 2.0 }
  expect is_about(estimate, 8.00007, 2.00001, digits: 5)
  expect not is_about(estimate, 8.00009, 2.0, digits: 5)
  expect not is_about(estimate, 8.0, 2.00003, digits: 5)
  expect not is_about(Estimate { value: 8.0, standard_error: none }, 8.0, 2.0)
  expect not is_about<F64>(none, 8.0, 2.0) and not estimates_agree<F64>(estimate, none)
}
