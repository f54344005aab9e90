// What a regression calls determined beside large offsets, such as Unix times.
import linalg { Complex, Estimate, Matrix, Regression, Scalar }
import ./samples { has_five_digits, imaginary_unit, turn, turned }

const epoch = 1_700_000_000.0
const readings = [6.0, 5.0, 7.0, 10.0, 3.0, 6.0]

fn fitted<T: Scalar>(a: Matrix<F64>, b: [F64], unit: T) -> Regression<T> {
  Regression(turned(a, unit), Matrix.from_column(b.map(entry => T(entry))))
}

fn predicted<T: Scalar>(regression: Regression<T>, row: [F64], unit: T) -> Estimate<T>? {
  regression.predict(turned(Matrix.from_column(row).transpose(), unit))[0]
}

fn determined<T: Scalar>(regression: Regression<T>, columns: Size) -> List<Int> {
  List.filled_by(columns, j => j).filter(j => regression.coefficient(j) is not none)
}

// An intercept, and each slot's start and end.
fn slots(count: Size, length: Int) -> Matrix<F64> {
  Matrix.from_function(count, 3, (i, j) => if j == 0 {
    1.0
  } else {
    epoch + F64(length * (i + j - 1))
  })
}

fn check_minutes<T: Scalar>(unit: T) {
  regression = fitted(slots(4, 60), readings[..4], unit)
  expect regression.rank() == 2 and determined(regression, 3).is_empty()
  expect predicted(regression, [1.0, epoch, epoch + 120.0], unit) is none

  next = predicted(regression, [1.0, epoch + 240.0, epoch + 300.0], unit)
  expect has_five_digits(next, T(10.5), 3.15.sqrt())
  expect has_five_digits(
    predicted(regression, [1.0, 0.0, 60.0], unit),
    T(-39_666_662),
    18_362_100.0,
  )
}

test "one-minute slots determine no coefficient, and only other one-minute slots" {
  check_minutes(0.0)
  check_minutes(imaginary_unit)
}

test "a day of one-second slots determines no coefficient" {
  (a, b) = (slots(86_400, 1), List.filled_by(86_400, i => F64(i % 7)))
  expect determined(fitted(a, b, 0.0), 3).is_empty()
  expect determined(fitted(a, b, imaginary_unit), 3).is_empty()
}

fn check_constant_time<T: Scalar>(unit: T) {
  a = Matrix.from_function(4, 3, (i, j) => [1.0, epoch + F64(i + 1), epoch][j])
  regression = fitted(a, readings[..4], unit)
  expect determined(regression, 3) == [1]

  factor = turn(1, unit)
  expect has_five_digits(
    regression.coefficient(1),
    T(1.4) / factor,
    0.42.sqrt() / factor.magnitude(),
  )
  expect has_five_digits(
    predicted(regression, [1.0, epoch + 2.0, epoch], unit),
    T(6.3),
    0.63.sqrt(),
  )
  for later in [1.0, 3600.0] {
    expect predicted(regression, [1.0, epoch + 2.0, epoch + later], unit) is none
  }
}

test "a constant column of times says nothing about another time" {
  check_constant_time(0.0)
  check_constant_time(imaginary_unit)
}

fn check_groups<T: Scalar>(unit: T) {
  a = Matrix.from_function(6, 4, (i, j) => [1.0, F64(i % 2), F64(1 - i % 2), epoch + F64(i)][j])
  regression = fitted(a, readings, unit)
  expect determined(regression, 4) == [3]
  expect has_five_digits(regression.coefficient(3), T(-0.25), 0.671855)

  next = predicted(regression, [1.0, 0.0, 1.0, epoch + 6.0], unit)
  expect has_five_digits(next, T(13.0 / 3.0), 3.10316)
  expect predicted(regression, [1.0, 1.0, 1.0, epoch + 6.0], unit) is none
}

test "dependent groups don't cost the slope in Unix time" {
  check_groups(0.0)
  check_groups(imaginary_unit)
}
