// What a regression calls determined beside large offsets, such as Unix times.
import linalg { Matrix, Regression, Scalar }
import random
import ./agreement { is_about }
import ./designs { determined, epoch, fitted, predicted, readings }
import ./samples { imaginary_unit, plain_product, turn, turned, turned_row }

// An intercept, and each slot's start and end.
fn slots(count: Size, length: Int) -> Matrix<F64> {
  Matrix.from_function(count, 3, (i, j) => if j == 0 {
    1.0
  } else {
    epoch + F64(length * (i + j - 1))
  })
}

fn check_minutes<T: Scalar>(unit: T) {
  regression = fitted(turned(slots(4, 60), unit), readings)
  expect regression.rank() == 2 and determined(regression) == [false, false, false]
  expect predicted(regression, turned_row([1.0, epoch, epoch + 120.0], unit)) is none

  next = predicted(regression, turned_row([1.0, epoch + 240.0, epoch + 300.0], unit))
  expect is_about(next, T(10.5), 3.15.sqrt(), digits: 5)
  expect is_about(
    predicted(regression, turned_row([1.0, 0.0, 60.0], unit)),
    T(-39_666_662),
    18_362_100.0,
    digits: 5,
  )
}

test "one-minute slots determine no coefficient, and only other one-minute slots" {
  check_minutes(0.0)
  check_minutes(imaginary_unit)
}

test "a day of one-second slots determines no coefficient" {
  a = slots(86_400, 1)
  expect determined(fitted(a)) == [false, false, false]
  expect determined(fitted(turned(a, imaginary_unit))) == [false, false, false]
}

fn check_constant_time<T: Scalar>(unit: T) {
  a = Matrix.from_function(4, 3, (i, j) => [1.0, epoch + F64(i + 1), epoch][j])
  regression = fitted(turned(a, unit), readings)
  expect determined(regression) == [false, true, false]

  factor = turn(1, unit)
  expect is_about(
    regression.coefficient(1),
    T(1.4) / factor,
    0.42.sqrt() / factor.magnitude(),
    digits: 5,
  )
  expect is_about(
    predicted(regression, turned_row([1.0, epoch + 2.0, epoch], unit)),
    T(6.3),
    0.63.sqrt(),
    digits: 5,
  )
  for later in [1.0, 3600.0] {
    expect predicted(regression, turned_row([1.0, epoch + 2.0, epoch + later], unit)) is none
  }
}

test "a constant column of times says nothing about another time" {
  check_constant_time(0.0)
  check_constant_time(imaginary_unit)
}

fn check_groups<T: Scalar>(unit: T) {
  a = Matrix.from_function(6, 4, (i, j) => [1.0, F64(i % 2), F64(1 - i % 2), epoch + F64(i)][j])
  regression = fitted(turned(a, unit), [6.0, 5.0, 7.0, 10.0, 3.0, 6.0])
  expect determined(regression) == [false, false, false, true]
  expect is_about(regression.coefficient(3), T(-0.25), 0.671855, digits: 5)

  next = predicted(regression, turned_row([1.0, 0.0, 1.0, epoch + 6.0], unit))
  expect is_about(next, T(13.0 / 3.0), 3.10316, digits: 5)
  expect predicted(regression, turned_row([1.0, 1.0, 1.0, epoch + 6.0], unit)) is none
}

test "dependent groups don't cost the slope in Unix time" {
  check_groups(0.0)
  check_groups(imaginary_unit)
}

// Fits a parabola to every `step`th of 20,000 readings, which are a second apart.
fn parabola(start: F64, step: Int) -> Regression<F64> {
  seconds = List.filled_by(20_000.ceil_div(step), i => F64(step * i))
  a = Matrix.from_function(seconds.size, 3, (i, j) => (start + seconds[i]).powi(j))
  fitted(a, seconds.map(second => ((second - 10_000.0) / 2000.0).powi(2)))
}

test "more rows can lower the rank, unless the starting time is subtracted" {
  expect parabola(epoch, step: 1).rank() == 2 and parabola(epoch, step: 101).rank() == 3

  from_zero = parabola(0.0, step: 1)
  expect from_zero.rank() == 3
  expect predicted(from_zero, [1.0, 1e4, 1e8]) is some(middle) and middle.value.abs() <= 1e-9
}

type Few = Int where 1 <= it <= 3

table Offset   | size: F64 {
  nothing      | 0.0
  years        | 2000.0
  seconds      | 1.7e9
  milliseconds | 1.7e12
}

data Problem {
  offset: Offset,
  variables: Few,
  combinations: Few,
  is_tall: Bool,
  is_weighted: Bool,
  // Whether the first variable is there again in other units, which rounds it.
  has_copy: Bool,
  seed: u32,
}

// The core is an intercept and some variables, which are independent. A is the core beside some
// combinations of its columns, all in whole numbers, so what's determined is known exactly.
fn check_problem<T: Scalar>(problem: Problem, unit: T) {
  var rng = random.new(problem.seed)
  (rank, offset) = (problem.variables + 1, problem.offset.size)
  rows = rank + rng.below(if problem.is_tall { 200 } else { 3 })
  offsets = List.filled_by(rank, j => if j == 1 or rng.chance(0.5) { offset } else { 0.0 })

  // The last three rows are new ones, and the very last has no offsets.
  core = Matrix.from_function(rows + 3, rank, (i, j) => {
    if j == 0 { return 1.0 }
    F64(30 * Int(i == j) + rng.below(5)) + if i == rows + 2 { 0.0 } else { offsets[j] }
  })

  width = rank + problem.combinations
  mix = Matrix.from_function(rank, width, (i, j) => {
    if j < rank { return F64(Int(i == j)) }
    if rng.chance(0.5) { return 0.0 }
    if i == 0 { [1.0, 60.0, offset][rng.below(3)] } else { [1.0, -1.0, 2.0][rng.below(3)] }
  })

  exact = plain_product(core, mix)
  var order = List.filled_by(width + Int(problem.has_copy), j => j)
  rng.shuffle(edit order)
  broken_column = rank + rng.below(problem.combinations)
  [whole, broken] = [0.0, 1.0].map(miss => {
    turned(
      Matrix.from_function(rows + 3, order.size, (i, j) => {
        if order[j] == width { return exact.at(i, 1) / 3600.0 }
        exact.at(i, order[j]) + miss * F64(Int(order[j] == broken_column))
      }),
      unit,
    )
  }) else never

  weights = List.filled_by(rows, _ => if problem.is_weighted { 0.1 + rng.float() } else { 3.0 })
  b = Matrix.from_function(rows, 1, (_, _) => T(rng.normal()))
  regression = Regression(whole.block(0, 0, rows, order.size), b, weights)
  expect regression.rank() == rank

  // However small the new rows are, they miss by as much of their size.
  for size in [1.0, 2.0.powi(-200)] {
    expect regression.predict(broken.scaled(T(size))).all(prediction => prediction is none)
  }

  // README.md lets times in milliseconds cost a result.
  is_clear = problem.offset is not :milliseconds

  // A few rows can fit a copy's rounding exactly, and then they don't determine a new row's.
  determined_rows = whole.block(0, 0, if problem.has_copy { rows } else { rows + 3 }, order.size)
  expect not is_clear
    or regression.predict(determined_rows).all(prediction => prediction is not none)
  for j, k in order {
    if k >= rank or mix.row(k).entries().count(entry => entry != 0.0) > 1 {
      expect regression.coefficient(j) is none
    } else if is_clear and not problem.has_copy {
      expect regression.coefficient(j) is not none
    }
  }
}

test "just what the data determine gets a result, whatever offsets the columns have" (
  problem: Problem,
) {
  check_problem(problem, 0.0)
  check_problem(problem, imaginary_unit)
}
