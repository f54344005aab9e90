// Times left-out predictions for large designs with many rows of high leverage, and fails if asking
// takes over ten times as long as making the regression. Build it with `stet build`, and run that.
import linalg { Complex, Matrix, Regression, Scalar }
import random

data TooSlow { design: Text }
data WrongRows { design: Text }

// Just the first `lone_rows` rows should get no result.
fn check<T: Scalar>(design: Str, a: Matrix<T>, lone_rows: Int) {
  b = Matrix.from_function(a.rows(), 1, (i, _) => T(i % 7))
  start = Clock.monotonic()
  regression = Regression(a, b)
  made = Clock.monotonic()
  predictions = regression.left_out_predictions()
  (making, asking) = (made - start, Clock.monotonic() - made)

  seconds = [making, asking].map(time => time.float_seconds().to_fixed(2))
  Console.print("  {design.pad_end(12)} {seconds[0]} s to make, {seconds[1]} s to ask")
  if asking > making * 10 { fail TooSlow { design } }
  for i, prediction in predictions {
    if (prediction is none) != (i < lone_rows) { fail WrongRows { design } }
  }
}

// `unit` is i for complex matrices, and 0 for real ones.
fn run<T: Scalar>(unit: T) {
  // Groups 1 to 150 have one row each. Group 0 has -1 in every other group's column.
  groups = Matrix.from_function(20_000, 300, (i, j) => {
    group = if i < 150 { i + 1 } else { (151 + i % 150) % 300 }
    (T(1) + unit) * if j == 0 or j == group { 1.0 } else if group == 0 { -1.0 } else { 0.0 }
  })

  check("groups", groups, lone_rows: 150)

  var rng = random.new(1)
  for size in [1000, 1400] {
    square = Matrix.from_function(size + 1, size, (_, _) => T(rng.normal()) + unit * rng.normal())
    check("square {size}", square, lone_rows: 0)
  }

  typos = Matrix.from_function(1_000_000, 20, (i, j) => {
    if i == 1000 * j { T(999_999) } else { T(rng.normal()) + unit * rng.normal() }
  })

  check("typos", typos, lone_rows: 0)
}

fn main() {
  Console.print("real")
  run(0.0)
  Console.print("complex")
  run(Complex { re: 0, im: 1 })
}
