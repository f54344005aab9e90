// A regression's rounding estimates, on problems whose exact answers are known.
import linalg { Matrix, Regression, Scalar }
import random
import ./samples { imaginary_unit, plain_product }

type Few = Int where 1 <= it <= 6

// How large a whole number may be.
table Reach | limit: Int {
  nothing   | 0
  small     | 9
  large     | 100_000
  vast      | 1_000_000_000
}

data Problem {
  columns: Few,
  extra_rows: Few,
  // All but the last column have this added, which makes them nearly dependent.
  offset: Reach,
  noise: Reach,
  weights: Reach,
  // Whether the first column is there again at the end, and so isn't determined.
  is_repeated: Bool,
  seed: u32,
}

// All of the numbers are whole. Each row comes twice, with weights w and 2w and with residuals 2r
// and -r, which cancel, so the x that made b is exactly the best fit.
fn check_estimates<T: Scalar>(problem: Problem, unit: T) {
  var rng = random.new(problem.seed)
  (columns, pairs) = (problem.columns, problem.columns + problem.extra_rows - 1)
  rows = Matrix.from_function(pairs, columns, (i, j) => {
    offset = if j < columns - 1 { problem.offset.limit } else { 0 }
    T(offset + 30 * Int(i == j)) + whole(edit rng, 4, unit)
  })

  width = columns + Int(problem.is_repeated)
  a = Matrix.from_function(2 * pairs, width, (i, j) => rows.at(i / 2, j % columns))
  x = Matrix.from_function(width, 1, (_, _) => whole(edit rng, 99, unit))
  (fitted, misses) =
    (plain_product(a, x), List.filled_by(pairs, _ => whole(edit rng, problem.noise.limit, unit)))
  b = Matrix.from_function(
    2 * pairs,
    1,
    (i, _) => fitted.at(i, 0) + misses[i / 2] * [2.0, -1.0][i % 2],
  )
  sizes = List.filled_by(pairs, _ => 1 + rng.below(problem.weights.limit + 1) * rng.below(2))
  regression = Regression(a, b, List.filled_by(2 * pairs, i => F64(sizes[i / 2] * (1 + i % 2))))

  // A vast offset can take the rank, or what's determined, to where rounding decides.
  is_clear = problem.offset is not :vast
  if not is_clear and regression.rank() < columns { return }

  for j in Int(problem.is_repeated)..columns {
    estimate = regression.rounding_error(j) else {
      expect not is_clear
      continue
    }

    expect (regression.fit().x.at(j, 0) - x.at(j, 0)).magnitude() <= estimate
    if problem.offset.limit < 10 and problem.noise.limit < 10 and problem.weights.limit < 10 {
      expect estimate < 1e-11
    }
  }
}

fn whole<T: Scalar>(edit rng: random.Rng, limit: Int, unit: T) -> T {
  T(rng.below(2 * limit + 1) - limit) + unit * F64(rng.below(2 * limit + 1) - limit)
}

test "a rounding estimate covers the real error, and is small for an easy problem" (
  problem: Problem,
) {
  check_estimates(problem, 0.0)
  check_estimates(problem, imaginary_unit)
}

test "nearly dependent columns don't make another column's estimate cautious" {
  a = Matrix.from_function(8, 3, (i, j) => [1.0, F64(1_000_000 + i / 2), F64(1 - 2 * (i % 2))][j])
  b = Matrix.from_column([3.0, 1.0, 4.0, 1.0, 5.0, 9.0, 2.0, 6.0])
  expect Regression(a, b).rounding_error(2) is some(error) and error < 1e-8
}
