// The data that several tests fit, and short ways to make a regression and ask it.
import linalg { Estimate, Matrix, Regression, Scalar }

// A Unix time, in seconds.
pub const epoch = 1_700_000_000.0

pub const readings = [6.0, 5.0, 7.0, 10.0]

// The rows (1, 1), (1, 2) and so on.
pub fn line(rows: Size) -> Matrix<F64> { Matrix.from_function(rows, 2, (i, j) => F64(1 + i * j)) }

// An intercept, one column for each of two groups, and a slope that rises by `step` in each row.
pub fn two_groups(step: F64 = 1.0) -> Matrix<F64> {
  Matrix.from_function(4, 4, (i, j) => [1.0, F64(1 - i % 2), F64(i % 2), F64(i + 1) * step][j])
}

// By default, b is each row's number mod 7.
pub fn fitted<T: Scalar>(a: Matrix<T>, b: [F64]? = none, weights: [F64]? = none) -> Regression<T> {
  entries =
    b.map(given => given.map(entry => T(entry))) else List.filled_by(a.rows(), i => T(i % 7))
  Regression(a, Matrix.from_column(entries), weights)
}

pub fn predicted<T: Scalar>(regression: Regression<T>, row: [T], column: Int = 0) -> Estimate<T>? {
  regression.predict(Matrix.from_column(row).transpose(), column)[0]
}

// Whether each coefficient is determined. Just those have to get an estimate.
pub fn determined<T: Scalar>(regression: Regression<T>) -> List<Bool> {
  var answers = List<Bool>()
  loop {
    answer = regression.is_determined(answers.size) catch :out_of_range(_) { return answers }
    expect (regression.coefficient(answers.size) is not none) == answer
    answers.push(answer)
  }
}
