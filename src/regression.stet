// Weighted least squares, with the statistics of its coefficients.
part unused_rows

import ./error { Error, Shape }
import ./fit { Fit }
import ./grid { Grid, check_size }
import ./left_out
import ./matrix { Matrix }
import ./model { Model }
import ./response { Response }
import ./scalar { Scalar }
import ./scaling { Split }

// A fit that makes the sum of weight * |residual|^2 least. A method that takes a `column` answers
// for that column of b. It fails with :out_of_range if there's no such column or coefficient. A
// number that's too large for floats is infinity, and costs no other.
pub type Regression<T: Scalar> {
  model: Model<T>,
  // This has b's shape.
  misses: Grid<T>,
  row_leverages: List<F64>,
  // Which row of A each of the model's is.
  counted: List<Int>,
}
  where misses.columns == model.responses.size
    and counted.size == model.rows
    and counted.all(row => 0 <= row < row_leverages.size)

// A coefficient or a prediction. With no degrees of freedom, it has no standard error.
pub data Estimate<T: Scalar> { value: T, standard_error: F64? }

// A may have any shape and rank, and no intercept is added. There's one weight for each row, and by
// default they're all 1. Fails with :bad_weight if one is negative or isn't finite.
pub fn Regression.new(a: Matrix<T>, b: Matrix<T>, weights: [F64]? = none) -> Regression<T>
    fails Error {
  claim if succeeds { b.rows() == a.rows() }
  claim if succeeds and weights is some(given) {
    given.size == a.rows() and every weight in given { weight.is_finite() and weight >= 0.0 }
  }

  claim if succeeds { result.row_leverages.size == a.rows() }
  claim if succeeds and weights is some(given) {
    every row in result.counted { given[row] > 0.0 }
  }

  // The laws compare two calls, so without these they'd have to assume that both return.
  claim never panics
  claim terminates

  Regression.of(a.to_grid(), b.to_grid(), weights)
}

// This only sees the entries, which is why views get the same results as copies.
fn Regression.of(a: Grid<T>, b: Grid<T>, given_weights: [F64]?) -> Regression<T> fails Error {
  if b.rows != a.rows { fail :shape_mismatch(a.shape(), b.shape()) }
  check_size(a.rows, 1)
  check_size(a.columns, max(b.columns, 1))
  check_size(1, b.columns)

  weights = if given_weights is some(given) { copy given } else { List.filled(a.rows, 1.0) }
  check_weights(weights, a.shape())

  counted = counted_rows(weights)
  model = Model(a.pick_rows(counted), b.pick_rows(counted), counted.map(row => weights[row]))

  var row_leverages = List.filled(a.rows, 0.0)
  for k, row in counted { row_leverages[row] = model.leverages[k] }
  Regression { misses: residuals_of(model, a, b), row_leverages, counted, model }
}

fn check_weights(weights: [F64], shape: Shape) fails Error {
  claim succeeds == (weights.size == shape.rows and weights.all(w => 0.0 <= w < F64.infinity()))
  claim if fails and weights.size == shape.rows {
    fails :bad_weight(row)
      and 0 <= row < weights.size
      and not (0.0 <= weights[row] < F64.infinity())
  }

  if weights.size != shape.rows {
    fail :shape_mismatch(shape, Shape { rows: weights.size, columns: 1 })
  }

  if weights.find_where(weight => not (weight.is_finite() and weight >= 0.0)) is some(row) {
    fail :bad_weight(row)
  }
}

fn counted_rows(weights: [F64]) -> List<Int> {
  claim every row in result { 0 <= row < weights.size and weights[row] > 0.0 }

  List.filled_by(weights.size, row => row).filter(row => weights[row] > 0.0)
}

// Each row is worked out at its own scale, so that no other can disturb it.
fn residuals_of<T: Scalar>(model: Model<T>, a: Grid<T>, take b: Grid<T>) -> Grid<T> {
  require a.rows == b.rows, a.columns == model.columns, b.columns == model.responses.size
  claim result.rows == old b.rows and result.columns == old b.columns

  for i in 0..a.rows {
    row = a.split_row(i)
    for j, response in model.responses { b.at(i, j) = response.x.miss(row, b.at(i, j)) }
  }

  b
}

// What least_squares gives once each row of A and b is multiplied by the square root of its weight,
// and the rows of weight 0 are left out. Fails with :overflow if a coefficient is too large.
pub fn Regression.fit(self) -> Fit<T> fails Error { @fit_of(@model.responses) }

// The same for just one column of b, with that column's own errors.
pub fn Regression.column_fit(self, column: Int) -> Fit<T> fails Error {
  @fit_of([@model.response(column)])
}

fn Regression.fit_of(self, responses: [Response<T>]) -> Fit<T> fails Error {
  require responses.all(response => response.x.size() == @model.columns)

  check_size(@model.columns, responses.size)
  x = Grid.from_function(@model.columns, responses.size, (i, j) => responses[j].x.at(i))
  reports = responses.map(response => response.report)
  Fit.judge(Matrix.from_grid(x), reports, @model.rank, @model.conditioning)
}

// The fit's rank, which ignores the columns' units.
pub fn Regression.rank(self) -> Size { @model.rank }

// The fit's estimate of the weighted A's condition number. It can run low.
pub fn Regression.condition(self) -> F64 { @model.conditioning.condition() }

// The number of rows with a positive weight, less the rank.
pub fn Regression.degrees_of_freedom(self) -> Size { @model.rows - @rank() }

// b - Ax for every row, without its weight, even where that's 0.
pub fn Regression.residuals(self, column: Int = 0) -> List<T> fails Error {
  _ = @model.response(column)
  copy @misses.column(column)
}

// The square root of the least sum over the degrees of freedom, or none if there are none.
pub fn Regression.noise_level(self, column: Int = 0) -> F64? fails Error {
  claim if succeeds { (result is none) == (@degrees_of_freedom() == 0) }

  @model.response(column).noise?.true_level()
}

// How much each row of b sways its own fitted value, from 0 to 1. They add up to the rank.
pub fn Regression.leverages(self) -> List<F64> { @row_leverages }

// Whether every best fit gives this coefficient the same value. README.md has the rule for when
// rounding leaves that unclear.
pub fn Regression.is_determined(self, coefficient: Int) -> Bool fails Error {
  if not 0 <= coefficient < @model.columns { fail :out_of_range(@model.shape()) }
  @model.determined.has_coefficient(coefficient)
}

// Whether there's a standard error just when there are degrees of freedom.
spec fn Regression.suits_freedom(self, estimate: Estimate<T>) -> Bool {
  (estimate.standard_error is none) == (@degrees_of_freedom() == 0)
}

// One coefficient and its standard error, or none if it isn't determined.
pub fn Regression.coefficient(self, index: Int, column: Int = 0) -> Estimate<T>? fails Error {
  claim if succeeds and result is some(estimate) {
    @is_determined(index) returns true and @suits_freedom(estimate)
  }

  response = @model.response(column)
  if not @is_determined(index) { return none }

  spread = try @model.spread.standard_error(index)
  Estimate { value: response.x.at(index), standard_error: response.noise?.standard_error(spread) }
}

// An estimate of how far a coefficient is from the exact answer, in its own units. It can run low.
// It's none if the coefficient isn't determined.
pub fn Regression.rounding_error(self, index: Int, column: Int = 0) -> F64? fails Error {
  estimate = try @coefficient(index, column)
  if not estimate.value.has_finite_parts() { return F64.infinity() }
  @model.response(column).rounding_errors[index]
}

// An entry of noise_level^2 times the inverse of adjoint(A) W A. It's none unless both coefficients
// are determined, and there are degrees of freedom.
pub fn Regression.covariance(self, first: Int, second: Int, column: Int = 0) -> T? fails Error {
  claim if succeeds and result is not none {
    @is_determined(first) returns true
      and @is_determined(second) returns true
      and @degrees_of_freedom() > 0
  }

  response = @model.response(column)
  are_determined = [@is_determined(first), @is_determined(second)]
  if are_determined.has(false) { return none }

  response.noise?.covariance(try @model.spread.covariance(first, second))
}

// The fitted value for each new row, and its standard error, which adds no new noise. It's none for
// a row that isn't determined. The time doesn't depend on how many rows were fitted.
pub fn Regression.predict(self, rows: Matrix<T>, column: Int = 0) -> List<Estimate<T>?>
    fails Error {
  claim if succeeds {
    rows.columns() == @model.columns and result.size == rows.rows()
  }

  claim if succeeds {
    every prediction in result {
      if prediction is some(estimate) { @suits_freedom(estimate) }
    }
  }

  @predict_grid(rows.to_grid(), column)
}

// This only sees the entries, which is why a view gets the same predictions as a copy.
fn Regression.predict_grid(self, rows: Grid<T>, column: Int) -> List<Estimate<T>?> fails Error {
  claim if succeeds { rows.columns == @model.columns and result.size == rows.rows }
  claim if succeeds {
    every i in 0..rows.rows {
      result[i] is none or @model.determined.has_row(rows.split_row(i))
    }
  }

  if rows.columns != @model.columns { fail :shape_mismatch(rows.shape(), @model.shape()) }
  response = @model.response(column)
  check_size(rows.rows, 1)
  List.filled_by(rows.rows, i => @prediction(rows.split_row(i), response))
}

fn Regression.prediction(self, row: [Split<T>], response: Response<T>) -> Estimate<T>? {
  require row.size == @model.columns, response.x.size() == row.size
  claim if result is not none { @model.determined.has_row(row) }

  if not @model.determined.has_row(row) { return none }

  spread = try @model.spread.of_row(row)
  Estimate { value: response.x.times(row), standard_error: response.noise?.standard_error(spread) }
}

// What the other rows predict for each row of A. Its standard error comes from the whole
// regression's noise level, and adds no new noise. It's none for a row of weight 0, and for one
// that the other rows don't determine.
pub fn Regression.left_out_predictions(self, column: Int = 0) -> List<Estimate<T>?> fails Error {
  claim if not 0 <= column < @model.responses.size { fails :out_of_range(_) }
  claim if succeeds { result.size == @row_leverages.size }
  claim if succeeds {
    every row in 0..result.size {
      if result[row] is some(estimate) {
        @counted.has(row) and @degrees_of_freedom() > 0 and estimate.standard_error is not none
      }
    }
  }

  predictions = left_out.predictions(@model, column)
  var placed = List<Estimate<T>?>.filled(@row_leverages.size, none)
  for k, row in @counted {
    invariant every i in 0..placed.size {
      if placed[i] is some(estimate) {
        @counted.has(i) and @degrees_of_freedom() > 0 and estimate.standard_error is not none
      }
    }

    placed[row] = predictions[k]
  }

  placed
}
