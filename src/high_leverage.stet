// Leaving out a row whose leverage h is near 1, in time that's linear in the size of A. Subtracting
// h from 1 would lose its digits. But fit A to the b that has just a 1 in that row, and call the
// residual w. Then 1 - h is |w|^2, and the other rows predict -adjoint(w) * b / (1 - h) for the
// weighted row, with a 0 for its own entry in b.
import ./error { Shape }
import ./grid { Grid }
import ./kernels
import ./model { Model }
import ./original { Original }
import ./precision { factor_rounding }
import ./rank { default_tolerance }
import ./scalar { Scalar }
import ./scaling { Scaled }
import ./weights { Weights }

// How far over the rank's tolerance the other rows have to stay, to be sure of keeping the rank.
const rank_margin = 4.0

// A prediction from the residual loses the condition's digits. A fit of the other rows could save
// up to those of 1 / share_left, and the more are lost, the fewer it takes to be worth that. So up
// to a mild condition any share will do, and the share that's needed then rises with the condition.
const mild_condition = 1e4
const severe_condition = 1e7
const min_share_past_mild = 1e-4
const min_share_past_severe = 1e-2

// What the whole fit's factors say about the other rows, without one.
internal data Outlook<T: Scalar> {
  // These fit a 1 in the row, for columns of length 1.
  terms: List<T>,
  // Whether the others' rank is surely lower, or surely the same. It may be neither.
  loses_rank: Bool,
  keeps_rank: Bool,
  // Whether `predict` is about as accurate as a fit of the other rows would be.
  is_accurate: Bool,
}

// The spread is the standard error for a noise level of 1. Both are in the row's own units.
internal data Prediction<T: Scalar> { value: T, spread: Scaled<F64> }

internal type HighLeverage<T: Scalar> {
  model: read Model<T>,
  weights: Weights,
  // This is the matrix that the model factored.
  weighted: Original<T>,
  // An upper bound on its condition, roughly, once each column has length 1.
  condition: F64,
} where weights.roots.size == model.rows and weighted.shape() == model.a.shape()

internal fn HighLeverage.new(model: Model<T>) -> HighLeverage<T> {
  claim result.shape() == model.a.shape()

  weights = Weights(model.weights)
  weighted = Original.of(weights.weigh_matrix(model.a).0)
  HighLeverage { model, weights, weighted, condition: kernels.length(model.spread.inverse.entries) }
}

internal fn HighLeverage.shape(self) -> Shape { @weighted.shape() }

internal fn HighLeverage.outlook(self, row: Int) -> Outlook<T> {
  require 0 <= row < @shape().rows
  claim result.terms.size == @shape().columns

  // What the terms come to in the other rows is how firmly those hold that direction, which is at
  // least their smallest singular value.
  coordinates = @model.vectors.row(row).map(entry => entry.conj())
  terms = @model.spread.inverse.times(coordinates)
  var elsewhere = @model.vectors.times(coordinates)
  elsewhere[row] = T(0)
  hold = kernels.length(elsewhere) / kernels.length(terms)

  // Without the row, the columns are scaled to length 1 again, by up to 1 / share_left. That
  // magnifies the hold, the factors' rounding, and what the rank left out.
  share_left = @share_left(row)
  tolerance = default_tolerance(Shape { rows: @model.rows - 1, columns: @model.columns })
  Outlook {
    terms,
    loses_rank: hold + 2.0 * F64.epsilon() <= share_left * tolerance,
    keeps_rank: hold >= rank_margin * tolerance * F64(@model.columns).sqrt()
      and @model.tolerance_used <= share_left,
    is_accurate: is_accurate(@condition, share_left),
  }
}

fn is_accurate(condition: F64, share_left: F64) -> Bool {
  if condition <= mild_condition { return true }
  share_left
    >= if condition <= severe_condition { min_share_past_mild } else { min_share_past_severe }
}

// The least share of a column's length that the other rows have. It never runs high.
fn HighLeverage.share_left(self, row: Int) -> F64 {
  require 0 <= row < @shape().rows

  var largest = 0.0
  for j, known in @model.spread.lengths.of_columns {
    length = known else continue
    share = @weighted.grid.at(row, j).magnitude() / length.number
    largest = max(largest, share.ldexp(@weighted.exponent - length.exponent))
  }

  max(1.0 - largest * largest - factor_rounding(@model.columns), 0.0).sqrt()
}

// `terms` come from the row's Outlook.
internal fn HighLeverage.predict(self, row: Int, terms: [T], b: [T]) -> Prediction<T> {
  require 0 <= row < @shape().rows, terms.size == @shape().columns, b.size == @shape().rows

  // The residual is small, so taking out what x's rounding put inside the basis costs it no digits.
  just_one = List.filled_by(b.size, i => T(Int(i == row)))
  residual = @weighted.residual(@model.spread.lengths.unbalanced(terms), just_one)
  var w = scaling.shifted(residual.r, residual.exponent)
  for k in 0..@model.vectors.columns {
    vector = @model.vectors.column(k)
    kernels.add_multiple(edit w, -kernels.inner_product(vector, w), vector)
  }

  without = Grid.from_function(b.size, 1, (i, _) => if i == row { T(0) } else { b[i] })
  others = @weights.weigh_columns(without, :near_one)
  (length, root) = (kernels.length(w), @weights.roots[row])
  sum = T(0) - kernels.inner_product(w, others.grid.column(0))
  Prediction {
    value: (sum / (length * length * root.number)).times_power_of_two(
      others.exponents[0] - root.exponent
    ),
    spread: Scaled {
      number: @model.leverages[row].sqrt() / (length * root.number),
      exponent: -root.exponent,
    },
  }
}
