// Predicting each of a model's rows from its other rows. There are three ways to do that, and
// LeftOut.way chooses among them.
import ./error { Error }
import ./grid { Grid }
import ./high_leverage { HighLeverage, Outlook }
import ./model { Model }
import ./noise { Noise }
import ./other_rows { OtherRows }
import ./regression { Estimate }
import ./scalar { Scalar }
import ./scaling { Scaled, ScaledRow, split }

// Dividing by 1 - h costs up to three digits. A row that would lose more has a high leverage. The
// leverages add up to the rank, so only about that many rows can.
const min_complement = 1e-3

// The basis's entries are only right relative to 1, so a row of less leverage than this may have
// lost over four digits there.
const min_leverage = 1e-8

// It's none for a row that the others don't determine.
internal fn predictions<T: Scalar>(model: Model<T>, column: Int) -> List<Estimate<T>?> fails Error {
  claim if succeeds { result.size == model.rows }
  claim if succeeds {
    every prediction in result {
      if prediction is some(estimate) {
        model.rows > model.rank and estimate.standard_error is not none
      }
    }
  }

  // With no degrees of freedom, no row is a combination of the others.
  noise = model.response(column).noise else return List.filled(model.rows, none)

  var left_out = LeftOut {
    model,
    column,
    noise,
    doubt: model.spread.leverage_doubt(),
    others: OtherRows(model.vectors, model.b.column(column), model.weights),
    nonzero_counts: List.filled(model.columns, none),
  }

  var estimates = List<Estimate<T>?>()
  for row in 0..model.rows { estimates.push(left_out.predict(row)) }
  estimates
}

// What the predictions for one column of b share.
type LeftOut<T: Scalar> {
  model: read Model<T>,
  column: Int,
  noise: Noise,
  // How far rounding may have moved a leverage.
  doubt: F64,
  others: OtherRows<T>,
  // How many of each column's entries aren't zero, once some row has needed to know.
  nonzero_counts: List<Int?>,
  // Making this takes a few passes over A, so it waits until some row needs it.
  high: HighLeverage<T>? = none,
}
  where 0 <= column < model.b.columns
    and others.coordinates.shape() == model.vectors.shape()
    and nonzero_counts.size == model.columns
    and if high is some(made) { made.shape() == model.a.shape() }

// From the cheapest to the dearest.
type Way<T: Scalar> =
  // The other rows don't determine this one.
  | no_result
  | by_formula
  // This takes a few passes over A, and needs the terms from the row's Outlook.
  | by_residual(List<T>)
  // Only a regression on the other rows can tell, or be accurate.
  | by_refitting

fn LeftOut.way(edit self, row: Int) -> Way<T> {
  require 0 <= row < @model.rows
  claim if result is :by_residual(terms) { terms.size == @model.columns }

  complement = 1.0 - @model.leverages[row]
  var outlook: Outlook<T>? = none
  if complement < max(min_complement, @doubt) {
    // This is the usual reason for a leverage of 1, and needs no more work.
    if @is_alone_in_a_column(row) { return :no_result }

    // A row that only counts as high for the doubt may have a twin, so its lost rank isn't final.
    found = @high_leverage().outlook(row)
    if found.loses_rank and complement < min_complement { return :no_result }
    if not (found.keeps_rank and found.is_accurate) { return :by_refitting }
    outlook = found
  }

  // The other rows keep the rank, so unless this one is odd, they determine it if the whole fit
  // does. A row of high leverage sways that fit, so it gets a second chance without it.
  if @model.determined.is_odd(row) { return :by_refitting }
  is_determined = @model.determined.has_row(@model.a.split_row(row))
  match take outlook {
    none => if is_determined { :by_formula } else { :no_result }
    some(high) => if is_determined { :by_residual(high.terms) } else { :by_refitting }
  }
}

fn LeftOut.predict(edit self, row: Int) -> Estimate<T>? fails Error {
  require 0 <= row < @model.rows
  claim if succeeds and result is some(estimate) { estimate.standard_error is not none }

  match @way(row) {
    :no_result => none
    :by_formula => @by_formula(row)
    :by_residual(terms) => @by_residual(row, terms)
    :by_refitting => @by_refitting(row)
  }
}

// Each column is counted just once. Reading all of A for each row would also push the matrices that
// HighLeverage goes through out of the processor's cache.
fn LeftOut.is_alone_in_a_column(edit self, row: Int) -> Bool {
  require 0 <= row < @model.rows

  for j in 0..@model.columns {
    if @model.a.at(row, j) == 0 { continue }

    count = @nonzero_counts[j] else @model.a.column(j).count(entry => entry != 0)
    @nonzero_counts[j] = count
    if count == 1 { return true }
  }

  false
}

fn LeftOut.high_leverage(edit self) -> edit HighLeverage<T> {
  if @high is none { @high = HighLeverage(@model) }
  @high else never
}

// Let u be the row's entries in the basis, h its leverage, and c the coordinates of the weighted b
// with a 0 in that row. Then the other rows predict u * c / (1 - h) for the weighted row, with a
// variance of h / (1 - h) times the noise's. The usual formula, b - residual / (1 - h), would lose
// that in the rounding of a huge b.
fn LeftOut.by_formula(self, row: Int) -> Estimate<T>? {
  require 0 <= row < @model.rows

  // This is u without the row's weight, for A divided by 2^a_exponent.
  leverage = @model.leverages[row]
  (u, a_exponent) = if leverage < max(min_leverage, @doubt) {
    (try @model.spread.coordinates(@model.a.split_row(row)), @model.a_exponent)
  } else {
    root = split(@model.weights[row].sqrt())
    entries = List.filled_by(@model.vectors.columns, k => @model.vectors.at(row, k) / root.number)
    (ScaledRow { entries, exponent: -root.exponent }, 0)
  }

  var sum = T(0)
  for k, entry in u.entries { sum += entry * @others.coordinates.at(row, k) }

  (complement, length) = (1.0 - leverage, u.length())
  spread = Scaled { ..length, number: length.number / complement.sqrt() }
  Estimate {
    value: (sum / complement).times_power_of_two(u.exponent + @others.exponent(row) - a_exponent),
    standard_error: @noise.for_scale(a_exponent).standard_error(spread),
  }
}

fn LeftOut.by_residual(edit self, row: Int, terms: [T]) -> Estimate<T> {
  require 0 <= row < @model.rows, terms.size == @model.columns

  b = @model.b.column(@column)
  found = @high_leverage().predict(row, terms, b)
  Estimate { value: found.value, standard_error: @noise.for_scale(0).standard_error(found.spread) }
}

fn LeftOut.by_refitting(self, row: Int) -> Estimate<T>? fails Error {
  require 0 <= row < @model.rows

  kept = List.filled_by(@model.rows - 1, i => i + Int(i >= row))
  b = Grid.from_function(kept.size, 1, (i, _) => @model.b.at(kept[i], @column))
  refit = Model(@model.a.pick_rows(kept), b, kept.map(i => @model.weights[i]))

  entries = @model.a.split_row(row)
  if adds_to_rank(@model, row, refit.rank) or not refit.determined.has_row(entries) { return none }

  spread = try refit.spread.of_row(entries)
  Estimate {
    value: refit.responses[0].x.times(entries),
    standard_error: @noise.for_scale(refit.a_exponent).standard_error(spread),
  }
}

// A row adds to the others' rank if theirs is lower, and none of them is its twin. Near the
// tolerance, the rank can fall even without one of two equal rows.
fn adds_to_rank<T: Scalar>(model: Model<T>, row: Int, rank_without: Size) -> Bool {
  require 0 <= row < model.rows

  if rank_without >= model.rank { return false }

  entries = model.a.row(row)
  for i in 0..model.rows {
    if i != row and model.a.row(i) == entries { return false }
  }

  true
}
