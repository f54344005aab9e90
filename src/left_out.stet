// Predicting each of a model's rows from its other rows. Let u be the row's entries in the basis, h
// its leverage, and c the coordinates of the weighted b with a 0 in that row. Then the other rows
// predict u * c / (1 - h) for the weighted row, with a variance of h / (1 - h) times the noise's.
// The usual formula, b - residual / (1 - h), would lose that in the rounding of a huge b.
import ./error { Error }
import ./grid { Grid }
import ./high_leverage { HighLeverage }
import ./model { Model }
import ./noise { Noise }
import ./other_rows { OtherRows }
import ./regression { Estimate }
import ./scalar { Scalar }
import ./scaling { Scaled, ScaledRow, split }

// Dividing by 1 - h costs up to three digits. A row that would lose more is left to HighLeverage.
// The leverages add up to the rank, so only about that many rows can.
const min_complement = 1e-3

// The basis's entries are only right relative to 1, so a row of less leverage than this may have
// lost over four digits there.
const min_leverage = 1e-8

// It's none for a row that the others don't determine.
internal fn predictions<T: Scalar>(model: Model<T>, column: Int) -> List<Estimate<T>?> fails Error {
  claim if succeeds { result.size == model.rows }
  claim if succeeds {
    every prediction in result {
      if prediction is some(estimate) {
        model.rows > model.rank and estimate.standard_error is not none
      }
    }
  }

  // With no degrees of freedom, no row is a combination of the others.
  noise = model.response(column).noise else return List.filled(model.rows, none)

  others = OtherRows(model.vectors, model.b.column(column), model.weights)
  doubt = model.spread.leverage_doubt()
  var estimates = List<Estimate<T>?>(), high_rows = List<Int>()
  for row, leverage in model.leverages {
    if 1.0 - leverage < max(min_complement, doubt) {
      // Being alone in a column is the usual reason for a leverage of 1, and needs no more work.
      if not is_alone_in_a_column(model.a, row) { high_rows.push(row) }
      estimates.push(none)
    } else if model.determined.is_odd(row) {
      estimates.push(by_refitting(model, row, column, noise))
    } else {
      estimates.push(by_formula(model, row, others, noise, doubt))
    }
  }

  if high_rows.is_empty() { return estimates }

  high = HighLeverage(model)
  for row in high_rows {
    estimates[row] = of_high_row(model, row, column, noise, high)
  }

  estimates
}

fn of_high_row<T: Scalar>(
  model: Model<T>,
  row: Int,
  column: Int,
  noise: Noise,
  high: HighLeverage<T>,
) -> Estimate<T>? fails Error {
  require 0 <= row < model.rows, 0 <= column < model.b.columns, high.shape() == model.a.shape()

  match high.judge(row, model.b.column(column)) {
    // With a lower leverage, the row may have a twin.
    :adds_to_rank if 1.0 - model.leverages[row] < min_complement => none
    :predicted(found)
        if not model.determined.is_odd(row)
          and model.determined.has_row(model.a.split_row(row)) => {
      Estimate {
        value: found.value,
        standard_error: noise.for_scale(0).standard_error(found.spread),
      }
    }
    else => by_refitting(model, row, column, noise)
  }
}

fn by_formula<T: Scalar>(
  model: Model<T>,
  row: Int,
  others: OtherRows<T>,
  noise: Noise,
  doubt: F64,
) -> Estimate<T>? {
  require 0 <= row < model.rows, others.coordinates.shape() == model.vectors.shape()

  // Its leverage isn't 1, so the other rows determine all that the whole fit does.
  entries = model.a.split_row(row)
  if not model.determined.has_row(entries) { return none }

  // This is u without the row's weight, for A divided by 2^a_exponent.
  (u, a_exponent) = if model.leverages[row] < max(min_leverage, doubt) {
    (try model.spread.coordinates(entries), model.a_exponent)
  } else {
    root = split(model.weights[row].sqrt())
    parts = List.filled_by(model.vectors.columns, k => model.vectors.at(row, k) / root.number)
    (ScaledRow { entries: parts, exponent: -root.exponent }, 0)
  }

  var sum = T(0)
  for k, part in u.entries { sum += part * others.coordinates.at(row, k) }

  (complement, length) = (1.0 - model.leverages[row], u.length())
  spread = Scaled { ..length, number: length.number / complement.sqrt() }
  Estimate {
    value: (sum / complement).times_power_of_two(u.exponent + others.exponent(row) - a_exponent),
    standard_error: noise.for_scale(a_exponent).standard_error(spread),
  }
}

fn by_refitting<T: Scalar>(model: Model<T>, row: Int, column: Int, noise: Noise) -> Estimate<T>?
    fails Error {
  require 0 <= row < model.rows, 0 <= column < model.b.columns

  kept = List.filled_by(model.rows - 1, i => i + Int(i >= row))
  b = Grid.from_function(kept.size, 1, (i, _) => model.b.at(kept[i], column))
  others = Model(model.a.pick_rows(kept), b, kept.map(i => model.weights[i]))

  // Near the tolerance, the rank can fall even without one of two equal rows.
  entries = model.a.split_row(row)
  adds_to_rank = others.rank < model.rank and not has_twin(model.a, row)
  if adds_to_rank or not others.determined.has_row(entries) { return none }

  spread = try others.spread.of_row(entries)
  Estimate {
    value: others.responses[0].x.times(entries),
    standard_error: noise.for_scale(others.a_exponent).standard_error(spread),
  }
}

fn is_alone_in_a_column<T: Scalar>(a: Grid<T>, row: Int) -> Bool {
  require 0 <= row < a.rows

  for j in 0..a.columns {
    if a.at(row, j) != 0 and a.column(j).count(entry => entry != 0) == 1 { return true }
  }

  false
}

fn has_twin<T: Scalar>(a: Grid<T>, row: Int) -> Bool {
  require 0 <= row < a.rows

  entries = a.row(row)
  for i in 0..a.rows {
    if i != row and a.row(i) == entries { return true }
  }

  false
}
