// Predicting each of a model's rows from its other rows.
import ./error { Error }
import ./grid { Grid }
import ./model { Model }
import ./noise { Noise }
import ./regression { Estimate }
import ./scalar { Scalar }

// It's none for a row that the others don't determine.
internal fn predictions<T: Scalar>(model: Model<T>, column: Int) -> List<Estimate<T>?> fails Error {
  claim if succeeds { result.size == model.rows }

  // With no degrees of freedom, no row is a combination of the others.
  noise = model.response(column).noise else return List.filled(model.rows, none)

  var estimates = List<Estimate<T>?>()
  for row in 0..model.rows { estimates.push(by_refitting(model, row, column, noise)) }
  estimates
}

fn by_refitting<T: Scalar>(model: Model<T>, row: Int, column: Int, noise: Noise) -> Estimate<T>?
    fails Error {
  require 0 <= row < model.rows, 0 <= column < model.b.columns

  kept = List.filled_by(model.rows - 1, i => i + Int(i >= row))
  b = Grid.from_function(kept.size, 1, (i, _) => model.b.at(kept[i], column))
  others = Model(model.a.pick_rows(kept), b, kept.map(i => model.weights[i]))

  entries = model.a.split_row(row)
  adds_to_rank = others.conditioning.rank < model.conditioning.rank
  if adds_to_rank or not others.determined.has_row(entries) { return none }

  spread = try others.spread.of_row(entries)
  Estimate {
    value: others.responses[0].x.times(entries),
    standard_error: noise.for_scale(others.a_exponent).standard_error(spread),
  }
}
