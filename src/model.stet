// All that a regression learns from its rows of positive weight. It never sees the others, so they
// can't change it. The work is done at a scale where nothing overflows, and each result is scaled
// back on its own, so one that's too large for floats costs no other.
import ./basis { Basis }
import ./determined { Determined }
import ./error { Error, Shape }
import ./fit { Conditioning }
import ./grid { Grid, max_entries }
import ./least_squares { Solver }
import ./original { Original }
import ./response { Column, Response }
import ./rounding { Sensitivity }
import ./scalar { Scalar }
import ./scaling { WideExponent }
import ./spread { Spread }
import ./weights { Weights }

internal type Model<T: Scalar> {
  pub readonly rows: Size,
  pub readonly columns: Size,
  // The problem as it was given.
  pub readonly a: Grid<T>,
  pub readonly b: Grid<T>,
  pub readonly weights: List<F64>,
  // The spread is for the weighted A divided by 2 to this power.
  pub readonly a_exponent: WideExponent,
  pub readonly rank: Size,
  pub readonly conditioning: Conditioning,
  // This is the RowSpace's, or 0 if the columns are independent.
  pub readonly tolerance_used: F64,
  pub readonly determined: Determined<T>,
  pub readonly spread: Spread<T>,
  // The Basis, written out.
  pub readonly vectors: Grid<T>,
  pub readonly leverages: List<F64>,
  // There's one for each column of b.
  pub readonly responses: List<Response<T>>,
}
  where rank <= min(rows, columns)
    and a.rows == rows
    and a.columns == columns
    and b.rows == rows
    and b.columns == responses.size
    and weights.size == rows
    and determined.columns == columns
    and spread.inverse.rows == columns
    and spread.inverse.columns == vectors.columns
    and vectors.rows == rows
    and leverages.size == rows
    and responses.all(response => response.x.size() == columns)
  claim every response in @responses { (response.noise is none) == (@rows == @rank) }

internal fn Model.new(take a: Grid<T>, take b: Grid<T>, take given_weights: List<F64>) -> Model<T>
    fails Error {
  require a.rows == given_weights.size, b.rows == given_weights.size
  claim if succeeds {
    result.rows == old a.rows
      and result.columns == old a.columns
      and result.responses.size == old b.columns
  }

  weights = Weights(given_weights)
  (weighted_a, a_exponent) = weights.weigh_matrix(a)
  solver = Solver(Original.of(weighted_a))

  // The first scale is least_squares's own, and so gives its very answer. The second can't
  // overflow.
  var weighted_b = weights.weigh_columns(b, :lossless)
  x = solver.find_x(weighted_b.grid).to_grid() catch :overflow {
    weighted_b = weights.weigh_columns(b, :near_one)
    solver.find_x(weighted_b.grid).to_grid()
  }

  report = solver.judge(as_handed_over(x, weighted_b.exponents, a_exponent), weighted_b.grid)
  basis = Basis(solver)
  determined = if basis.row_space is some(space) {
    Determined(space, basis.qr, a, given_weights)
  } else {
    Determined<T>.everything(a.columns)
  }

  sensitivities = List.filled_by(a.columns, j => {
    if determined.has_coefficient(j) { some(Sensitivity(basis.spread, j)) } else { none }
  })

  responses = List.filled_by(b.columns, k => {
    column = Column {
      x: x.column(k),
      b: weighted_b.grid.column(k),
      a_exponent,
      b_exponent: weighted_b.exponents[k],
    }

    Response(column, report.columns[k], basis, sensitivities)
  })

  vectors = basis.vectors()
  Model {
    rows: a.rows,
    columns: a.columns,
    a,
    b,
    weights: given_weights,
    a_exponent,
    rank: basis.rank,
    conditioning: report.conditioning,
    tolerance_used: basis.row_space?.tolerance_used else 0.0,
    determined,
    leverages: leverages_of(vectors),
    vectors,
    spread: basis.spread,
    responses,
  }
}

// The diagonal of the projection, which is the squared length of each of the basis's rows.
fn leverages_of<T: Scalar>(vectors: Grid<T>) -> List<F64> {
  require vectors.rows <= max_entries
  claim result.size == vectors.rows

  var sums = List.filled(vectors.rows, 0.0)
  for k in 0..vectors.columns {
    for i, entry in vectors.column(k) { sums[i] += (entry.conj() * entry).real() }
  }

  // Rounding can pass 1, and callers take the square root of 1 less a leverage.
  sums.map(sum => min(sum, 1.0))
}

// The report has to be on the x that the caller gets, so this loses what will underflow in it. An
// x that will overflow is never handed over.
fn as_handed_over<T: Scalar>(
  x: Grid<T>,
  b_exponents: [WideExponent],
  a_exponent: WideExponent,
) -> Grid<T> {
  require b_exponents.size == x.columns
  claim result.rows == x.rows and result.columns == x.columns

  Grid.from_function(x.rows, x.columns, (i, j) => {
    exponent = min(b_exponents[j] - a_exponent, 0)
    x.at(i, j).times_power_of_two(exponent).times_power_of_two(-exponent)
  })
}

// The shape of x.
internal fn Model.shape(self) -> Shape { Shape { rows: @columns, columns: @responses.size } }

internal fn Model.response(self, column: Int) -> read Response<T> fails Error {
  claim succeeds == (0 <= column < @responses.size)

  @responses.get(column) else fail :out_of_range(@shape())
}
