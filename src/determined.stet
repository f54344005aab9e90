// Which coefficients, and which rows, get the same value from every best fit.
import ./balanced { Balanced }
import ./dependences { Dependences }
import ./error { Error }
import ./grid { Grid }
import ./kernels
import ./qr { Qr }
import ./row_space { RowSpace }
import ./scalar { Scalar }
import ./scaling { Exponent, Split, WideExponent, split }
import ./weights { Weights }

// Near the rank's tolerance, rounding could excuse any miss. One that's over this fraction of its
// row is never excused.
const max_miss = 1e-4

internal type Determined<T: Scalar> {
  pub readonly coefficients: List<Bool>,
  // It's none if all of the coefficients are determined, or nothing is.
  rows: RowRule<T>?,
} where if rows is some(rule) { rule.dependences.is_apart.size == coefficients.size }

data RowRule<T: Scalar> { space: RowSpace<T>, dependences: Dependences<T> }
  where space.directions.rows == dependences.is_apart.size

// In exact arithmetic these are the same. But a row that's very light, or a column that's
// negligible, can hide a dependence in the weighted problem that's plain in the rows as given.
data Spaces<T: Scalar> { weighted: RowSpace<T>, given: RowSpace<T>? }
  where if given is some(space) { space.directions.shape() == weighted.directions.shape() }

internal fn Determined.all_or_nothing(columns: Size, is_all: Bool) -> Determined<T> {
  require columns <= 1 << 48
  claim result.coefficients.size == columns

  Determined { coefficients: List.filled(columns, is_all), rows: none }
}

// `weighted` is the space of the rows of `a` once they have these weights, and `qr` factors those.
internal fn Determined.new(
  take weighted: RowSpace<T>,
  qr: Qr<T>,
  a: Grid<T>,
  weights: [F64],
) -> Determined<T> fails Error {
  require weighted.directions.rows == a.columns, qr.shape() == a.shape(), weights.size == a.rows
  require weighted.rank() <= qr.triangle.rows
  claim if succeeds { result.coefficients.size == a.columns }

  is_as_given = weights.all(weight => weight == weights[0])
    and weighted.lengths.of_columns.all(length => length is not none)
  if not is_as_given {
    (balanced, shifts) = factor_as_given(a)
    given = RowSpace(balanced, balanced.rank(), shifts)

    // The fit has left out something real, which may have moved any coefficient.
    if given.rank() > weighted.rank() { return Determined.all_or_nothing(a.columns, false) }

    // A lower rank means that the weights make up for rows of very different sizes.
    if given.rank() == weighted.rank() {
      spaces = Spaces { weighted, given }
      return Determined.of(a, spaces, balanced.qr, shifts.map(shift => WideExponent(shift)))
    }
  }

  spaces = Spaces { weighted, given: none }
  if is_as_given and weights.all(weight => weight == 1.0) {
    return Determined.of(a, spaces, qr, List<WideExponent>.filled(a.columns, 0))
  }

  // Other weights round the entries, which would blur a dependence that's exact.
  exact = Weights(weights).as_powers_of_two().weigh_columns(a, :near_one)
  Determined.of(a, spaces, Qr.of_grid(exact.grid), exact.exponents)
}

// `qr` factors a's rows with no entry rounded, once column j is divided by 2^shifts[j].
fn Determined.of(
  a: Grid<T>,
  take spaces: Spaces<T>,
  qr: Qr<T>,
  shifts: [WideExponent],
) -> Determined<T> fails Error {
  require spaces.weighted.directions.rows == a.columns, qr.shape() == a.shape()
  require spaces.weighted.rank() <= qr.triangle.rows, shifts.size == a.columns
  claim if succeeds { result.coefficients.size == a.columns }

  candidates = List.filled_by(a.columns, j => spaces.has_coefficient(j))
  directions = spaces.given?.directions else spaces.weighted.directions
  dependences = Dependences(a, qr, shifts, directions, candidates)
  Determined {
    coefficients: dependences.is_apart,
    rows: RowRule { space: spaces.weighted, dependences },
  }
}

// What a row has in the columns of determined coefficients can't make it miss.
internal fn Determined.has_row(self, row: [Split<T>]) -> Bool {
  require row.size == @coefficients.size

  rest = List.filled_by(row.size, j => if @coefficients[j] { split(T(0)) } else { row[j] })
  if rest.all(entry => entry.number == 0) { return true }

  RowRule { space, dependences } = @rows else return false
  (space.is_near(rest, max_miss) or space.is_near(row, max_miss)) and dependences.are_kept_by(row)
}

// Whether a fitted row is all that stops some dependence from being far more exact. Then has_row
// can't say whether the other rows determine it.
internal fn Determined.is_odd(self, row: Int) -> Bool {
  @rows is some(rule) and rule.dependences.odd_rows.has(row)
}

// Each column is first divided by a power of two that brings it near 1, so that none is negligible.
fn factor_as_given<T: Scalar>(take a: Grid<T>) -> (Balanced<T>, List<Exponent>) fails Error {
  claim if succeeds {
    result.0.qr.shape() == (old a).shape() and result.1.size == old a.columns
  }

  shifts = List<Exponent>.filled_by(a.columns, j => scaling.normalizing_exponent(a.column(j)))
  for j, shift in shifts { scaling.shift(edit a.column(j), -shift) }
  (Balanced(Qr.of_grid(a)), shifts)
}

fn Spaces.has_coefficient(self, index: Int) -> Bool {
  require 0 <= index < @weighted.directions.rows

  // Few coefficients get past this, which keeps a very wide matrix's time linear in its columns.
  if kernels.length(@weighted.directions.row(index)) < 0.5 { return false }

  // The rows as given only object to a miss that no rounding could explain.
  row = List.filled_by(@weighted.directions.rows, j => split(T(Int(j == index))))
  @weighted.has(row, max_miss) and (@given?.has(row, max_miss: 1.0) else true)
}
