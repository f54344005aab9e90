// Which coefficients, and which rows, get the same value from every best fit.
import ./balanced { Balanced }
import ./dependences { Dependences }
import ./error { Error }
import ./grid { Grid }
import ./kernels
import ./original { Original }
import ./qr { Qr, triangularize_by_length }
import ./row_space { RowSpace }
import ./scalar { Scalar }
import ./scaling { Exponent, Split, WideExponent }
import ./weights { Weights }

// Near the rank's tolerance, rounding could excuse any miss. One that's over this fraction of its
// row is never excused.
const max_miss = 1e-4

internal type Determined<T: Scalar> {
  pub readonly coefficients: List<Bool>,
  // It's none if all of the coefficients are determined, or nothing is.
  rows: RowRule<T>?,
} where if rows is some(rule) { rule.dependences.takes_part.size == coefficients.size }

data RowRule<T: Scalar> { spaces: Spaces<T>, dependences: Dependences<T> }
  where spaces.weighted.directions.rows == dependences.takes_part.size

// In exact arithmetic these are the same. But a row that's very light, or a column that's
// negligible, can hide a dependence in the weighted problem that's plain in the rows as given.
data Spaces<T: Scalar> { weighted: RowSpace<T>, given: RowSpace<T>? }
  where if given is some(space) { space.directions.shape() == weighted.directions.shape() }

internal fn Determined.all_or_nothing(columns: Size, is_all: Bool) -> Determined<T> {
  require columns <= 1 << 48
  claim result.coefficients.size == columns

  Determined { coefficients: List.filled(columns, is_all), rows: none }
}

// `weighted` is the space of the rows of `a` once they have these weights, and `qr` factors those.
internal fn Determined.new(
  take weighted: RowSpace<T>,
  qr: Qr<T>,
  a: Grid<T>,
  weights: [F64],
) -> Determined<T> fails Error {
  require weighted.directions.rows == a.columns, qr.shape() == a.shape(), weights.size == a.rows
  require weighted.rank() <= qr.triangle.rows
  claim if succeeds { result.coefficients.size == a.columns }

  is_as_given = weights.all(weight => weight == weights[0])
    and weighted.lengths.of_columns.all(length => length is not none)
  if not is_as_given {
    (balanced, shifts) = factor_as_given(a)
    given = RowSpace(balanced, balanced.rank(), shifts)

    // The fit has left out something real, which may have moved any coefficient.
    if given.rank() > weighted.rank() { return Determined.all_or_nothing(a.columns, false) }

    // A lower rank means that the weights make up for rows of very different sizes.
    if given.rank() == weighted.rank() {
      spaces = Spaces { weighted, given }
      return Determined.of(spaces, balanced.qr, shifts.map(shift => WideExponent(shift)))
    }
  }

  spaces = Spaces { weighted, given: none }
  if is_as_given and weights.all(weight => weight == 1.0) {
    return Determined.of(spaces, qr, List<WideExponent>.filled(a.columns, 0))
  }

  // Other weights round the entries, which would blur a dependence that's exact.
  exact = Weights(weights).as_powers_of_two().weigh_columns(a, :near_one)
  Determined.of(spaces, Qr.of(Original.of(exact.grid), none), exact.exponents)
}

// `qr` factors the rows with no entry rounded, once column j is divided by 2^shifts[j].
fn Determined.of(take spaces: Spaces<T>, qr: Qr<T>, shifts: [WideExponent]) -> Determined<T>
    fails Error {
  require spaces.weighted.directions.rows == shifts.size, qr.shape().columns == shifts.size
  require spaces.weighted.rank() <= qr.triangle.rows
  claim if succeeds { result.coefficients.size == shifts.size }

  (basic, free) = split_columns(spaces.given?.directions else spaces.weighted.directions)
  var dependences = Dependences(qr, shifts, basic, free)
  coefficients = List.filled_by(shifts.size, j => {
    not dependences.takes_part[j] and spaces.has_coefficient(j)
  })

  // A determined column's terms only fit the rounding, but the others may be counting on them.
  if dependences.mention(coefficients) {
    dependences = Dependences(qr, shifts, basic.filter(j => not coefficients[j]), free)
  }

  Determined { coefficients, rows: RowRule { spaces, dependences } }
}

// Picks as many columns as there are directions, which are far from dependent. The rest are free.
fn split_columns<T: Scalar>(directions: Grid<T>) -> (List<Int>, List<Int>) {
  require directions.columns <= directions.rows

  var by_column = directions.adjoint()
  order = triangularize_by_length(edit by_column)
  (order[..directions.columns], order[directions.columns..])
}

// What a row has in the columns of determined coefficients makes no difference. That's left out, so
// that however large it is, it can't hide a miss in the rest.
internal fn Determined.has_row(self, row: [Split<T>]) -> Bool {
  require row.size == @coefficients.size

  rest = List.filled_by(row.size, j => if @coefficients[j] { Split(T(0)) } else { row[j] })
  if rest.all(entry => entry.fraction == 0) { return true }
  @rows is some(rule) and rule.spaces.has(rest) and rule.dependences.are_kept_by(rest)
}

// Each column is first divided by a power of two that brings it near 1, so that none is negligible.
fn factor_as_given<T: Scalar>(take a: Grid<T>) -> (Balanced<T>, List<Exponent>) fails Error {
  claim if succeeds {
    result.0.qr.shape() == (old a).shape() and result.1.size == old a.columns
  }

  shifts = List<Exponent>.filled_by(a.columns, j => scaling.normalizing_exponent(a.column(j)))
  for j, shift in shifts { scaling.shift(edit a.column(j), -shift) }
  (Balanced(Qr.of(Original.of(a), none)), shifts)
}

// The rows as given only object to a miss that no rounding could explain.
fn Spaces.has(self, row: [Split<T>]) -> Bool {
  require row.size == @weighted.directions.rows

  @weighted.has(row, max_miss) and (@given?.has(row, max_miss: 1.0) else true)
}

fn Spaces.has_coefficient(self, index: Int) -> Bool {
  require 0 <= index < @weighted.directions.rows

  // Few coefficients get past this, which keeps a very wide matrix's time linear in its columns.
  if kernels.length(@weighted.directions.row(index)) < 0.5 { return false }
  @has(List.filled_by(@weighted.directions.rows, j => Split(T(Int(j == index)))))
}
