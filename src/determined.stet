// Which coefficients, and which rows, get the same value from every best fit.
import ./balanced { Balanced }
import ./error { Error }
import ./grid { Grid }
import ./kernels
import ./original { Original }
import ./qr { Qr }
import ./row_space { RowSpace }
import ./scalar { Scalar }
import ./scaling { Exponent, Split }

// Near the rank's tolerance, rounding could excuse any miss. One that's over this fraction of its
// row is never excused.
const max_miss = 1e-4

internal type Determined<T: Scalar> {
  pub readonly coefficients: List<Bool>,
  // It's none if all of the coefficients are determined, or nothing is.
  spaces: Spaces<T>?,
} where if spaces is some(both) { both.weighted.directions.rows == coefficients.size }

// In exact arithmetic these are the same. But a row that's very light, or a column that's
// negligible, can hide a dependence in the weighted problem that's plain in the rows as given.
data Spaces<T: Scalar> { weighted: RowSpace<T>, given: RowSpace<T>? }
  where if given is some(space) { space.directions.rows == weighted.directions.rows }

internal fn Determined.all_or_nothing(columns: Size, is_all: Bool) -> Determined<T> {
  require columns <= 1 << 48
  claim result.coefficients.size == columns

  Determined { coefficients: List.filled(columns, is_all), spaces: none }
}

// `weighted` is the space of the rows of `a` once they have these weights.
internal fn Determined.new(take weighted: RowSpace<T>, a: Grid<T>, weights: [F64]) -> Determined<T>
    fails Error {
  require weighted.directions.rows == a.columns
  claim if succeeds { result.coefficients.size == a.columns }

  var spaces = Spaces { weighted, given: none }
  is_as_given = weights.all(weight => weight == weights[0])
    and spaces.weighted.lengths.of_columns.all(length => length is not none)
  if not is_as_given {
    given = given_space(a)

    // The fit has left out something real, which may have moved any coefficient.
    if given.rank() > spaces.weighted.rank() { return Determined.all_or_nothing(a.columns, false) }

    // A lower rank means that the weights make up for rows of very different sizes.
    if given.rank() == spaces.weighted.rank() { spaces.given = given }
  }

  coefficients = List.filled_by(a.columns, j => spaces.has_coefficient(j))
  Determined { coefficients, spaces }
}

// What a row has in the columns of determined coefficients makes no difference. That's left out, so
// that however large it is, it can't hide a miss in the rest.
internal fn Determined.has_row(self, row: [Split<T>]) -> Bool {
  require row.size == @coefficients.size

  rest = List.filled_by(row.size, j => if @coefficients[j] { Split(T(0)) } else { row[j] })
  rest.all(entry => entry.fraction == 0) or (@spaces?.has(rest) else false)
}

// Each column is brought near 1 first, so that none is negligible.
fn given_space<T: Scalar>(take a: Grid<T>) -> RowSpace<T> fails Error {
  claim if succeeds { result.directions.rows == old a.columns }

  shifts = List<Exponent>.filled_by(a.columns, j => scaling.normalizing_exponent(a.column(j)))
  for j, shift in shifts { scaling.shift(edit a.column(j), -shift) }
  balanced = Balanced(Qr.of(Original.of(a), none))
  RowSpace(balanced, balanced.rank(), shifts)
}

// The rows as given only object to a miss that no rounding could explain.
fn Spaces.has(self, row: [Split<T>]) -> Bool {
  require row.size == @weighted.directions.rows

  @weighted.has(row, max_miss) and (@given?.has(row, max_miss: 1.0) else true)
}

fn Spaces.has_coefficient(self, index: Int) -> Bool {
  require 0 <= index < @weighted.directions.rows

  // Few coefficients get past this, which keeps a very wide matrix's time linear in its columns.
  if kernels.length(@weighted.directions.row(index)) < 0.5 { return false }
  @has(List.filled_by(@weighted.directions.rows, j => Split(T(Int(j == index)))))
}
