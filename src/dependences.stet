// The ways that a matrix's columns depend on each other, such as end - start - 60 * intercept = 0.
// A row is a combination of the matrix's rows just if it keeps them all.
import ./error { Error }
import ./finder { Dependence, Finder }
import ./grid { Grid }
import ./qr { Qr }
import ./scalar { Scalar }
import ./scaling { ScaledRow, Split, WideExponent, split }
import ./spread { Spread }
import ./triangularize { triangularize_by_length }

// A row may miss a dependence by this times as much as the fitted rows do.
const leeway = 2.0

// A column is divided by one power of two before it's factored, and by another in the Finder.
type UnitExponent = Int where -4400 <= it <= 4400

internal type Dependences<T: Scalar> {
  // Whether each column has a part in any of them. Only such columns' entries are looked at.
  pub readonly takes_part: List<Bool>,
  // The terms are for the columns divided by these powers of two.
  exponents: List<UnitExponent>,
  basic: List<Int>,
  // This is for just the basic columns.
  spread: Spread<T>,
  all: List<Dependence<T>>,
  // The most that the fitted rows miss each one by.
  worst: List<Miss>,
  // The fitted rows that miss one by far more than all the others together.
  pub readonly odd_rows: List<Int>,
}
  where takes_part.size == exponents.size
    and spread.inverse.rows == basic.size
    and basic.all(column => 0 <= column < exponents.size)
    and all.all(dependence => dependence.columns == exponents.size)
    and worst.size == all.size

// Either measure alone would forgive too much: `amount` beside a huge row, and `share` of the terms
// beside a tiny one.
data Miss { amount: F64, share: F64 }

// `qr` factors a's rows, with no entry rounded and column j divided by 2^shifts[j]. `directions`
// span them. Only the `candidates` can be found to have no part.
internal fn Dependences.new(
  a: Grid<T>,
  qr: Qr<T>,
  shifts: [WideExponent],
  directions: Grid<T>,
  candidates: [Bool],
) -> Dependences<T> fails Error {
  require qr.shape() == a.shape(), shifts.size == a.columns, candidates.size == a.columns
  require directions.rows == a.columns, directions.columns <= qr.triangle.rows
  claim if succeeds { result.takes_part.size == a.columns }

  // The basic columns are far from dependent, and each of the rest is a combination of them.
  var by_column = directions.adjoint()
  order = triangularize_by_length(edit by_column)
  (basic, free) = (order[..directions.columns], order[directions.columns..])

  var finder = Finder(qr, basic)
  var found = finder.find_all(free)
  takes_part = List.filled_by(a.columns, j => found.takes_part[j] or not candidates[j])

  // A term for a column with no part only fits the rounding. The other terms may be counting on it,
  // so they're found again without it.
  if not found.all.all(dependence => dependence.is_among(takes_part)) {
    finder = Finder(qr, basic.filter(j => takes_part[j]))
    found = finder.find_all(free)
  }

  var dependences = Dependences {
    takes_part,
    exponents: List<UnitExponent>.filled_by(a.columns, j => shifts[j] + finder.exponents[j]),
    odd_rows: finder.odd_rows(found.inexact),
    basic: finder.basic,
    spread: finder.spread,
    worst: List.filled(found.all.size, Miss { amount: 0.0, share: 0.0 }),
    all: found.all,
  }

  for i in 0..a.rows { dependences.admit(a.split_row(i)) }
  dependences
}

fn Dependences.admit(edit self, fitted_row: [Split<T>]) {
  require fitted_row.size == @exponents.size

  ScaledRow { entries, exponent } = @scaled(fitted_row)
  for k, dependence in @all {
    (miss, size) = dependence.miss_and_size(entries)
    if miss <= dependence.rounding() * size { continue }
    @worst[k] = Miss {
      amount: max(@worst[k].amount, miss.ldexp(exponent)),
      share: max(@worst[k].share, miss / size),
    }
  }
}

// A row may miss a dependence about as the fitted rows do. Or it may miss by the rounding of its
// own terms, and if it's y times the matrix, by |y| times the blur.
internal fn Dependences.are_kept_by(self, row: [Split<T>]) -> Bool {
  require row.size == @takes_part.size

  ScaledRow { entries, exponent } = @scaled(row)
  var needed = 0.0
  for k, dependence in @all {
    (miss, size) = dependence.miss_and_size(entries)
    excess = miss - dependence.rounding() * size
    if excess <= 0.0 { continue }

    Miss { amount, share } = @worst[k]
    if miss.ldexp(exponent) <= leeway * amount and miss / size <= leeway * share { continue }
    needed = max(needed, excess / dependence.blur)
  }

  if needed == 0.0 { return true }
  y = @spread.of_row(@basic.map(j => split(entries[j]))) else return false
  needed <= y.value()
}

// The row in the terms' units, with its entries brought near 1. Columns with no part get 0, so
// that however large their entries are, they hide no miss.
fn Dependences.scaled(self, row: [Split<T>]) -> ScaledRow<T> {
  require row.size == @exponents.size
  claim result.entries.size == row.size

  top = scaling.top_exponent(row.size, j => {
    if not @takes_part[j] or row[j].number == 0 { return none }
    row[j].exponent - @exponents[j]
  }) else 0

  entries = List.filled_by(row.size, j => {
    if not @takes_part[j] { return T(0) }
    row[j].number.times_power_of_two(row[j].exponent - @exponents[j] - top)
  })

  ScaledRow { entries, exponent: top }
}
