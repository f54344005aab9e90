// The ways that a matrix's columns depend on each other, such as end - start - 60 * intercept = 0.
// A row is a combination of the matrix's rows just if it keeps them all.
import ./error { Error }
import ./finder { Dependence, Finder }
import ./qr { Qr }
import ./row_space { factor_rounding }
import ./scalar { Scalar }
import ./scaling { ResultExponent, Split, WideExponent }
import ./spread { Spread }

internal type Dependences<T: Scalar> {
  // The terms are for the columns divided by these powers of two.
  exponents: List<ResultExponent>,
  basic: List<Int>,
  // This is for just the basic columns.
  spread: Spread<T>,
  all: List<Dependence<T>>,
  // Whether each column has a term that's too large for a blur to explain.
  pub readonly takes_part: List<Bool>,
}
  where takes_part.size == exponents.size
    and spread.inverse.rows == basic.size
    and basic.all(column => 0 <= column < exponents.size)
    and all.all(dependence => dependence.columns == exponents.size)

// Column j was divided by 2^shifts[j] before it was factored, and no entry was rounded. The basic
// columns have to be independent, and each free one nearly a combination of them.
internal fn Dependences.new(
  qr: Qr<T>,
  shifts: [WideExponent],
  basic: [Int],
  free: [Int],
) -> Dependences<T> fails Error {
  require shifts.size == qr.shape().columns, basic.size <= qr.triangle.rows
  require basic.all(j => 0 <= j < shifts.size), free.all(j => 0 <= j < shifts.size)
  claim if succeeds { result.takes_part.size == shifts.size }

  finder = Finder(qr, basic)
  var takes_part = List.filled(shifts.size, false)
  all = finder.find_all(free, edit takes_part)
  exponents = List<ResultExponent>.filled_by(shifts.size, j => shifts[j] + finder.exponents[j])
  Dependences { exponents, basic, spread: finder.spread, all, takes_part }
}

// Whether any of the marked columns has a term at all.
internal fn Dependences.mention(self, is_marked: [Bool]) -> Bool {
  require is_marked.size == @takes_part.size

  @all.any(dependence => dependence.terms.any(term => is_marked[term.column]))
}

// A row may miss a dependence by the rounding of its own terms. If it's y times the matrix, it may
// also miss by |y| times the blur.
internal fn Dependences.are_kept_by(self, row: [Split<T>]) -> Bool {
  require row.size == @takes_part.size

  entries = @scaled(row)
  var needed = 0.0
  for dependence in @all {
    excess = excess_of(dependence, entries)
    if not excess <= 0.0 { needed = max(needed, excess / dependence.blur) }
  }

  if needed == 0.0 { return true }
  y = @spread.of_row(@basic.map(j => Split(entries[j]))) else return false
  needed <= y.number.ldexp(y.exponent)
}

// The row in the terms' units, divided by a power of two that brings it near 1.
fn Dependences.scaled(self, row: [Split<T>]) -> List<T> {
  require row.size == @exponents.size
  claim result.size == row.size

  var largest: Int? = none
  for j, entry in row {
    if entry.fraction == 0 { continue }
    exponent = entry.exponent - @exponents[j]
    largest = max(largest else exponent, exponent)
  }

  top = largest else 0
  List.filled_by(row.size, j => {
    row[j].fraction.times_power_of_two(row[j].exponent - @exponents[j] - top)
  })
}

// How much more a row misses by than the rounding of its own terms could explain.
fn excess_of<T: Scalar>(dependence: Dependence<T>, row: [T]) -> F64 {
  require row.size == dependence.columns

  var sum = T(0), size = 0.0
  for term in dependence.terms {
    product = row[term.column] * term.factor
    sum += product
    size += product.largest_part()
  }

  sum.largest_part() - factor_rounding(dependence.terms.size) * size
}
