// Finding the dependences between a matrix's columns. Beside a large offset, a term can be smaller
// than the rounding in any factors of the matrix. So each dependence is refined against the entries
// themselves, in twice the usual precision.
import ./error { Error, Shape }
import ./grid { Grid, check_size }
import ./kernels
import ./original { add_multiple_exactly }
import ./precision { factor_rounding, unit_roundoff }
import ./qr { Qr }
import ./scalar { Scalar }
import ./scaling { Exponent, Split, split }
import ./spread { Spread }
import ./triangular

// Each step gains the digits that the condition leaves, so most dependences need just one.
const max_steps = 16

// With few rows to spare, the basic columns can fit most of the entries' rounding by luck. This is
// how many times smaller that may make a miss.
const max_luck = 1024.0

// Dependences are combined if that leaves no more than this share of what one misses by.
const max_share_left = 1.0 / 16.0

// A row is odd if a dependence would be this many times more exact without it.
const odd_ratio = 1000.0

internal data Term<T: Scalar> { column: Int, factor: T }

// A sum of some of the columns that's zero, or nearly so. Its blur is how far from zero the sum may
// be, as a vector with an entry for each fitted row.
internal data Dependence<T: Scalar> { columns: Size, terms: List<Term<T>>, blur: F64 }
  where terms.all(term => 0 <= term.column < columns)

// How much of its terms' size a row may miss by for its own rounding.
internal fn Dependence.rounding(self) -> F64 { factor_rounding(@terms.size) }

// Whether its terms are all for columns that are marked.
internal fn Dependence.is_among(self, marked: [Bool]) -> Bool {
  require marked.size == @columns

  @terms.all(term => marked[term.column])
}

// What the sum comes to for one row, and its terms' sizes added up.
internal fn Dependence.miss_and_size(self, row: [T]) -> (F64, F64) {
  require row.size == @columns

  var sum = T(0), size = 0.0
  for term in @terms {
    product = row[term.column] * term.factor
    sum += product
    size += product.largest_part()
  }

  (sum.largest_part(), size)
}

// The terms are for the columns of qr.original.grid, each divided by a power of two that brings its
// length near 1.
internal type Finder<T: Scalar> {
  qr: read Qr<T>,
  pub readonly exponents: List<Exponent>,
  // This is R with its columns in the given order, and in the terms' units.
  triangle: Grid<T>,
  lengths: List<F64>,
  // The other fields are for just these columns.
  pub readonly basic: List<Int>,
  basic_qr: Qr<T>,
  pub readonly spread: Spread<T>,
  // How far a blur of 1 can move each factor.
  sensitivities: List<F64>,
}
  where exponents.size == qr.shape().columns
    and triangle.shape() == qr.triangle.shape()
    and lengths.size == exponents.size
    and basic.size <= triangle.rows
    and basic.all(j => 0 <= j < exponents.size)
    and basic_qr.shape().rows == triangle.rows
    and basic_qr.shape().columns == basic.size
    and spread.inverse.rows == basic.size
    and sensitivities.size == basic.size

// The basic columns have to be independent.
internal fn Finder.new(qr: Qr<T>, basic: [Int]) -> Finder<T> {
  require basic.size <= qr.triangle.rows, basic.all(j => 0 <= j < qr.shape().columns)
  claim result.exponents.size == qr.shape().columns and result.spread.inverse.rows == basic.size

  var triangle = copy qr.triangle, exponents = List<Exponent>.filled(triangle.columns, 0)
  for j, given_j in qr.column_order {
    exponents[given_j] = split(qr.divisor(j)).exponent
    triangle.column(given_j).copy_from(scaling.shifted(qr.triangle.column(j), -exponents[given_j]))
  }

  basic_qr = Qr.of_grid(triangle.pick_columns(basic))
  spread = Spread.of_independent(basic_qr)
  sensitivities = List.filled_by(basic.size, k => { spread.standard_error(k)?.value() else 0.0 })

  lengths = List.filled_by(triangle.columns, j => kernels.length(triangle.column(j)))
  Finder { qr, exponents, triangle, lengths, basic, basic_qr, spread, sensitivities }
}

internal data Findings<T: Scalar> {
  all: List<Dependence<T>>,
  // Those that aren't zero in every row, as far as can be told.
  inexact: List<Inexact<T>>,
  // Whether each column has a term that's too large for a blur to explain.
  takes_part: List<Bool>,
} where all.all(dependence => dependence.columns == takes_part.size)

// `misses` has what a free column's dependence comes to in each row.
internal data Inexact<T: Scalar> { column: Int, dependence: Dependence<T>, misses: List<T> }
  where 0 <= column < dependence.columns

// The shape of the matrix that it was found in.
fn Inexact.shape(self) -> Shape { Shape { rows: @misses.size, columns: @dependence.columns } }

// Finds how each free column depends on the basic ones.
internal fn Finder.find_all(self, free: [Int]) -> Findings<T> fails Error {
  require free.all(j => 0 <= j < @exponents.size)
  claim if succeeds { result.takes_part.size == @exponents.size }
  claim if succeeds { result.inexact.all(one => one.shape() == @qr.shape()) }

  var all = List<Dependence<T>>(), inexact = List<Inexact<T>>()
  var takes_part = List.filled(@exponents.size, false)
  for column in free {
    given = [Term { column, factor: T(1) }]
    refined = @refine(given)
    takes_part[column] = true
    @mark_parts(refined, edit takes_part)

    dependence = @dependence(given, refined)
    if not refined.is_exact() {
      inexact.push(Inexact { column, dependence, misses: refined.misses })
    }

    all.push(dependence)
  }

  // If a basic column is a rounded copy, several free ones can miss by the same rounding. That
  // would blur an exact dependence between them, so the sums in which it cancels are added too.
  qr = @factor_misses(inexact)
  for k in qr.rank()..inexact.size {
    given = @cancelling_sum(inexact, qr, k)
    refined = @refine(given)
    @mark_parts(refined, edit takes_part)
    all.push(@dependence(given, refined))
  }

  Findings { all, inexact, takes_part }
}

fn Finder.factor_misses(self, inexact: [Inexact<T>]) -> Qr<T> fails Error {
  require inexact.all(one => one.shape() == @qr.shape())
  claim if succeeds { result.shape().columns == inexact.size }

  check_size(@qr.shape().rows, inexact.size)
  var misses = Grid<T>.zeros(@qr.shape().rows, inexact.size)
  for k, one in inexact { misses.column(k).copy_from(one.misses) }
  Qr.of_grid(misses, max_share_left)
}

// The free column in place k of qr's order, less the earlier ones whose misses add up to its own.
fn Finder.cancelling_sum(self, inexact: [Inexact<T>], qr: Qr<T>, k: Int) -> List<Term<T>> {
  require inexact.all(one => one.shape() == @qr.shape()),
    qr.shape().columns == inexact.size,
    0 <= k < inexact.size
  claim result.all(term => 0 <= term.column < @exponents.size)

  var amounts = copy qr.triangle.column(k)[..qr.rank()]
  triangular.solve_upper(qr.triangle, edit amounts)

  var terms: List<Term<T>> = [Term { column: inexact[qr.column_order[k]].column, factor: T(1) }]
  for j, amount in amounts {
    terms.push(Term { column: inexact[qr.column_order[j]].column, factor: -amount })
  }

  terms
}

// Some given terms, once the basic columns have brought their sum as near to zero as they can.
data Refined<T: Scalar> {
  // There's one for each basic column.
  factors: List<T>,
  // What the sum comes to in each row, and the length of that.
  misses: List<T>,
  miss: F64,
  // The lengths of all the terms, added up.
  size: F64,
}

// Even twice the usual precision leaves a miss of this much unseen.
fn Refined.unseen(self) -> F64 {
  rounding = factor_rounding(@factors.size)
  rounding * rounding * @size
}

fn Refined.is_exact(self) -> Bool { @miss <= @unseen() }

fn Refined.blur(self) -> F64 {
  if @is_exact() { return 2.0 * @unseen() }

  hidden_by_luck = min(max_luck * @miss, unit_roundoff * @size)
  max(2.0 * @miss, hidden_by_luck)
}

fn Finder.refine(self, given: [Term<T>]) -> Refined<T> {
  require given.all(term => 0 <= term.column < @exponents.size)
  claim result.factors.size == @basic.size and result.misses.size == @qr.shape().rows

  var coordinates = List.filled(@triangle.rows, T(0))
  for term in given {
    kernels.add_multiple(edit coordinates, term.factor, @triangle.column(term.column))
  }

  var factors = @factors_that_cancel(coordinates)
  var (misses, size) = @sum(@terms(factors, given))
  for _ in 0..max_steps {
    correction = @factors_that_cancel(@qr.coordinates(misses))
    kernels.add_multiple(edit factors, T(1), correction)
    if @size(@terms(correction, [])) <= factor_rounding(@basic.size) * size {
      @add(edit misses, correction)
      break
    }

    (misses, size) = @sum(@terms(factors, given))
  }

  Refined { factors, miss: kernels.length(misses), misses, size }
}

// Marks each basic column whose factor is too large for the blur to explain.
fn Finder.mark_parts(self, refined: Refined<T>, edit takes_part: [Bool]) {
  require refined.factors.size == @basic.size, takes_part.size == @exponents.size

  blur = refined.blur()
  for k, j in @basic {
    if not refined.factors[k].magnitude() <= blur * @sensitivities[k] { takes_part[j] = true }
  }
}

// The given terms and the basic ones, but for any whose factor can't be told from zero.
fn Finder.dependence(self, given: [Term<T>], refined: Refined<T>) -> Dependence<T> {
  require given.all(term => 0 <= term.column < @exponents.size), refined.factors.size == @basic.size
  claim result.columns == @exponents.size

  exact_blur = 2.0 * refined.unseen()
  factors = List.filled_by(@basic.size, k => {
    factor = refined.factors[k]
    if factor.magnitude() <= exact_blur * @sensitivities[k] { T(0) } else { factor }
  })

  Dependence { columns: @exponents.size, terms: @terms(factors, given), blur: refined.blur() }
}

// The rows that the others would miss by far more than they miss each other, and by more than the
// row's own rounding. Leaving out a row of leverage h divides its miss by 1 - h, and takes
// miss^2 / (1 - h) from the sum of squares.
internal fn Finder.odd_rows(self, inexact: [Inexact<T>]) -> List<Int> {
  require inexact.all(one => one.shape() == @qr.shape())

  var odd = List<Int>()
  if inexact.is_empty() { return odd }

  (a, complements) = (@qr.original.grid, @complements())
  for one in inexact {
    length = kernels.length(one.misses)
    for i, complement in complements {
      miss = one.misses[i].magnitude()
      if (miss / length).powi(2) < complement * (1.0 - odd_ratio.powi(-2)) { continue }

      row = List.filled_by(a.columns, j => a.at(i, j).times_power_of_two(-@exponents[j]))
      size = one.dependence.miss_and_size(row).1
      if miss > complement * one.dependence.rounding() * size { odd.push_unique(i) }
    }
  }

  odd
}

// For each row, 1 less its leverage among the basic columns, and less what rounding may have added.
fn Finder.complements(self) -> List<F64> {
  claim result.size == @qr.shape().rows

  var complements = List.filled(@qr.shape().rows, 1.0 - @spread.leverage_doubt())
  for k in 0..@spread.inverse.columns {
    factors = List.filled_by(@basic.size, j => @spread.inverse.at(j, k) / @lengths[@basic[j]])
    var vector = List.filled(complements.size, T(0))
    @add(edit vector, factors)
    for i, entry in vector { complements[i] -= (entry.conj() * entry).real() }
  }

  complements
}

// The basic columns' factors that come nearest to cancelling the vector with these coordinates.
fn Finder.factors_that_cancel(self, coordinates: [T]) -> List<T> {
  require coordinates.size == @triangle.rows
  claim result.size == @basic.size

  var factors = @basic_qr.solve_column(coordinates.map(entry => -entry))
  scaling.shift(edit factors, -@basic_qr.original.exponent)
  factors
}

// The given terms, and one for each basic column whose factor isn't zero.
fn Finder.terms(self, factors: [T], given: [Term<T>]) -> List<Term<T>> {
  require factors.size == @basic.size, given.all(term => 0 <= term.column < @exponents.size)
  claim result.all(term => 0 <= term.column < @exponents.size)

  var terms = copy given
  for k, factor in factors {
    if factor != 0 { terms.push(Term { column: @basic[k], factor }) }
  }

  terms
}

// The terms' lengths, added up.
fn Finder.size(self, terms: [Term<T>]) -> F64 {
  require terms.all(term => 0 <= term.column < @exponents.size)

  var size = 0.0
  for term in terms { size += term.factor.magnitude() * @lengths[term.column] }
  size
}

// What the terms come to in each row, in twice the usual precision, and their size.
fn Finder.sum(self, terms: [Term<T>]) -> (List<T>, F64) {
  require terms.all(term => 0 <= term.column < @exponents.size)
  claim result.0.size == @qr.shape().rows

  a = @qr.original.grid
  var sums = List.filled(a.rows, T(0)), lost = List.filled(a.rows, T(0))
  for term in terms {
    factor = term.factor.times_power_of_two(-@exponents[term.column])
    add_multiple_exactly(edit sums, edit lost, factor, a.column(term.column))
  }

  kernels.add_multiple(edit sums, T(1), lost)
  (sums, @size(terms))
}

// Adds each basic column times its factor, in the usual precision.
fn Finder.add(self, edit sums: [T], factors: [T]) {
  require sums.size == @qr.shape().rows, factors.size == @basic.size

  for k, j in @basic {
    if factors[k] == 0 { continue }
    factor = factors[k].times_power_of_two(-@exponents[j])
    kernels.add_multiple(edit sums, factor, @qr.original.grid.column(j))
  }
}
