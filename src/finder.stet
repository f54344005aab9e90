// Finding the dependences between a matrix's columns. Beside a large offset, a term can be smaller
// than the rounding in any factors of the matrix. So each dependence is refined against the entries
// themselves, in twice the usual precision.
import ./error { Error }
import ./grid { Grid }
import ./kernels
import ./original { Original, add_multiple_exactly }
import ./qr { Qr }
import ./row_space { factor_rounding }
import ./scalar { Scalar }
import ./scaling { Exponent, Split }
import ./solution { unit_roundoff }
import ./spread { Spread }
import ./triangular

// Each step gains the digits that the condition leaves, so most dependences need just one.
const max_steps = 16

// With few rows to spare, the basic columns can fit most of the entries' rounding by luck. This is
// how many times smaller that may make a miss.
const max_luck = 1024.0

// Dependences are combined if that leaves no more than this share of what one misses by.
const max_share_left = 1.0 / 16.0

internal data Term<T: Scalar> { column: Int, factor: T }

// A sum of some of the columns that's zero, or nearly so. As a vector, it's no longer than `blur`.
internal data Dependence<T: Scalar> { columns: Size, terms: List<Term<T>>, blur: F64 }
  where terms.all(term => 0 <= term.column < columns)

// The terms are for the columns of qr.original.grid, each divided by a power of two that brings its
// length near 1.
internal type Finder<T: Scalar> {
  qr: read Qr<T>,
  pub readonly exponents: List<Exponent>,
  // This is R with its columns in the given order, and in the terms' units.
  triangle: Grid<T>,
  lengths: List<F64>,
  // The other fields are for just these columns.
  basic: [Int],
  basic_qr: Qr<T>,
  pub readonly spread: Spread<T>,
  // How far a blur of 1 can move each factor.
  sensitivities: List<F64>,
}
  where exponents.size == qr.shape().columns
    and triangle.shape() == qr.triangle.shape()
    and lengths.size == exponents.size
    and basic.size <= triangle.rows
    and basic.all(j => 0 <= j < exponents.size)
    and basic_qr.shape().rows == triangle.rows
    and basic_qr.shape().columns == basic.size
    and spread.inverse.rows == basic.size
    and sensitivities.size == basic.size

// The basic columns have to be independent.
internal fn Finder.new(qr: Qr<T>, basic: [Int]) -> Finder<T> fails Error {
  require basic.size <= qr.triangle.rows, basic.all(j => 0 <= j < qr.shape().columns)
  claim if succeeds {
    result.exponents.size == qr.shape().columns and result.spread.inverse.rows == basic.size
  }

  var triangle = copy qr.triangle, exponents = List<Exponent>.filled(triangle.columns, 0)
  for j, given_j in qr.column_order {
    exponents[given_j] = Split(qr.lengths[j]).exponent
    triangle.column(given_j).copy_from(scaling.shifted(qr.triangle.column(j), -exponents[given_j]))
  }

  basic_qr = Qr.of(Original.of(triangle.pick_columns(basic)), none)
  spread = Spread.of_independent(basic_qr)
  sensitivities = List.filled_by(basic.size, k => {
    spread.standard_error(k).map(error => error.number.ldexp(error.exponent)) else 0.0
  })

  lengths = List.filled_by(triangle.columns, j => kernels.length(triangle.column(j)))
  Finder { qr, exponents, triangle, lengths, basic, basic_qr, spread, sensitivities }
}

// Finds how each free column depends on the basic ones, and marks the columns that take part.
internal fn Finder.find_all(self, free: [Int], edit takes_part: [Bool]) -> List<Dependence<T>>
    fails Error {
  require takes_part.size == @exponents.size, free.all(j => 0 <= j < takes_part.size)
  claim if succeeds {
    result.all(dependence => dependence.columns == takes_part.size)
  }

  var all = List<Dependence<T>>(), inexact = List<Int>(), misses = List<List<T>>()
  for column in free {
    takes_part[column] = true
    found = @complete([Term { column, factor: T(1) }], edit takes_part)
    all.push(found.dependence)
    if found.misses is some(vector) {
      inexact.push(column)
      misses.push(vector)
    }
  }

  for terms in cancelling_sums(inexact, misses, @qr.shape().rows) {
    all.push(@complete(terms, edit takes_part).dependence)
  }

  all
}

// `misses` has what the sum comes to in each row, unless it's zero as far as can be told.
data Found<T: Scalar> { dependence: Dependence<T>, misses: List<T>? }

// Adds the basic columns' terms that bring these nearest to zero, and marks those that take part.
fn Finder.complete(self, given: [Term<T>], edit takes_part: [Bool]) -> Found<T> {
  require takes_part.size == @exponents.size
  require given.all(term => 0 <= term.column < takes_part.size)

  var coordinates = List.filled(@triangle.rows, T(0))
  for term in given {
    kernels.add_multiple(edit coordinates, term.factor, @triangle.column(term.column))
  }

  rounding = factor_rounding(@basic.size)
  var factors = @factors_that_cancel(coordinates), misses = List<T>(), size = 0.0
  for _ in 0..max_steps {
    terms = @terms(factors) + given
    (misses, size) = (@sum(terms), @size(terms))
    correction = @factors_that_cancel(@qr.coordinates(misses))
    kernels.add_multiple(edit factors, T(1), correction)

    moves = @terms(correction)
    if @size(moves) <= rounding * size {
      for move in moves {
        kernels.add_multiple(
          edit misses,
          @plain_factor(move),
          @qr.original.grid.column(move.column),
        )
      }

      break
    }
  }

  // Even twice the usual precision leaves this much unseen.
  unseen = rounding * rounding * size
  miss = kernels.length(misses)
  is_exact = miss <= unseen
  hidden = min(max_luck * miss, unit_roundoff * size)
  blur = if is_exact { 2.0 * unseen } else { max(2.0 * miss, hidden) }
  for k, j in @basic {
    magnitude = factors[k].magnitude()
    if not magnitude <= blur * @sensitivities[k] { takes_part[j] = true }
    if magnitude <= 2.0 * unseen * @sensitivities[k] { factors[k] = T(0) }
  }

  dependence = Dependence { columns: takes_part.size, terms: @terms(factors) + given, blur }
  Found { dependence, misses: if is_exact { none } else { misses } }
}

// The basic columns' factors that come nearest to cancelling the vector with these coordinates.
fn Finder.factors_that_cancel(self, coordinates: [T]) -> List<T> {
  require coordinates.size == @triangle.rows
  claim result.size == @basic.size

  var factors = @basic_qr.solve_column(coordinates.map(entry => -entry))
  scaling.shift(edit factors, -@basic_qr.original.exponent)
  factors
}

fn Finder.terms(self, factors: [T]) -> List<Term<T>> {
  require factors.size == @basic.size
  claim result.all(term => 0 <= term.column < @exponents.size)

  var terms = List<Term<T>>()
  for k, factor in factors {
    if factor != 0 { terms.push(Term { column: @basic[k], factor }) }
  }

  terms
}

// The terms' lengths, added up.
fn Finder.size(self, terms: [Term<T>]) -> F64 {
  require terms.all(term => 0 <= term.column < @exponents.size)

  var size = 0.0
  for term in terms { size += term.factor.magnitude() * @lengths[term.column] }
  size
}

fn Finder.sum(self, terms: [Term<T>]) -> List<T> {
  require terms.all(term => 0 <= term.column < @exponents.size)
  claim result.size == @qr.shape().rows

  a = @qr.original.grid
  var sums = List.filled(a.rows, T(0)), lost = List.filled(a.rows, T(0))
  for term in terms {
    add_multiple_exactly(edit sums, edit lost, @plain_factor(term), a.column(term.column))
  }

  kernels.add_multiple(edit sums, T(1), lost)
  sums
}

// The factor for the column of qr.original.grid itself.
fn Finder.plain_factor(self, term: Term<T>) -> T {
  require 0 <= term.column < @exponents.size

  term.factor.times_power_of_two(-@exponents[term.column])
}

// If a basic column is a rounded copy, several free ones can miss by the same rounding. That would
// blur an exact dependence between them, so this finds the sums of them in which it cancels.
fn cancelling_sums<T: Scalar>(columns: [Int], misses: [List<T>], rows: Size) -> List<List<Term<T>>>
    fails Error {
  grid = Grid.from_function(rows, columns.size, (i, k) => misses[k][i])
  qr = Qr.of(Original.of(grid), max_share_left)
  (rank, order) = (qr.rank(), qr.column_order.map(k => columns[k]))
  List.filled_by(order.size - rank, extra => {
    var amounts = copy qr.triangle.column(rank + extra)[..rank]
    triangular.solve_upper(qr.triangle, edit amounts)
    var terms = List.filled_by(rank, k => Term { column: order[k], factor: -amounts[k] })
    terms.push(Term { column: order[rank + extra], factor: T(1) })
    terms
  })
}
