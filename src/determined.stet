// Which coefficients, and which rows, get the same value from every best fit. A coefficient does if
// its column has no part in any dependence between the columns, and a row does if it keeps them
// all. The RowSpace is too coarse to tell that beside large offsets, so it only rules things out.
import ./balanced { Balanced }
import ./dependences { Dependences }
import ./error { Error }
import ./grid { Grid }
import ./kernels
import ./qr { Qr }
import ./row_space { RowSpace }
import ./scalar { Scalar }
import ./scaling { Exponent, Split, WideExponent, split }
import ./weights { Weights }

// Near the rank's tolerance, rounding could excuse any miss. One that's over this fraction of its
// row is never excused.
const max_miss = 1e-4

internal type Determined<T: Scalar> { pub readonly columns: Size, rule: Rule<T> }
  where if rule is :keep(dependences, space) {
    dependences.takes_part.size == columns and space.directions.rows == columns
  }

type Rule<T: Scalar> =
  | everything
  // Only a row of zeros is determined.
  | nothing
  | keep(Dependences<T>, RowSpace<T>)

// For independent columns.
internal fn Determined.everything(columns: Size) -> Determined<T> {
  claim result.columns == columns

  Determined { columns, rule: :everything }
}

// For dependent columns. `space` is that of the rows of `a` once they have these weights, and `qr`
// factors those.
internal fn Determined.new(
  take space: RowSpace<T>,
  qr: Qr<T>,
  a: Grid<T>,
  weights: [F64],
) -> Determined<T> fails Error {
  require space.directions.rows == a.columns, qr.shape() == a.shape(), weights.size == a.rows
  require space.rank() <= qr.triangle.rows
  claim if succeeds { result.columns == a.columns }

  unweighted = if may_hide_something(space, weights) { some(Unweighted(a)) } else { none }

  // The fit has left out something real, which may have moved any coefficient.
  if unweighted is some(rows) and rows.space.rank() > space.rank() {
    return Determined { columns: a.columns, rule: :nothing }
  }

  // Dependences come from factors in which no entry was rounded, since that would make an exact one
  // rough. The unweighted rows serve unless their rank is lower, as when the weights make up for
  // rows of very different sizes.
  candidates = List.filled_by(a.columns, j => is_candidate(space, j))
  dependences = if unweighted is some(rows) and rows.space.rank() == space.rank() {
    rows.dependences(a, candidates)
  } else if unweighted is none and weights.all(weight => weight == 1.0) {
    Dependences(a, qr, List<WideExponent>.filled(a.columns, 0), space.directions, candidates)
  } else {
    exact = Weights(weights).as_powers_of_two().weigh_columns(a, :near_one)
    Dependences(a, Qr.of_grid(exact.grid), exact.exponents, space.directions, candidates)
  }

  Determined { columns: a.columns, rule: :keep(dependences, space) }
}

internal fn Determined.has_coefficient(self, index: Int) -> Bool {
  require 0 <= index < @columns

  match @rule {
    :everything => true
    :nothing => false
    :keep(dependences, _) => not dependences.takes_part[index]
  }
}

internal fn Determined.has_row(self, row: [Split<T>]) -> Bool {
  require row.size == @columns

  match @rule {
    :everything => true
    :nothing => is_zero(row)
    :keep(dependences, space) => {
      rest =
        List.filled_by(row.size, j => if dependences.takes_part[j] { row[j] } else { split(T(0)) })
      if is_zero(rest) { return true }

      // The limit on a miss is a fraction of the whole row, so a rest that's all rounding can pass.
      // But the space has rounding of its own, which could make the entries for determined
      // coefficients seem to miss. So it's also enough for the rest to be near without them.
      is_near = space.is_near(rest, max_miss) or space.is_near(row, max_miss)
      is_near and dependences.are_kept_by(row)
    }
  }
}

// Whether a fitted row is all that stops some dependence from being far more exact. Then has_row
// can't say whether the other rows determine it.
internal fn Determined.is_odd(self, row: Int) -> Bool {
  @rule is :keep(dependences, _) and dependences.odd_rows.has(row)
}

fn is_zero<T: Scalar>(row: [Split<T>]) -> Bool { row.all(entry => entry.number == 0) }

// Whether a coefficient may be determined, for all that the space can tell.
fn is_candidate<T: Scalar>(space: RowSpace<T>, index: Int) -> Bool {
  require 0 <= index < space.directions.rows

  // Few coefficients get past this, which keeps a very wide matrix's time linear in its columns.
  if kernels.length(space.directions.row(index)) < 0.5 { return false }
  space.may_determine(index, max_miss)
}

// A row that's very light, or a column that's negligible, can hide something in the weighted
// problem that's plain in the rows as given.
fn may_hide_something<T: Scalar>(space: RowSpace<T>, weights: [F64]) -> Bool {
  weights.any(weight => weight != weights[0])
    or space.lengths.of_columns.any(length => length is none)
}

// The rows without their weights. Column j was divided by 2^shifts[j], which brings it near 1, so
// that none is negligible.
data Unweighted<T: Scalar> { qr: Qr<T>, shifts: List<Exponent>, space: RowSpace<T> }
  where shifts.size == qr.shape().columns
    and space.directions.rows == shifts.size
    and space.rank() <= qr.triangle.rows

fn Unweighted.new(take a: Grid<T>) -> Unweighted<T> fails Error {
  claim if succeeds { result.qr.shape() == (old a).shape() }

  shifts = List<Exponent>.filled_by(a.columns, j => scaling.normalizing_exponent(a.column(j)))
  for j, shift in shifts { scaling.shift(edit a.column(j), -shift) }
  balanced = Balanced(Qr.of_grid(a))
  space = RowSpace(balanced, balanced.rank(), shifts)
  Unweighted { qr: balanced.qr, shifts, space }
}

fn Unweighted.dependences(self, a: Grid<T>, candidates: [Bool]) -> Dependences<T> fails Error {
  require @qr.shape() == a.shape(), candidates.size == a.columns
  claim if succeeds { result.takes_part.size == a.columns }

  // These rows only rule a candidate out for a miss that no rounding could explain.
  left = List.filled_by(a.columns, j => candidates[j] and @space.may_determine(j, max_miss: 1.0))
  Dependences(a, @qr, @shifts.map(shift => WideExponent(shift)), @space.directions, left)
}
