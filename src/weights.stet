// Making the weighted problem, which has each row of A and b times the square root of its weight.
// Those products needn't fit in floats, so they come divided by powers of two.
import ./grid { Grid }
import ./scalar { Scalar }
import ./scaling { Scaled, Split, WideExponent, split }

// Every float is under 2 to this power.
const max_exponent = 1024

type ProductExponent = Int where -2200 <= it <= 2200

// The square root of each row's weight. None is zero.
internal data Weights { roots: List<Split<F64>> }

// The true column j is the grid's times 2^exponents[j].
internal data ScaledColumns<T: Scalar> { grid: Grid<T>, exponents: List<WideExponent> }
  where exponents.size == grid.columns

// With :lossless, a column may stay large for the sake of its smallest entries.
internal type Scale = lossless | near_one

internal fn Weights.new(weights: [F64]) -> Weights {
  claim result.roots.size == weights.size

  Weights { roots: weights.map(weight => split(weight.sqrt())) }
}

// Weights within a factor of 4 of these, which multiply an entry without rounding it.
internal fn Weights.as_powers_of_two(self) -> Weights {
  claim result.roots.size == @roots.size

  Weights { roots: @roots.map(root => Scaled { ..root, number: 0.5 }) }
}

// Returns the weighted A, scaled to about 1, and the power of two that it was divided by.
internal fn Weights.weigh_matrix<T: Scalar>(self, take a: Grid<T>) -> (Grid<T>, WideExponent) {
  require a.rows == @roots.size
  claim result.0.rows == old a.rows and result.0.columns == old a.columns

  tops = List.filled_by(a.columns, j => @top_exponent(a.column(j)))
  exponent = tops.filter_map(top => top).max() else 0
  for j in 0..a.columns { @weigh(edit a.column(j), exponent) }
  (a, exponent)
}

// Returns the weighted b, with each column at a scale of its own.
internal fn Weights.weigh_columns<T: Scalar>(
  self,
  take b: Grid<T>,
  scale: Scale,
) -> ScaledColumns<T> {
  require b.rows == @roots.size
  claim result.grid.rows == old b.rows and result.grid.columns == old b.columns

  var exponents = List<WideExponent>()
  for j in 0..b.columns {
    top = @top_exponent(b.column(j)) else 0
    first = if scale is :near_one or top < 0 { top } else { max(top - max_exponent, 0) }
    @weigh(edit b.column(j), first)

    rest = scaling.lossless_exponent(b.column(j))
    scaling.shift(edit b.column(j), -rest)
    exponents.push(first + rest)
  }

  ScaledColumns { grid: b, exponents }
}

// The weighted column's largest part is a little under 2^result. It's none for a column of zeros.
fn Weights.top_exponent<T: Scalar>(self, column: [T]) -> ProductExponent? {
  require column.size == @roots.size

  scaling.top_exponent(column.size, i => {
    if column[i] == 0 { return none }
    split(column[i]).exponent + @roots[i].exponent
  })
}

// Multiplies each entry by its root, and divides it by 2^exponent.
fn Weights.weigh<T: Scalar>(self, edit column: [T], exponent: ProductExponent) {
  require column.size == @roots.size

  for i, root in @roots {
    column[i] = column[i].times_power_of_two(root.exponent - exponent) * root.number
  }
}
