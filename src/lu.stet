// Gaussian elimination with partial pivoting.
import ./condition { condition_number, estimate_inverse_norm }
import ./error { Error }
import ./grid { Grid }
import ./kernels
import ./matrix { Matrix }
import ./original { Original }
import ./qr { Qr }
import ./scalar { Scalar }
import ./scaling { Exponent }
import ./solution { Solution, solve_columns }
import ./tiles { Panel, add_product, panel_depth, tile_columns, tile_rows }
import ./triangular

// Growth up to this times the square root of the size is ordinary.
const ordinary_growth = 8.0

// Factors give a sound estimate if their errors, times the condition, are under this.
const max_distortion = 1e-3

// PA = LU for a square matrix A, where P reorders the rows, L is lower triangular with ones on its
// diagonal, and U is upper triangular.
pub type Lu<T: Scalar> {
  original: Original<T>,
  // L is below the diagonal, and the rest is U divided by 2^exponent.
  factors: Grid<T>,
  exponent: Exponent,
  // Row i of LU is row row_order[i] of A.
  pub readonly row_order: List<Int>,
  // An estimate of the condition number in the 1-norm. It can run low.
  pub readonly condition: F64,
}
  where original.grid.columns == original.grid.rows
    and factors.rows == original.grid.rows
    and factors.columns == original.grid.rows
    and row_order.size == original.grid.rows
    and row_order.all(row => 0 <= row < row_order.size)
  claim @row_order.all_distinct(row => row)

// Fails with :singular only if a pivot is exactly zero. Rounding usually leaves a singular matrix a
// tiny pivot instead, and then it's the condition estimate that gives it away. Element growth can
// also cancel a pivot of a matrix that's far from singular, and then Qr may work.
pub fn Lu.new(a: Matrix<T>) -> Lu<T> fails Error {
  claim (fails :not_square(_)) == (a.rows() != a.columns())
  claim if succeeds { result.size() == a.rows() }

  if a.rows() != a.columns() { fail :not_square(a.shape()) }

  unscaled = a.to_grid()
  exponent = scaling.lossless_exponent(unscaled.entries)
  var factors = unscaled.shifted(-exponent), row_order = List.filled_by(a.rows(), i => i)
  zero_pivot = eliminate(edit factors, edit row_order)
  if not factors.is_finite() { fail :overflow }
  if zero_pivot is some(column) { fail :singular(column) }

  // Reordering the rows doesn't change the 1-norm of the inverse, so P is left out.
  original = Original(a)
  inverse_norm = estimate_inverse_norm<T>(
    a.rows(),
    (edit x) => substitute(factors, edit x),
    (edit x) => substitute_adjoint(factors, edit x),
  )
  condition = condition_number(original.norm_one, inverse_norm.ldexp(original.exponent - exponent))
  var lu = Lu { original, factors, exponent, row_order, condition }
  if lu.may_mislead() { lu.condition = condition_by_qr(lu.original) }
  lu
}

// The factors are those of a matrix that's as far from A as growth has made their errors. That one
// can be well conditioned though A is nearly singular.
fn Lu.may_mislead(self) -> Bool {
  (size, growth) = (F64(@size()), @growth())
  growth > ordinary_growth * size.sqrt()
    and @condition * growth * size * F64.epsilon() > max_distortion
}

// The same estimate, from factors that have no growth.
fn condition_by_qr<T: Scalar>(original: Original<T>) -> F64 {
  require original.grid.rows == original.grid.columns

  // This grid is already scaled to about 1, so both solves are at its scale.
  qr = Qr.of_grid(original.grid)
  inverse_norm = estimate_inverse_norm<T>(
    original.grid.rows,
    (edit x) => x.copy_from(qr.solve_column(x)),
    (edit x) => x.copy_from(qr.solve_adjoint(x)),
  )
  condition_number(original.norm_one, inverse_norm)
}

// Solves Ax = b for each column of b.
pub fn Lu.solve(self, b: Matrix<T>) -> Solution<T> fails Error {
  claim (fails :shape_mismatch(_, _)) == (b.rows() != @size())
  claim if succeeds { result.x.shape() == b.shape() }
  claim if succeeds {
    result.covers(@original, b.to_grid()) and identical(result.condition, @condition)
  }

  claim succeeds or fails :shape_mismatch(_, _) or fails :overflow

  @solve_grid(b.to_grid())
}

// This only sees b's entries, which is why a view gets the same answer as a copy.
fn Lu.solve_grid(self, b: Grid<T>) -> Solution<T> fails Error {
  x = solve_columns(@original, b, @exponent, column => {
    var unknowns = @row_order.map(row => column[row])
    substitute(@factors, edit unknowns)
    unknowns
  })

  Solution.judge(@original, x, b, @condition)
}

// The number of rows, and of columns.
pub fn Lu.size(self) -> Size { @original.grid.rows }

pub fn Lu.permutation(self) -> Matrix<T> fails Error {
  Matrix.from_function(@size(), @size(), (i, j) => T(Int(@row_order[i] == j)))
}

pub fn Lu.lower(self) -> Matrix<T> fails Error {
  Matrix.from_function(@size(), @size(), (i, j) => if i > j {
    @factors.at(i, j)
  } else {
    T(Int(i == j))
  })
}

// Fails with :overflow if U is too large for floats, which doesn't stop `solve` from working.
pub fn Lu.upper(self) -> Matrix<T> fails Error {
  Matrix.from_grid(@factors.upper_triangle().shifted(@exponent))
}

// U's largest magnitude over A's. Rounding errors are magnified by about this much. It's seldom far
// above the square root of the size, but can double with each row, and then Qr is the safer choice.
pub fn Lu.growth(self) -> F64 {
  if @size() == 0 { return 1.0 }

  var in_upper = 0.0
  for j in 0..@size() {
    in_upper = largest_magnitude(@factors.column(j)[..j + 1], in_upper)
  }

  ratio = in_upper / largest_magnitude(@original.grid.entries, 0.0)
  ratio.ldexp(@exponent - @original.exponent)
}

// It's `at_least` if that's larger.
fn largest_magnitude<T: Scalar>(entries: [T], at_least: F64) -> F64 {
  var largest = at_least
  for entry in entries {
    // This saves working out most complex magnitudes, which would slow every factorisation.
    if entry.largest_part() * 1.5 > largest { largest = max(largest, entry.magnitude()) }
  }

  largest
}

// Replaces a matrix by its factors. If a column has no pivot, it stops and returns that column.
// Columns are eliminated a panel at a time, so that the rest are updated by one fast product.
fn eliminate<T: Scalar>(edit a: Grid<T>, edit row_order: [Int]) -> Int? {
  require a.columns == a.rows, row_order.size == a.rows
  require row_order.all(row => 0 <= row < row_order.size)
  claim row_order.all(row => 0 <= row < row_order.size)
  claim is_permutation(row_order, old row_order)

  for first in 0..a.rows by panel_depth {
    end = min(first + panel_depth, a.rows)
    var pivot_rows = List<Int>()
    if eliminate_panel(edit a, first, end, edit pivot_rows) is some(column) { return column }

    for offset, pivot_row in pivot_rows { row_order.swap(first + offset, pivot_row) }
    for j in 0..first { swap_rows(edit a.column(j), first, pivot_rows) }
    for j in end..a.columns {
      swap_rows(edit a.column(j), first, pivot_rows)
      for k in first..end {
        a.subtract_multiple(j, a.at(k, j), k, top: k + 1, bottom: end)
      }
    }

    lower = Panel<T, tile_rows>(a.rows - end, end - first, (i, k) => a.at(end + i, first + k))
    upper = Panel<T, tile_columns>(a.rows - end, end - first, (j, k) => -a.at(first + k, end + j))
    add_product(edit a, lower, upper, :whole)
  }

  none
}

// Eliminates the columns from `first` up to `end` without touching any others, and lists the row
// that each took its pivot from.
fn eliminate_panel<T: Scalar>(
  edit a: Grid<T>,
  first: Int,
  end: Int,
  edit pivot_rows: List<Int>,
) -> Int? {
  require 0 <= first <= end <= a.rows, a.columns == a.rows, pivot_rows.is_empty()
  claim if result is none { pivot_rows.size == end - first }
  claim pivot_rows.all(row => 0 <= row < a.rows)

  for k in first..end {
    pivot_row = k + kernels.find_largest(a.column(k)[k..])
    pivot = a.at(pivot_row, k)
    if pivot == 0 { return k }

    pivot_rows.push(pivot_row)
    for j in first..end { a.column(j).swap(k, pivot_row) }
    for edit entry in a.column(k)[k + 1..] { entry = entry / pivot }
    for j in k + 1..end {
      a.subtract_multiple(j, a.at(k, j), k, top: k + 1, bottom: a.rows)
    }
  }

  none
}

fn swap_rows<T>(edit column: [T], first: Int, pivot_rows: [Int]) {
  require 0 <= first <= column.size - pivot_rows.size
  require pivot_rows.all(row => 0 <= row < column.size)

  for offset, pivot_row in pivot_rows { column.swap(first + offset, pivot_row) }
}

fn substitute<T: Scalar>(factors: Grid<T>, edit x: [T]) {
  require x.size == factors.rows, x.size == factors.columns

  triangular.solve_lower(factors, :ones, edit x)
  triangular.solve_upper(factors, edit x)
}

fn substitute_adjoint<T: Scalar>(factors: Grid<T>, edit x: [T]) {
  require x.size == factors.rows, x.size == factors.columns

  triangular.solve_upper_adjoint(factors, edit x)
  triangular.solve_lower_adjoint(factors, :ones, edit x)
}
