// Fitting columns that aren't independent, where many x fit equally well. With AP = QR, fitting A
// to b is fitting R to adjoint(Q) * b, so all the work here is on R, however tall A is.
import ./bidiagonal { Factors, decompose }
import ./error { Error }
import ./fit { ColumnReport, Conditioning, Fit }
import ./grid { Grid }
import ./kernels
import ./matrix { Matrix }
import ./qr { Qr }
import ./scalar { Scalar }
import ./solution { solve_columns }
import ./units { length_ratio }

// Columns are comparable if the longest is at most this times the shortest. Choosing the shortest x
// for them can magnify the fit's rounding by as much.
const comparable_ratio = 1024.0

// `balanced` is the SVD of qr.balanced_triangle(), and only its first `rank` directions are used.
internal fn solve_dependent<T: Scalar>(
  qr: Qr<T>,
  balanced: Factors<T>,
  rank: Size,
  b: Grid<T>,
) -> Fit<T> fails Error {
  require balanced.left.rows == qr.triangle.rows, balanced.right.rows == qr.triangle.columns
  require rank <= balanced.values.size
  claim if succeeds {
    result.x.rows() == qr.shape().columns
      and result.x.columns() == b.columns
      and b.rows == qr.shape().rows
  }

  // Where the columns' lengths are far apart, the shortest x can have huge terms that cancel, and
  // spoil the fit. So there it's the terms that are kept small.
  x = if length_ratio(qr.original.grid) <= comparable_ratio {
    shortest_x(qr, balanced, rank, b)
  } else {
    x_with_smallest_terms(qr, balanced, rank, b)
  }

  // The report is on A as it was given.
  given = decompose(qr.triangle, :vectors_too, none)
  conditioning = Conditioning.from_singular_values(given.values, rank)
  answers = x.to_grid()
  reports = List.filled_by(b.columns, j => {
    ColumnReport(qr.original, answers.column(j), b.column(j), conditioning, (r, damping) => {
      given.explained(qr.coordinates(r), damping)
    })
  })

  Fit.judge(x, reports, conditioning)
}

// The best fit that's shortest once each entry is multiplied by its column's length.
fn x_with_smallest_terms<T: Scalar>(
  qr: Qr<T>,
  balanced: Factors<T>,
  rank: Size,
  b: Grid<T>,
) -> Matrix<T> fails Error {
  require balanced.left.rows == qr.triangle.rows, balanced.right.rows == qr.triangle.columns
  require rank <= balanced.values.size

  solve_columns(qr.original, b, qr.original.exponent, column => {
    var terms = List.filled(qr.lengths.size, T(0))
    for k, amount in balanced.amounts(qr.coordinates(column), rank) {
      kernels.add_multiple(edit terms, amount, balanced.right.column(k))
    }

    qr.unbalanced(terms)
  })
}

// The best fit that's shortest in the caller's units.
fn shortest_x<T: Scalar>(qr: Qr<T>, balanced: Factors<T>, rank: Size, b: Grid<T>) -> Matrix<T>
    fails Error {
  require balanced.left.rows == qr.triangle.rows, balanced.right.rows == qr.triangle.columns
  require rank <= balanced.values.size

  // An x fits best when its inner product with each of these columns is that direction's amount.
  directions = Matrix.from_function(qr.lengths.size, rank, (j, k) => {
    balanced.right.at(j, k) * qr.lengths[j]
  })

  (grid, factored) = (directions.to_grid(), Qr<T>.new(directions))
  solve_columns(qr.original, b, qr.original.exponent, column => {
    amounts = balanced.amounts(qr.coordinates(column), rank)
    var x = factored.solve_adjoint(amounts)

    // That's only right relative to the longest column. Solving for what it missed makes it right
    // for the short ones too.
    missed = List.filled_by(rank, k => amounts[k] - kernels.inner_product(grid.column(k), x))
    kernels.add_multiple(edit x, T(1), factored.solve_adjoint(missed))
    qr.in_given_order(x)
  })
}
