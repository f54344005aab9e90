// The test that Cholesky and the eigenvalue solver make of their input. Both read only the lower
// triangle, so without it they would silently answer for some other matrix.
import ./error { Error, Position }
import ./grid { Grid }
import ./kernels
import ./scalar { Scalar }

// How far an entry may be from its mirror image, for each row of the matrix. A product such as
// B * D * adjoint(B) is only Hermitian to within a few roundings.
const tolerance_per_row = 8.0 * F64.epsilon()

internal fn check_hermitian<T: Scalar>(grid: Grid<T>) fails Error {
  claim (fails :not_square(_)) == (grid.rows != grid.columns)

  if grid.rows != grid.columns { fail :not_square(grid.shape()) }

  // An entry is judged beside the columns that it and its image are in, so that a huge entry
  // elsewhere can't excuse it.
  root_sizes = List.filled_by(grid.columns, j => kernels.largest_part(grid.column(j)).sqrt())
  tolerance = tolerance_per_row * F64(grid.rows)
  for column in 0..grid.columns {
    for row in column..grid.rows {
      gap = (grid.at(row, column) - grid.at(column, row).conj()).largest_part()
      if gap > tolerance * root_sizes[row] * root_sizes[column] {
        fail :not_hermitian(Position { row, column })
      }
    }
  }
}
