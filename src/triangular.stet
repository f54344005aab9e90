// Substitution with a triangle in the top left corner of a grid. Each function replaces a
// right-hand side by its solution, and takes the triangle's size from it.
import ./grid { Grid }
import ./kernels
import ./scalar { Scalar }

// LU keeps both factors in one grid, whose diagonal is U's.
internal type Diagonal = stored | ones

internal fn solve_upper<T: Scalar>(upper: Grid<T>, edit x: [T]) {
  require x.size <= upper.rows, x.size <= upper.columns

  for j in reverse 0..x.size {
    x[j] = x[j] / upper.at(j, j)
    kernels.add_multiple(edit x[..j], -x[j], upper.column(j)[..j])
  }
}

internal fn solve_upper_adjoint<T: Scalar>(upper: Grid<T>, edit x: [T]) {
  require x.size <= upper.rows, x.size <= upper.columns

  for j in 0..x.size {
    x[j] = (x[j] - kernels.inner_product(upper.column(j)[..j], x[..j])) / upper.at(j, j).conj()
  }
}

internal fn solve_lower<T: Scalar>(lower: Grid<T>, diagonal: Diagonal, edit x: [T]) {
  require x.size <= lower.rows, x.size <= lower.columns

  for j in 0..x.size {
    if diagonal is :stored { x[j] = x[j] / lower.at(j, j) }
    kernels.add_multiple(edit x[j + 1..], -x[j], lower.column(j)[j + 1..x.size])
  }
}

internal fn solve_lower_adjoint<T: Scalar>(lower: Grid<T>, diagonal: Diagonal, edit x: [T]) {
  require x.size <= lower.rows, x.size <= lower.columns

  for j in reverse 0..x.size {
    x[j] -= kernels.inner_product(lower.column(j)[j + 1..x.size], x[j + 1..])
    if diagonal is :stored { x[j] = x[j] / lower.at(j, j).conj() }
  }
}
