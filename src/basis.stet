// An orthonormal basis for the columns of a fitted matrix, at the fit's rank. It's the same in any
// units, since it comes from the balanced matrix, which has each column divided by its length.
import ./balanced { Balanced }
import ./error { Error }
import ./grid { Grid }
import ./kernels
import ./least_squares { Solver }
import ./original { Residual }
import ./qr { Qr }
import ./row_space { RowSpace }
import ./scalar { Scalar }
import ./scaling { Exponent }
import ./spread { Spread }

// The basis is the first `rank` columns of Q * left.
internal type Basis<T: Scalar> {
  pub readonly qr: Qr<T>,
  pub readonly rank: Size,
  // This is unitary.
  left: Grid<T>,
  // It's none if the columns are independent.
  pub readonly row_space: RowSpace<T>?,
  pub readonly spread: Spread<T>,
}
  where left.rows == qr.triangle.rows
    and left.columns == left.rows
    and rank <= left.rows
    and spread.inverse.rows == qr.triangle.columns
    and spread.inverse.columns == rank
    and if row_space is some(space) {
      space.directions.rows == qr.triangle.columns
    } else {
      rank == left.rows
    }

// A vector's coordinates in the basis, and the length of what they leave out.
internal data Projection<T: Scalar> { inside: List<T>, outside: F64 }

internal fn Basis.new(take solver: Solver<T>) -> Basis<T> fails Error {
  claim if succeeds {
    result.qr.shape() == (old solver).shape() and result.rank == old solver.rank
  }

  rank = solver.rank
  match take solver.method {
    :qr(qr) => Basis.of_independent(qr)
    :balanced(balanced) => Basis.of_dependent(balanced, rank)
    :svd(svd) => Basis.of_dependent(Balanced(Qr.of(svd.original)), rank)
  }
}

fn Basis.of_independent(take qr: Qr<T>) -> Basis<T> {
  require qr.triangle.rows == qr.triangle.columns

  rank = qr.triangle.rows
  left = Grid.from_function(rank, rank, (i, j) => T(Int(i == j)))
  Basis { spread: Spread.of_independent(qr), qr, rank, left, row_space: none }
}

fn Basis.of_dependent(take balanced: Balanced<T>, rank: Size) -> Basis<T> {
  require rank <= balanced.qr.triangle.rows

  row_space = RowSpace(balanced, rank, List<Exponent>.filled(balanced.qr.shape().columns, 0))
  spread = Spread.of_dependent(row_space)
  Basis { left: balanced.factors.left, qr: balanced.qr, rank, row_space, spread }
}

internal fn Basis.project(self, column: [T]) -> Projection<T> {
  require column.size == @qr.shape().rows
  claim result.inside.size == @rank

  var rotated = @qr.rotated(column)
  turned = List.filled_by(@left.columns, k => {
    kernels.inner_product(@left.column(k), rotated[..@left.rows])
  })

  rotated[..@left.rows].copy_from(turned)
  Projection { inside: copy rotated[..@rank], outside: kernels.length(rotated[@rank..]) }
}

// The residual of the best fit whose terms are smallest. That's the same fit in any units, which
// the shortest x isn't.
internal fn Basis.balanced_residual(self, b: [T]) -> Residual<T> {
  require b.size == @qr.shape().rows
  claim result.r.size == b.size and -3300 <= result.exponent <= 3300

  exponent = scaling.normalizing_exponent(b)
  near_one = scaling.shifted(b, -exponent)
  terms = @spread.inverse.times(@project(near_one).inside)
  residual = @qr.original.residual(@spread.lengths.unbalanced(terms), near_one)
  Residual { ..residual, exponent: residual.exponent + exponent }
}

// The basis written out, with a column for each vector.
internal fn Basis.vectors(self) -> Grid<T> {
  claim result.rows == @qr.shape().rows and result.columns == @rank

  q = @qr.q_grid()

  // For independent columns, `left` is the identity.
  if @row_space is none { return q }

  var vectors = Grid<T>.zeros(q.rows, @rank)
  for k in 0..@rank {
    for j, amount in @left.column(k) {
      if amount != 0 {
        kernels.add_multiple(edit vectors.column(k), amount, q.column(j))
      }
    }
  }

  vectors
}
