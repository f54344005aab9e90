// Householder reflections, which QR, the eigenvalue solver and the SVD all use to make zeros.
import ./grid { Grid, max_entries }
import ./kernels
import ./precision { negligible }
import ./scalar { Scalar }

// How many columns take each reflector in turn, so that they stay in the cache for the next.
const columns_per_batch = 16

// The unitary matrix H = I - weight * vector * adjoint(vector). It acts on the entries of a column
// from `start` onward.
internal data Reflector<T: Scalar> { start: Size, vector: List<T>, weight: T }

// The number of entries in a column that H acts on.
internal fn Reflector.size(self) -> Int { @start + @vector.size }

// Returns the H for which adjoint(H) * column is zero after `start`, and the real number that this
// leaves at `start`.
internal fn Reflector.that_clears(column: [T], start: Size) -> (Reflector<T>, F64) {
  require start < column.size
  claim result.0.start == start and result.0.size() == column.size

  head = column[start]
  tail_length = kernels.length(column[start + 1..])
  length = head.magnitude().hypot(tail_length)
  var vector = copy column[start..]
  vector[0] = T(1)
  if length < negligible or (tail_length == 0.0 and head == head.conj()) {
    return (Reflector { start, vector, weight: T(0) }, head.real())
  }

  // With this sign, head - image can't cancel.
  image = if head.real() < 0.0 { length } else { -length }
  reciprocal = T(1) / (head - image)
  for edit entry in vector[1..] { entry = entry * reciprocal }
  (Reflector { start, vector, weight: (image - head) / image }, image)
}

// column = H * column
internal fn Reflector.apply(self, edit column: [T]) {
  require column.size == @size()

  @reflect(@weight, edit column)
}

// column = adjoint(H) * column
internal fn Reflector.apply_adjoint(self, edit column: [T]) {
  require column.size == @size()

  @reflect(@weight.conj(), edit column)
}

fn Reflector.reflect(self, weight: T, edit column: [T]) {
  require column.size == @size()

  if weight == 0 { return }

  overlap = kernels.inner_product(@vector, column[@start..])
  kernels.add_multiple(edit column[@start..], -weight * overlap, @vector)
}

// The first columns of the product of these reflectors, whose starts have to rise.
internal fn multiply_out<T: Scalar>(
  reflectors: [Reflector<T>],
  rows: Size,
  columns: Size,
) -> Grid<T> {
  require rows * columns <= max_entries
  require reflectors.all(reflector => reflector.size() == rows)
  claim result.rows == rows and result.columns == columns

  var product = Grid<T>.from_function(rows, columns, (i, j) => T(Int(i == j)))
  for first in 0..columns by columns_per_batch {
    for reflector in reverse reflectors {
      // A column before the reflector's start is still the identity's, which it doesn't change.
      for j in max(first, reflector.start)..min(first + columns_per_batch, columns) {
        reflector.apply(edit product.column(j))
      }
    }
  }

  product
}
