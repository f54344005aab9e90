// Reducing a matrix to a triangle by Householder reflections, with a choice of column at each step.
import ./grid { Grid, max_entries }
import ./kernels
import ./reflector { Reflector }
import ./scalar { Scalar }

// Leaves R in the upper triangle of `a`, and returns the reflectors that made it. Each step takes
// the column of highest `priority`, which is given its entry in `column_order` and the length that
// it has left.
internal inline fn triangularize<T: Scalar>(
  edit a: Grid<T>,
  edit column_order: [Int],
  priority: fn(Int, F64) -> F64,
) -> List<Reflector<T>> {
  require column_order.size == a.columns
  require column_order.all(column => 0 <= column < column_order.size)
  claim column_order.all(column => 0 <= column < column_order.size)
  claim is_permutation(column_order, old column_order)
  claim result.size == min(a.rows, a.columns)
  claim result.all(reflector => reflector.size() == a.rows)

  var reflectors = List<Reflector<T>>()
  var priorities =
    List.filled_by(a.columns, j => priority(column_order[j], kernels.length(a.column(j))))
  for k in 0..min(a.rows, a.columns) {
    pivot = k + kernels.find_largest(priorities[k..])
    column_order.swap(k, pivot)
    a.swap_columns(k, pivot)

    (reflector, image) = Reflector.that_clears(a.column(k), k)
    a.at(k, k) = T(image)

    // Each length is measured again while its column is in the cache. Updating the old one would
    // be cheaper, but cancels for the very columns that decide the rank.
    for j in k + 1..a.columns {
      reflector.apply_adjoint(edit a.column(j))
      priorities[j] = priority(column_order[j], kernels.length(a.column(j)[k + 1..]))
    }

    reflectors.push(reflector)
  }

  reflectors
}

// Takes the column that has the most length left at each step, and returns their order. Unlike Qr,
// this heeds the columns' sizes.
internal fn triangularize_by_length<T: Scalar>(edit a: Grid<T>) -> List<Int> {
  require a.columns <= max_entries
  claim result.size == a.columns and result.all(column => 0 <= column < a.columns)

  var order = List.filled_by(a.columns, j => j)
  _ = triangularize(edit a, edit order, (_, left) => left)
  order
}
