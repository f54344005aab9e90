// The work of the SVD, after Golub and Kahan. Reflections make a matrix real and upper bidiagonal,
// and then QR iteration makes it diagonal.
import ./band { Band, Run, wilkinson_shift }
import ./error { Error }
import ./grid { Grid }
import ./kernels
import ./reflector { Reflector, multiply_out }
import ./rotation { Rotation }
import ./scalar { Scalar }

// A = left * diagonal(values) * adjoint(right). The values fall, and none is negative.
internal data Factors<T: Scalar> { left: Grid<T>, values: List<F64>, right: Grid<T> }
  where left.columns == values.size and right.columns == values.size

// The shortest x that best fits b, if only the first `rank` values count.
internal fn Factors.solve(self, b: [T], rank: Size) -> List<T> {
  require b.size == @left.rows, rank <= @values.size
  claim result.size == @right.rows

  var x = List.filled(@right.rows, T(0))
  for k, amount in @amounts(b, rank) { kernels.add_multiple(edit x, amount, @right.column(k)) }
  x
}

// How much of each column of `right` is in that x.
internal fn Factors.amounts(self, b: [T], rank: Size) -> List<T> {
  require b.size == @left.rows, rank <= @values.size
  claim result.size == rank

  List.filled_by(rank, k => kernels.inner_product(@left.column(k), b) / @values[k])
}

// The length that ColumnReport asks for. It counts every value, so leaving out one that mattered
// shows in the backward error.
internal fn Factors.explained(self, r: [T], damping: F64) -> F64 {
  require r.size == @left.rows

  var parts = List<T>()
  for k, value in @values {
    if value == 0.0 { break }
    parts.push(kernels.inner_product(@left.column(k), r) * (value / value.hypot(damping)))
  }

  kernels.length(parts)
}

// Without the vectors, `left` and `right` have no rows, so rotating them costs nothing.
internal type Wanted = values_only | vectors_too

// The matrix has to be scaled to about 1.
internal fn decompose<T: Scalar>(a: Grid<T>, wanted: Wanted, max_sweeps: Size?) -> Factors<T>
    fails Error {
  claim if succeeds { result.values.size == min(a.rows, a.columns) }
  claim if succeeds and wanted is :vectors_too {
    result.left.rows == a.rows and result.right.rows == a.columns
  }

  if a.rows >= a.columns { return decompose_tall(copy a, wanted, max_sweeps) }

  Factors { left, values, right } = decompose_tall(a.adjoint(), wanted, max_sweeps)
  Factors { left: right, values, right: left }
}

fn decompose_tall<T: Scalar>(take a: Grid<T>, wanted: Wanted, max_sweeps: Size?) -> Factors<T>
    fails Error {
  require a.rows >= a.columns
  claim if succeeds { result.values.size == old a.columns }
  claim if succeeds and wanted is :vectors_too {
    result.left.rows == old a.rows and result.right.rows == old a.columns
  }

  var diagonal = List<F64>(), beside = List<F64>()
  var from_left = List<Reflector<T>>(), from_right = List<Reflector<T>>()
  for k in 0..a.columns {
    (below, on_diagonal) = Reflector.that_clears(a.column(k), k)
    for j in k + 1..a.columns { below.apply_adjoint(edit a.column(j)) }
    diagonal.push(on_diagonal)
    from_left.push(below)
    if k + 1 == a.columns { break }

    (across, link) = Reflector.that_clears(List.filled_by(a.columns, j => a.at(k, j).conj()), k + 1)
    reflect_rows(across, edit a)
    beside.push(link)
    from_right.push(across)
  }

  var left = Grid<T>.zeros(0, a.columns), right = Grid<T>.zeros(0, a.columns)
  if wanted is :vectors_too {
    left = multiply_out(from_left, a.rows, a.columns)
    right = multiply_out(from_right, a.columns, a.columns)
  }

  var band = Band { diagonal, beside }
  iterate(edit band, edit left, edit right, max_sweeps)

  for k, value in band.diagonal {
    if value < 0.0 {
      for edit entry in right.column(k) { entry = -entry }
    }
  }

  sizes = band.diagonal.map(value => value.abs())
  order = sizes.sorted_indexes((x, y) => x > y)
  Factors {
    left: left.pick_columns(order),
    values: order.map(k => sizes[k]),
    right: right.pick_columns(order),
  }
}

// Replaces the block B that starts at the reflector's row and column by B * H.
fn reflect_rows<T: Scalar>(reflector: Reflector<T>, edit a: Grid<T>) {
  require a.columns == reflector.size(), reflector.start <= a.rows

  if reflector.weight == 0 { return }

  start = reflector.start
  var overlaps = List.filled(a.rows - start, T(0))
  for j, entry in reflector.vector {
    kernels.add_multiple(edit overlaps, entry, a.column(start + j)[start..])
  }

  for j, entry in reflector.vector {
    kernels.add_multiple(
      edit a.column(start + j)[start..],
      -reflector.weight * entry.conj(),
      overlaps,
    )
  }
}

// Makes the band diagonal, and turns the columns of `left` and `right` along with it.
fn iterate<T: Scalar>(edit band: Band, edit left: Grid<T>, edit right: Grid<T>, max_sweeps: Size?)
    fails Error {
  require left.columns == band.diagonal.size, right.columns == band.diagonal.size
  claim band.diagonal.size == old band.diagonal.size
  claim if succeeds { band.is_diagonal() } else { fails :no_convergence(_) }

  band.diagonalize(max_sweeps, (edit linked, run) => sweep(edit linked, run, edit left, edit right))
}

// A zero on the diagonal would stop the shift from reaching the end of the run, so the run is split
// there instead.
fn sweep<T: Scalar>(edit band: Band, run: Run, edit left: Grid<T>, edit right: Grid<T>) {
  require run.last < band.diagonal.size
  require left.columns == band.diagonal.size, right.columns == band.diagonal.size

  offset = band.diagonal[run.first..run.last + 1].find_last_where(entry => entry.abs() <= run.noise)
    else return shifted_sweep(edit band, run, edit left, edit right)

  zero = run.first + offset
  band.diagonal[zero] = 0.0
  if zero < run.last {
    clear_row(edit band, zero, run.last, edit left)
  } else {
    clear_last_column(edit band, run, edit right)
  }
}

// One step of QR iteration on adjoint(B) * B, without forming it. Turning two columns leaves a
// bulge below the diagonal, and turning two rows to clear that leaves one further along, above the
// band.
fn shifted_sweep<T: Scalar>(edit band: Band, run: Run, edit left: Grid<T>, edit right: Grid<T>) {
  require run.last < band.diagonal.size
  require left.columns == band.diagonal.size, right.columns == band.diagonal.size

  shift = squared_shift(band, run)
  edit diagonal = band.diagonal
  edit beside = band.beside
  var lead = diagonal[run.first].powi(2) - shift, bulge = diagonal[run.first] * beside[run.first]
  for k in run.first..run.last {
    (of_columns, length) = Rotation.that_clears(lead, bulge)
    if k > run.first { beside[k - 1] = length }
    (top_left, top_right) = of_columns.turn(diagonal[k], beside[k])
    (bottom_left, bottom_right) = of_columns.turn(0.0, diagonal[k + 1])
    of_columns.turn_columns(edit right, k, k + 1)

    (of_rows, corner) = Rotation.that_clears(top_left, bottom_left)
    diagonal[k] = corner
    (beside[k], diagonal[k + 1]) = of_rows.turn(top_right, bottom_right)
    of_rows.turn_columns(edit left, k, k + 1)

    lead = beside[k]
    if k + 1 < run.last { (bulge, beside[k + 1]) = of_rows.turn(0.0, beside[k + 1]) }
  }
}

// Wilkinson's shift for the last 2 by 2 block of adjoint(B) * B.
fn squared_shift(band: Band, run: Run) -> F64 {
  require run.last < band.diagonal.size

  k = run.last - 1
  above = if k > run.first { band.beside[k - 1] } else { 0.0 }
  (top, link, bottom) = (band.diagonal[k], band.beside[k], band.diagonal[k + 1])
  wilkinson_shift(top * top + above * above, top * link, bottom * bottom + link * link)
}

// This row's diagonal entry is zero. Its other entry is pushed right until it leaves the run.
fn clear_row<T: Scalar>(edit band: Band, row: Int, last: Int, edit left: Grid<T>) {
  require 0 <= row < last < band.diagonal.size, left.columns == band.diagonal.size

  var stray = replace(edit band.beside[row], 0.0)
  for k in row + 1..=last {
    (rotation, length) = Rotation.that_clears(band.diagonal[k], stray)
    band.diagonal[k] = length
    if k < last { (band.beside[k], stray) = rotation.turn(band.beside[k], 0.0) }
    rotation.turn_columns(edit left, k, row)
  }
}

// The run's last diagonal entry is zero. The entry above it is pushed up until it leaves the run.
fn clear_last_column<T: Scalar>(edit band: Band, run: Run, edit right: Grid<T>) {
  require run.last < band.diagonal.size, right.columns == band.diagonal.size

  var stray = replace(edit band.beside[run.last - 1], 0.0)
  for k in reverse run.first..run.last {
    (rotation, length) = Rotation.that_clears(band.diagonal[k], stray)
    band.diagonal[k] = length
    if k > run.first {
      (band.beside[k - 1], stray) = rotation.turn(band.beside[k - 1], 0.0)
    }

    rotation.turn_columns(edit right, k, run.last)
  }
}
