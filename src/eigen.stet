// Eigenvalues of a symmetric or Hermitian matrix. Reflections make it real and tridiagonal, and
// then QR iteration with Wilkinson's shift makes it diagonal.
import ./band { Band, Run, wilkinson_shift }
import ./error { Error }
import ./grid { Grid }
import ./hermitian { check_hermitian }
import ./kernels
import ./matrix { Matrix }
import ./reflector { Reflector, multiply_out }
import ./rotation { Rotation }
import ./scalar { Scalar }
import ./scaling { Exponent }

// A = vectors * diagonal(values) * adjoint(vectors). Each value is right to within a few roundings
// of the largest, so a much smaller one has fewer correct digits.
pub data Eigen<T: Scalar> {
  // From lowest to highest.
  values: List<F64>,
  // The columns are orthonormal, and in the same order as the values.
  vectors: Matrix<T>,
}

// Fails with :no_convergence after `max_sweeps`, which is 30 for each row by default.
pub fn Eigen.new(a: Matrix<T>, max_sweeps: Size? = none) -> Eigen<T> fails Error {
  claim (fails :not_square(_)) == (a.rows() != a.columns())
  claim if succeeds {
    result.values.size == a.rows() and result.vectors.shape() == a.shape()
  }

  claim if succeeds {
    result.values.is_sorted() and result.values.all(value => value.is_finite())
  }

  var reduced = Tridiagonal(a.to_grid())
  var vectors = multiply_out(reduced.reflectors, a.rows(), a.rows())
  iterate(edit reduced.band, edit vectors, max_sweeps)

  order = reduced.band.diagonal.sorted_indexes((x, y) => x < y)
  Eigen { values: reduced.sorted_values(), vectors: Matrix.from_grid(vectors.pick_columns(order)) }
}

// Returns the same values as Eigen, and saves most of the time by leaving out the vectors.
pub fn eigenvalues<T: Scalar>(a: Matrix<T>, max_sweeps: Size? = none) -> List<F64> fails Error {
  claim (fails :not_square(_)) == (a.rows() != a.columns())
  claim if succeeds { result.size == a.rows() }
  claim if succeeds {
    result.is_sorted() and result.all(value => value.is_finite())
  }

  var reduced = Tridiagonal(a.to_grid()), no_vectors = Grid<T>.zeros(0, a.columns())
  iterate(edit reduced.band, edit no_vectors, max_sweeps)
  reduced.sorted_values()
}

// A = Q * band * adjoint(Q) * 2^exponent, where Q is the product of the reflectors.
type Tridiagonal<T: Scalar> { band: Band, reflectors: List<Reflector<T>>, exponent: Exponent }

fn Tridiagonal.new(take a: Grid<T>) -> Tridiagonal<T> fails Error {
  claim if succeeds { result.band.diagonal.size == a.rows and a.columns == a.rows }

  claim if succeeds {
    result.reflectors.all(reflector => reflector.size() == a.rows)
  }

  check_hermitian(a)

  exponent = scaling.normalizing_exponent(a.entries)
  var work = a.shifted(-exponent), reflectors = List<Reflector<T>>(), beside = List<F64>()
  for k in 1..work.rows {
    (reflector, image) = Reflector.that_clears(work.column(k - 1), k)
    reflect_both_sides(reflector, edit work)
    beside.push(image)
    reflectors.push(reflector)
  }

  diagonal = List.filled_by(work.rows, k => work.at(k, k).real())
  Tridiagonal { band: Band { diagonal, beside }, reflectors, exponent }
}

fn Tridiagonal.sorted_values(self) -> List<F64> fails Error {
  scaling.restore(@band.diagonal, @exponent).sorted()
}

// Replaces the block B that starts at the reflector's row and column by adjoint(H) * B * H. Only
// its lower triangle is read or written. With v the reflector's vector, this is B - v w' - w v'.
fn reflect_both_sides<T: Scalar>(reflector: Reflector<T>, edit a: Grid<T>) {
  require a.rows == reflector.size(), a.columns == reflector.size()

  if reflector.weight == 0 { return }

  (start, v) = (reflector.start, reflector.vector[..])
  var w = List.filled(v.size, T(0))
  for j in 0..v.size {
    below = a.column(start + j)[start + j + 1..]
    w[j] += v[j] * a.at(start + j, start + j).real() + kernels.inner_product(below, v[j + 1..])
    kernels.add_multiple(edit w[j + 1..], v[j], below)
  }

  for edit entry in w { entry = entry * reflector.weight }
  correction = reflector.weight * kernels.inner_product(w, v) * -0.5
  kernels.add_multiple(edit w, correction, v)

  for j in 0..v.size {
    edit column = a.column(start + j)[start + j..]
    kernels.add_multiple(edit column, -w[j].conj(), v[j..])
    kernels.add_multiple(edit column, -v[j].conj(), w[j..])
  }
}

// Makes the band diagonal, and turns the columns of `vectors` along with it.
fn iterate<T: Scalar>(edit band: Band, edit vectors: Grid<T>, max_sweeps: Size?) fails Error {
  require vectors.columns == band.diagonal.size
  claim band.diagonal.size == old band.diagonal.size
  claim if succeeds { band.is_diagonal() } else { fails :no_convergence(_) }

  band.diagonalize(max_sweeps, (edit linked, run) => sweep(edit linked, run, edit vectors))
}

// One step of QR iteration. The first rotation brings in the shift, and leaves a bulge outside the
// band. Each of the others moves that down a row, until it falls off the end of the run.
fn sweep<T: Scalar>(edit band: Band, run: Run, edit vectors: Grid<T>) {
  require run.last < band.diagonal.size, vectors.columns == band.diagonal.size

  edit diagonal = band.diagonal
  edit beside = band.beside
  shift = wilkinson_shift(diagonal[run.last - 1], beside[run.last - 1], diagonal[run.last])
  var lead = diagonal[run.first] - shift, bulge = beside[run.first]
  for k in run.first..run.last {
    (rotation, length) = Rotation.that_clears(lead, bulge)
    if k > run.first { beside[k - 1] = length }

    // The 2 by 2 block at k has its rows turned, and then its columns.
    (top_left, bottom_left) = rotation.turn(diagonal[k], beside[k])
    (top_right, bottom_right) = rotation.turn(beside[k], diagonal[k + 1])
    (diagonal[k], beside[k]) = rotation.turn(top_left, top_right)
    diagonal[k + 1] = rotation.turn(bottom_left, bottom_right).1

    lead = beside[k]
    if k + 1 < run.last { (bulge, beside[k + 1]) = rotation.turn(0.0, beside[k + 1]) }
    rotation.turn_columns(edit vectors, k, k + 1)
  }
}
