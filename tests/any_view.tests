// A view gives the same results as a copy of its entries, to the last bit, errors included.
import linalg { Cholesky, Eigen, Error, Fit, Lu, Matrix, Qr, Regression, Scalar, Solution, Svd }
import ./samples { Sample, dense, imaginary_unit }

type Few = Int where 0 <= it <= 2

// One way for a matrix to lie inside another.
type Wrap =
  | transpose
  | conjugate
  | adjoint
  | block(Few, Few, Few, Few)
  | strided(Few, Few)
  | diagonal
  // What arithmetic returns is stored by columns, and what's made from entries by rows.
  | computed

type Wraps = List<Wrap> where it.size <= 4

// Returns a view of a view, and so on, that has a's entries. There are other numbers all around it.
fn disguised<T: Scalar>(a: Matrix<T>, wraps: [Wrap]) -> Matrix<T> fails Error {
  wrap = wraps.first() else return a
  (m, n, rest, other) = (a.rows(), a.columns(), wraps[1..], T(1e9))
  match wrap {
    :transpose => disguised(Matrix.from_function(n, m, (i, j) => a.at(j, i)), rest).transpose()
    :conjugate =>
      disguised(Matrix.from_function(m, n, (i, j) => a.at(i, j).conj()), rest).conjugate()
    :adjoint => disguised(Matrix.from_function(n, m, (i, j) => a.at(j, i).conj()), rest).adjoint()
    :block(top, left, bottom, right) => {
      host = Matrix.from_function(top + m + bottom, left + n + right, (i, j) => {
        a.get(i - top, j - left) else other
      })

      disguised(host, rest).block(top, left, m, n)
    }
    :strided(row_gap, column_gap) => {
      (down, across) = (row_gap + 1, column_gap + 1)
      host = Matrix.from_function(m * down, n * across, (i, j) => {
        if i % down == 0 and j % across == 0 { a.at(i / down, j / across) } else { other }
      })

      disguised(host, rest).strided(down, across)
    }
    :diagonal if n == 1 => {
      host = Matrix.from_function(m, m, (i, j) => if i == j { a.at(i, 0) } else { other })
      disguised(host, rest).diagonal()
    }
    :diagonal => disguised(a, rest)
    // Subtracting zero keeps the sign of a zero, where adding it wouldn't.
    :computed => a.minus(Matrix.zeros(m, n))
  }
}

// This has the bits, since a zero prints without its sign.
fn exactly<T: Scalar>(a: Matrix<T>) -> Text {
  "{a.shape()} {a.entries().map(entry => (entry.real().bits(), entry.imaginary().bits()))}"
}

fn solution_text<T: Scalar>(solution: Solution<T>) -> Text {
  "{exactly(solution.x)} {[solution.backward_error, solution.condition, solution.forward_error]}"
}

fn fit_text<T: Scalar>(fit: Fit<T>) -> Text {
  report = [fit.backward_error, fit.condition, fit.forward_error]
  "{exactly(fit.x)} {fit.residual_norms} {fit.rank} {report}"
}

type Call =
  | read
  | set
  | plus
  | minus
  | scaled
  | times
  | norms
  | lu
  | lu_solve
  | cholesky
  | cholesky_solve
  | qr
  | qr_solve
  | svd
  | svd_solve
  | eigen
  | solve
  | least_squares
  | regression
  | eigenvalues
  | singular_values

fn answer<T: Scalar>(call: Call, a: Matrix<T>, b: Matrix<T>) -> Text fails Error {
  match call {
    :read => "{exactly(a)} {exactly(Matrix.from_rows(a.to_rows()))} {exactly(a.compact())} {a == b}"
    :set => {
      var changed = copy a
      changed.set(a.rows() / 2, a.columns() / 3, T.from_parts(5.0, 7.0))
      exactly(changed)
    }
    :plus => exactly(a.plus(b))
    :minus => exactly(a.minus(b))
    :scaled => exactly(a.scaled(T.from_parts(0.3, -0.7)))
    :times => exactly(a.times(b))
    :norms => "{[a.norm_one(), a.norm_infinity(), a.norm_frobenius()]}"
    :lu => {
      lu = Lu(a)
      "{[lu.permutation(), lu.lower(), lu.upper()].map(exactly)} {lu.condition} {lu.growth()}"
    }
    :lu_solve => solution_text(Lu(a).solve(b))
    :cholesky => "{exactly(Cholesky(a).lower())} {Cholesky(a).condition}"
    :cholesky_solve => solution_text(Cholesky(a).solve(b))
    :qr => {
      qr = Qr(a)
      "{[qr.permutation(), qr.q(), qr.r()].map(exactly)} {qr.rank()} {qr.condition()}"
    }
    :qr_solve => fit_text(Qr(a).solve(b))
    :svd => {
      svd = Svd(a)
      "{[svd.u(), svd.v()].map(exactly)} {svd.values()} {svd.rank()} {svd.condition()}"
    }
    :svd_solve => fit_text(Svd(a).solve(b))
    :eigen => "{Eigen(a).values} {exactly(Eigen(a).vectors)}"
    :solve => solution_text(linalg.solve(a, b))
    :least_squares => fit_text(linalg.least_squares(a, b))
    :regression => {
      regression = Regression(a, b, List.filled_by(a.rows(), i => F64(i % 3)))
      predictions = regression.predict(a).filter_map(prediction => prediction?.value)
      left_out = regression.left_out_predictions().filter_map(prediction => prediction?.value)
      lists = [regression.residuals(), predictions, left_out].map(
        list => exactly(Matrix.from_column(list))
      )
      "{fit_text(regression.fit())} {lists} {regression.leverages()}"
    }
    :eigenvalues => "{linalg.eigenvalues(a)}"
    :singular_values => "{linalg.singular_values(a)}"
  }
}

fn outcome<T: Scalar>(call: Call, a: Matrix<T>, b: Matrix<T>) -> Text {
  answer(call, a, b) catch e { "{e}" }
}

fn check_every_call<T: Scalar>(a: Matrix<T>, b: Matrix<T>, a_wraps: Wraps, b_wraps: Wraps) {
  (a_view, b_view) = (disguised(a, a_wraps), disguised(b, b_wraps))
  expect a_view == a
  for call in Call.all {
    expect (call, outcome(call, a_view, b_view)) == (call, outcome(call, a, b))
  }
}

fn check_sample<T: Scalar>(sample: Sample, unit: T, a_wraps: Wraps, b_wraps: Wraps) {
  a = sample.matrix(sample.rows, sample.columns, unit)
  check_every_call(a, dense(sample.rows, 1, unit, 1), a_wraps, b_wraps)

  // Every call can succeed on this pair.
  root = dense(sample.rows, sample.rows + 2, unit, sample.seed)
  gram = root.times(root.adjoint()).compact()
  check_every_call(gram, sample.matrix(sample.rows, sample.rows, unit), a_wraps, b_wraps)
}

test "every call gives any view the results of a copy" (
  sample: Sample,
  a_wraps: Wraps,
  b_wraps: Wraps,
) {
  check_sample(sample, 0.0, a_wraps, b_wraps)
  check_sample(sample, imaginary_unit, a_wraps, b_wraps)
}

test "so it does for each kind of view alone, and for views of several tiles and panels" {
  wrap: Wrap = each(
    :transpose,
    :conjugate,
    :adjoint,
    :block(1, 2, 0, 0),
    :block(0, 0, 1, 0),
    :block(0, 0, 0, 1),
    :strided(1, 0),
    :strided(0, 2),
    :diagonal,
    :computed,
  )
  sample = Sample { kind: :dense, rows: 9, columns: 5, scale: :ordinary, seed: 1 }
  check_sample(sample, imaginary_unit, [wrap], [wrap])

  (a, b) = (dense(10, 70, imaginary_unit, 1), dense(70, 5, imaginary_unit, 2))
  expect exactly(disguised(a, [wrap]).times(disguised(b, [wrap]))) == exactly(a.times(b))
}

test "so it does for a tall view that's offset, strided and adjoint, with several columns in b" {
  wraps: Wraps = [:adjoint, :strided(2, 1), :block(1, 2, 0, 0)]
  check_every_call(dense(24, 12, 0.0, 1), dense(24, 2, 0.0, 2), wraps, wraps)

  unit = imaginary_unit
  check_every_call(dense(24, 12, unit, 1), dense(24, 2, unit, 2), wraps, wraps)
}

test "the calls that are compared aren't all errors" {
  root = dense(4, 6, imaginary_unit, 1)
  expect answer(each(Call.all), root.times(root.adjoint()), dense(4, 4, imaginary_unit, 2)) succeeds
}
