import linalg { Matrix, Qr, Scalar, Svd }
import random
import ./samples {
  Sample, has_orthonormal_columns, imaginary_unit, is_close, is_upper_triangular, kahan, largest,
  plain_product, turned,
}

test "the column at the widest angle to those before it comes next, however short it is" {
  qr = Qr(Matrix<F64>.from_rows([[0, 1, 30, 0], [0, 0, 40, 2], [0, 0, 0, 0]]))
  expect qr.column_order == [1, 3, 2, 0] and qr.rank() == 2
  expect qr.r() == Matrix.from_rows([[1, 0, 30, 0], [0, 2, 40, 0], [0, 0, 0, 0]])
}

fn check_qr<T: Scalar>(a: Matrix<T>) {
  qr = Qr(a)
  (q, r) = (qr.q(), qr.r())
  expect q.columns() == min(a.rows(), a.columns())
  expect has_orthonormal_columns(q) and is_upper_triangular(r)
  expect is_close(plain_product(q, r), plain_product(a, qr.permutation()), 40.0)
  expect qr.column_order.sorted() == List.filled_by(a.columns(), j => j)

  // Each column comes back to within a few roundings of its own size, unless it's negligible.
  var last_sine = 1.0
  for k, j in qr.column_order {
    length = a.column(j).norm_frobenius()
    if length <= 1e-278 * largest(a) { continue }
    expect is_close(plain_product(q, r.column(k)), a.column(j), 40.0)
    if k >= r.rows() or length < 1e-290 { continue }

    sine = r.at(k, k).real().abs() / length
    expect r.at(k, k).imaginary() == 0.0 and sine <= last_sine + 8.0 * F64.epsilon()
    last_sine = sine
  }
}

test "the factors give back the matrix, and R's diagonal falls as a share of its columns" (
  sample: Sample,
) {
  check_qr(sample.real())
  check_qr(sample.complex())
}

test "the rank leaves out what rounding made" {
  sample = Sample {
    kind: :rank_two,
    rows: each(5, 12),
    columns: 8,
    scale: each(:huge, :tiny),
    seed: 1,
  }

  expect Qr(sample.real()).rank() == 2 and Qr(sample.complex()).rank() == 2
  expect Qr(Matrix<F64>.zeros(3, 2)).rank() == 0
}

test "the caller can choose the rank's tolerance" {
  a = Matrix.from_rows([[1.0, 1e-9, 1e9], [0.0, 1e-12, 0.0], [0.0, 0.0, 1e-11]])
  expect Qr(a).rank() == 2 and Qr(a, 0.01).rank() == 1 and Qr(a, 0.0).rank() == 3
  expect Qr(a, each(-1.0, F64.nan(), F64.infinity())) fails :bad_tolerance
}

test "the condition is R's, and is infinite if a column is zero" {
  expect Qr(Matrix<F64>.from_rows([[0, 8], [2, 0], [0, 0]])).condition() == 4.0
  expect Qr(Matrix<F64>.from_rows([[0, 8], [0, 1], [0, 0]])).condition() == F64.infinity()
}

fn check_wide<T: Scalar>(unit: T) {
  even = Matrix<F64>.from_rows([[1, 0, 1e6, 0], [0, 1, 0, 1e6]])
  expect 1.0 <= Qr(turned(even, unit)).condition() <= 4.0
  expect 1.0 <= Qr(turned(Matrix.from_rows([[1e-20, 1.0]]), unit)).condition() <= 2.0

  uneven = Matrix<F64>.from_rows([[1, 0, 0], [0, 1e-6, 0]])
  expect 1e6 / 3.0 <= Qr(turned(uneven, unit)).condition() <= 3e6
}

test "a wide matrix's condition counts all of its columns" {
  check_wide(0.0)
  check_wide(imaginary_unit)
}

fn check_condition<T: Scalar>(given: Matrix<T>, seed: u32) {
  var rng = random.new(seed)
  units = List.filled_by(given.columns(), _ => rng.below(2) * rng.below(60))
  a = Matrix.from_function(given.rows(), given.columns(), (i, j) => {
    given.at(i, j).times_power_of_two(-units[j])
  })

  // Above this, rounding decides both numbers.
  (condition, exact) = (Qr(a).condition(), Svd(a).condition())
  if exact > 1e12 { return }

  columns = F64(max(a.columns(), 1))
  expect exact / (3.0 * columns) <= condition <= 1.01 * exact * columns
}

test "for any shape and units, the condition is within a factor of n of the SVD's" (
  sample: Sample,
) {
  check_condition(sample.real(), sample.seed)
  check_condition(sample.complex(), sample.seed)
}

test "the condition of Kahan's matrix is found, though its diagonal doesn't show it" {
  a = kahan(40)
  exact = a.norm_one() * linalg.solve(a, Matrix<F64>.identity(40)).x.norm_one()
  expect Qr(a).column_order.is_sorted() and exact > 1e5
  expect (Qr(a).condition() / exact - 1.0).abs() < 1e-9
}

test "columns that are 1e-270 of the largest are still factored to full precision" {
  small = 1e-270
  a = Matrix.from_rows([[1.0, 0.0], [0.0, 3.0 * small], [0.0, 4.0 * small]])
  expect (Qr(a).r().at(1, 1).abs() / small).is_near(5.0, 1e-14)
}
