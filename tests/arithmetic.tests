import /src/complex { Complex }
import /src/error { Shape }
import /src/matrix { Matrix }
import ./samples { Sample, Side, dense, imaginary_unit, is_close, plain_product }

test "sums, multiples and products are the usual ones" {
  a = Matrix<F64>.from_rows([[1, 2], [3, 4]])
  b = Matrix<F64>.from_rows([[0, 1], [5, -1]])
  expect "{a.plus(b)}" == "[[1, 3], [8, 3]]"
  expect "{a.minus(b)}" == "[[1, 1], [-2, 5]]"
  expect "{a.scaled(-2.0)}" == "[[-2, -4], [-6, -8]]"
  expect "{a.times(b)}" == "[[10, -1], [20, -1]]"
  expect Matrix<F64>.zeros(2, 0).times(Matrix.zeros(0, 3)) == Matrix.zeros(2, 3)
}

test "a product agrees with the plain one" (sample: Sample, columns: Side) {
  real = dense(sample.columns, columns, 0.0, 1)
  expect is_close(sample.real().times(real), plain_product(sample.real(), real), 0.0)

  complex = dense(sample.columns, columns, imaginary_unit, 1)
  expect is_close(sample.complex().times(complex), plain_product(sample.complex(), complex), 0.0)
}

test "a product that takes several tiles, panels and batches is exactly the plain one" {
  (rows, depth, columns) = each((19, 130, 9), (521, 3, 6), (16, 64, 8))
  (a, b) = (dense(rows, depth, 0.0, 1), dense(depth, columns, 0.0, 2))
  expect a.times(b) == plain_product(a, b)

  (c, d) = (dense(rows, depth, imaginary_unit, 1), dense(depth, columns, imaginary_unit, 2))
  expect c.times(d) == plain_product(c, d)
}

test "shapes that don't fit are refused" {
  a = Matrix<F64>.zeros(2, 3)
  expect a.times(a) fails :shape_mismatch(
    Shape { rows: 2, columns: 3 },
    Shape { rows: 2, columns: 3 },
  )
  expect a.plus(a.transpose()) fails :shape_mismatch(_, Shape { rows: 3, columns: 2 })
  expect a.minus(a.row(0)) fails :shape_mismatch(_, _)
}

test "a result that's too large is an error" {
  a = Matrix.from_column([1e308])
  expect a.plus(a) fails :overflow
  expect a.minus(a.scaled(-1.0)) fails :overflow
  expect a.times(a) fails :overflow
  expect a.scaled(2.0) fails :overflow
  expect a.scaled(F64.nan()) fails :factor_not_finite
  expect Matrix<Complex>.identity(1)
    .scaled(Complex { re: 1, im: F64.nan() }) fails :factor_not_finite
}

test "norms are right at any scale" {
  scale = 2.0.powi(each(0, 1000, -1000))
  a = Matrix.from_rows([[Complex { re: 3, im: 4 }, Complex(-2)], [Complex(4), Complex(2)]])
    .scaled(Complex(scale))
  expect a.norm_one() == 9.0 * scale
  expect a.norm_infinity() == 7.0 * scale
  expect a.norm_frobenius() == 7.0 * scale
}

test "a norm that's too large is infinity" {
  a = Matrix.from_function(2, 2, (_, _) => 1e308)
  expect [a.norm_one(), a.norm_infinity(), a.norm_frobenius()].all(norm => norm == F64.infinity())
}
