import ./complex { Complex }

fn judge<T: Scalar>(a: Matrix<T>, x: [T], b: [T]) -> Solution<T> {
  Solution.judge(Original(a), Matrix.from_column(x), Matrix.from_column(b).to_grid(), 10.0)
}

test "a wrong answer gets the same backward error at any scale" {
  a_scale = 2.0.powi(each(0, 500, -500))
  x_scale = 2.0.powi(each(0, 520, -570))
  a = Matrix<F64>.from_rows([[1, 2], [3, 4]]).scaled(a_scale)
  b = [3.0 * a_scale * x_scale, 4.0 * a_scale * x_scale]

  // The residual is (0, -3), and |A| |x| + |b| is 6 * 2 + 7.
  solution = judge(a, [x_scale, x_scale], b)
  expect solution.backward_error == 3.0 / 19.0
  expect solution.forward_error == F64.infinity()
}

test "a residual that ordinary arithmetic would round to zero is still seen" {
  third = 1.0 / 3.0
  expect 3.0 * third == 1.0
  expect judge(Matrix.from_column([3.0]), [third], [1.0]).backward_error == 2.0.powi(-55)

  a = Matrix.from_column([Complex { re: 0, im: 3 }])
  expect judge(a, [Complex { re: 0, im: -third }], [Complex(1)]).backward_error == 2.0.powi(-55)
}

test "zero is no answer to anything but zero" {
  a = Matrix.from_column([each(1e300, 1e-300)])
  size = each(1e300, 1e-300)
  expect judge(a, [0.0], [size]).backward_error == 1.0
  expect judge(a, [size], [0.0]).backward_error == 1.0
  expect judge(a, [0.0], [0.0]).backward_error == 0.0
}

test "the report is for the worst column, however small its entries" {
  x = Matrix.from_rows([[1e200, 2.0.powi(-600), 1.0]])
  b = Matrix.from_rows([[1e200, 3.0 * 2.0.powi(-600), 1.0]])
  expect Solution.judge(Original(Matrix<F64>.identity(1)), x, b.to_grid(), 1.0).backward_error
    == 0.5
}

expect forward_error(0.125, 4.0) == 2.0
expect forward_error(0.0, 1e17) == F64.infinity()
