import ./complex { Complex }

test "a matrix holds the entries that it was made from" {
  a = Matrix<F64>.from_rows([[1, 2, 3], [4, 5, 6]])
  expect a.shape() == Shape { rows: 2, columns: 3 }
  expect a.at(1, 0) == 4.0 and a.get(0, 2) == 3.0
  expect a.get(2, 0) is none and a.get(0, 3) is none and a.get(-1, 0) is none
  expect a.entries() == [1.0, 2.0, 3.0, 4.0, 5.0, 6.0]
  expect "{a}" == "[[1, 2, 3], [4, 5, 6]]"
  expect a == Matrix.from_function(2, 3, (row, column) => F64(3 * row + column + 1))
  expect a != Matrix.from_entries(3, 2, a.entries())
}

test "the special matrices have the entries that their names say" {
  expect Matrix<F64>.zeros(1, 2) == Matrix.from_rows([[0.0, 0.0]])
  expect Matrix<F64>.identity(2) == Matrix.from_rows([[1.0, 0.0], [0.0, 1.0]])
  expect Matrix.from_diagonal([2.0, 3.0]) == Matrix.from_rows([[2.0, 0.0], [0.0, 3.0]])
  expect Matrix.from_column([2.0, 3.0]) == Matrix.from_rows([[2.0], [3.0]])
  expect Matrix<F64>.from_rows([]) == Matrix.zeros(0, 0)
  expect Matrix<F64>.zeros(0, 2) != Matrix.zeros(2, 0)
}

test "entries that don't fill the shape are refused" {
  expect Matrix<F64>.from_rows([[1, 2], [3], [4, 5, 6]]) fails :ragged_row(1)
  expect Matrix.from_entries(2, 2, [1.0]) fails :wrong_entry_count(1, Shape { rows: 2, columns: 2 })
  expect Matrix<F64>.from_entries(1 << 32, 1 << 32, []) fails :wrong_entry_count(0, _)
}

test "an entry that isn't finite is refused, with its position" {
  bad = each(F64.nan(), F64.infinity(), -F64.infinity())
  expect Matrix.from_rows([[1.0, 2.0, 3.0], [bad, 5.0, 6.0]]) fails :not_finite(Position {
    row: 1,
    column: 0,
  })

  expect Matrix.from_column([Complex { re: 0, im: bad }]) fails :not_finite(_)
  expect Matrix.from_diagonal([Complex { re: bad, im: 0 }]) fails :not_finite(_)
}
