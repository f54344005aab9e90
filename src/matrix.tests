import ./complex { Complex }

test "a matrix holds the entries that it was made from" {
  a = Matrix<F64>.from_rows([[1, 2, 3], [4, 5, 6]])
  expect a.shape() == Shape { rows: 2, columns: 3 }
  expect a.at(1, 0) == 4.0 and a.get(0, 2) == 3.0
  expect a.get(2, 0) is none and a.get(0, 3) is none and a.get(-1, 0) is none
  expect a.entries() == [1.0, 2.0, 3.0, 4.0, 5.0, 6.0]
  expect "{a}" == "[[1, 2, 3], [4, 5, 6]]"
  expect a == Matrix.from_function(2, 3, (row, column) => F64(3 * row + column + 1))
  expect a != Matrix.from_entries(3, 2, a.entries())
}

test "the special matrices have the entries that their names say" {
  expect Matrix<F64>.zeros(1, 2) == Matrix.from_rows([[0.0, 0.0]])
  expect Matrix<F64>.identity(2) == Matrix.from_rows([[1.0, 0.0], [0.0, 1.0]])
  expect Matrix.from_diagonal([2.0, 3.0]) == Matrix.from_rows([[2.0, 0.0], [0.0, 3.0]])
  expect Matrix.from_column([2.0, 3.0]) == Matrix.from_rows([[2.0], [3.0]])
  expect Matrix<F64>.from_rows([]) == Matrix.zeros(0, 0)
  expect Matrix<F64>.zeros(0, 2) != Matrix.zeros(2, 0)
  expect Matrix<F64>.zeros(0, 2) != Matrix.zeros(0, 3)
}

test "entries that don't fill the shape are refused" {
  expect Matrix<F64>.from_rows([[1, 2], [3], [4, 5, 6]]) fails :ragged_row(1)
  expect Matrix.from_entries(2, 2, [1.0]) fails :wrong_entry_count(1, Shape { rows: 2, columns: 2 })
  expect Matrix<F64>.from_entries(1 << 32, 1 << 32, []) fails :wrong_entry_count(0, _)
}

test "an entry that isn't finite is refused, with its position" {
  bad = each(F64.nan(), F64.infinity(), -F64.infinity())
  expect Matrix.from_rows([[1.0, 2.0, 3.0], [bad, 5.0, 6.0]]) fails :not_finite(Position {
    row: 1,
    column: 0,
  })

  expect Matrix.from_column([Complex { re: 0, im: bad }]) fails :not_finite(_)
  expect Matrix.from_diagonal([Complex { re: bad, im: 0 }]) fails :not_finite(_)
}

// Each entry is its own row and column.
fn numbered(rows: Size, columns: Size) -> Matrix<Complex> {
  Matrix.from_function(rows, columns, (row, column) => Complex { re: F64(row), im: F64(column) })
}

type Few = Int where 0 <= it <= 3

type Move =
  | transpose
  | conjugate
  | trim(Few, Few, Few, Few)
  | stride(Few, Few)
  | diagonal
  | set(Few, Few)

test "views of views and changes to them agree with plain lists" (moves: List<Move>) {
  original = numbered(13, 11)
  var view = copy original, model = original.to_rows(), width = 11
  for move in moves {
    height = model.size
    match move {
      :transpose => {
        view = view.transpose()
        model = List.filled_by(width, j => model.map(row => row[j]))
        width = height
      }
      :conjugate => {
        view = view.conjugate()
        model = model.map(row => row.map(x => Complex { re: x.re, im: -x.im }))
      }
      :trim(top, left, bottom, right) => if top + bottom <= height and left + right <= width {
        view = view.block(top, left, height - top - bottom, width - left - right)
        model = model[top..height - bottom].map(row => copy row[left..width - right])
        width -= left + right
      }
      :stride(down, across) => {
        view = view.strided(down + 1, across + 1)
        model = model.chunks(down + 1).map(rows => rows[0].chunks(across + 1).map(xs => xs[0]))
        width = width.ceil_div(across + 1)
      }
      :diagonal => {
        view = view.diagonal()
        model = List.filled_by(min(height, width), i => List.filled(1, model[i][i]))
        width = 1
      }
      :set(row, column) => if row < height and column < width {
        view.set(row, column, Complex { re: -1, im: 7 })
        model[row][column] = Complex { re: -1, im: 7 }
      }
    }

    expect view.to_rows() == model and view.columns() == width
    expect view.compact() == view
  }

  expect original == numbered(13, 11)
}

test "rows, columns and adjoints are views too" {
  a = numbered(2, 3)
  expect "{a.row(1)}" == "[[1+0i, 1+1i, 1+2i]]"
  expect "{a.column(2)}" == "[[0+2i], [1+2i]]"
  expect "{a.adjoint()}" == "[[0+0i, 1+0i], [0-1i, 1-1i], [0-2i, 1-2i]]"
  expect a.strided(Int.max_value(), Int.max_value()) == a.block(0, 0, 1, 1)
}

test "a view can't reach outside its matrix, even where there's storage" {
  a = numbered(4, 4).block(1, 1, 2, 2)
  expect a.block(1, 0, 2, 1) fails :out_of_range(Shape { rows: 2, columns: 2 })
  expect a.block(0, 0, 1, -1) fails :out_of_range(_)
  expect a.block(1, 1, Int.max_value(), 1) fails :out_of_range(_)
  expect a.row(-1) fails :out_of_range(_)
  expect a.column(2) fails :out_of_range(_)
}

test "a change that's refused changes nothing, and one that's made leaves views alone" {
  var a = Matrix<F64>.identity(2)
  top = a.row(0)
  expect a.set(0, 2, 5.0) fails :out_of_range(_)
  expect a.set(0, 1, F64.nan()) fails :not_finite(Position { row: 0, column: 1 })
  expect a == Matrix.identity(2)

  a.set(0, 1, 5.0)
  expect a.entries() == [1.0, 5.0, 0.0, 1.0] and top.entries() == [1.0, 0.0]
}
