// Views. Each takes constant time, and returns an ordinary matrix that shares this one's storage.
part of matrix

// How far apart the rows or columns of a strided view are.
pub type Step = Int where it >= 1

pub fn Matrix.transpose(self) -> Matrix<T> {
  claim result.rows() == @columns() and result.columns() == @rows()
  claim every i in 0..@rows() {
    every j in 0..@columns() { identical(result.at(j, i), @at(i, j)) }
  }

  Matrix { ..self, layout: @layout.transposed() }
}

// The complex conjugate of each entry.
pub fn Matrix.conjugate(self) -> Matrix<T> {
  claim result.rows() == @rows() and result.columns() == @columns()
  claim every i in 0..@rows() {
    every j in 0..@columns() { result.at(i, j) == @at(i, j).conj() }
  }

  Matrix { ..self, is_conjugated: not @is_conjugated }
}

// The conjugate transpose, which for a real matrix is just the transpose.
pub fn Matrix.adjoint(self) -> Matrix<T> {
  claim result.rows() == @columns() and result.columns() == @rows()
  claim every i in 0..@rows() {
    every j in 0..@columns() { result.at(j, i) == @at(i, j).conj() }
  }

  @transpose().conjugate()
}

// The block of `rows` by `columns` entries whose top left corner is at `row` and `column`.
pub fn Matrix.block(self, row: Int, column: Int, rows: Int, columns: Int) -> Matrix<T> fails Error {
  claim succeeds
    == (min(row, column) >= 0
      and min(rows, columns) >= 0
      and row + rows <= @rows()
      and column + columns <= @columns())
  claim if succeeds { result.rows() == rows and result.columns() == columns }
  claim if succeeds {
    every i in 0..rows {
      every j in 0..columns { identical(result.at(i, j), @at(row + i, column + j)) }
    }
  }

  if not @layout.has_block(row, column, rows, columns) { fail :out_of_range(@shape()) }
  Matrix { ..self, layout: @layout.block(row, column, rows, columns) }
}

pub fn Matrix.row(self, row: Int) -> Matrix<T> fails Error { @block(row, 0, 1, @columns()) }

pub fn Matrix.column(self, column: Int) -> Matrix<T> fails Error { @block(0, column, @rows(), 1) }

// Every `row_step`th row and every `column_step`th column, starting with the first of each.
pub fn Matrix.strided(self, row_step: Step, column_step: Step) -> Matrix<T> {
  claim result.rows() == @rows().ceil_div(row_step)
  claim result.columns() == @columns().ceil_div(column_step)
  claim every i in 0..result.rows() {
    every j in 0..result.columns() {
      identical(result.at(i, j), @at(i * row_step, j * column_step))
    }
  }

  layout = @layout.every_nth_row(row_step).transposed().every_nth_row(column_step).transposed()
  Matrix { ..self, layout }
}

// The diagonal, as one column.
pub fn Matrix.diagonal(self) -> Matrix<T> {
  claim result.rows() == min(@rows(), @columns()) and result.columns() == 1
  claim every i in 0..result.rows() { identical(result.at(i, 0), @at(i, i)) }

  Matrix { ..self, layout: @layout.diagonal() }
}
