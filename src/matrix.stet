// The matrix type. Its entries are always finite, since they're checked on the way in.
part arithmetic, same_entries, views

import ./error { Error, Position, Shape }
import ./grid { Grid, check_size, max_entries }
import ./kernels
import ./layout { Layout }
import ./scalar { Scalar }
import ./tiles { Panel, add_product, panel_depth, tile_columns, tile_rows }

// A matrix is a value, so changing one never changes another. Copies and views share their storage
// until one of them is changed.
pub type Matrix<T: Scalar> { storage: Frozen<List<T>>, layout: Layout, is_conjugated: Bool = false }
  where storage.size == layout.capacity
  claim every entry in @storage.value { entry.has_finite_parts() }

// Matrices are equal if they have the same shape and entries, however those are stored.
pub Matrix<T> is Equal {
  fn equals(self, other: Self) -> Bool {
    @shape() == other.shape() and @entries() == other.entries()
  }
}

pub Matrix<T: Scalar + Shown> is Shown {
  fn text(self) -> Text { "{@to_rows()}" }
}

// Makes a matrix from its entries, listed row after row.
pub fn Matrix.from_entries(rows: Size, columns: Size, take entries: List<T>) -> Matrix<T>
    fails Error {
  claim succeeds == (entries.size == rows * columns and entries.all(x => x.has_finite_parts()))
  claim if succeeds { result.rows() == rows and result.columns() == columns }
  claim if succeeds {
    every row in 0..rows {
      every column in 0..columns {
        identical(result.at(row, column), entries[row * columns + column])
      }
    }
  }

  if rows.checked_mul(columns) != entries.size {
    fail :wrong_entry_count(entries.size, Shape { rows, columns })
  }

  if entries.find_where(x => not x.has_finite_parts()) is some(index) {
    fail :not_finite(Position { row: index / columns, column: index % columns })
  }

  Matrix { storage: Frozen.of(entries), layout: Layout.by_rows(rows, columns) }
}

pub fn Matrix.from_rows(rows: [List<T>]) -> Matrix<T> fails Error {
  columns = rows.first()?.size else 0
  if rows.find_where(row => row.size != columns) is some(index) { fail :ragged_row(index) }
  Matrix.from_entries(rows.size, columns, rows.flatten())
}

// Makes a matrix whose entries are `entry(row, column)`.
pub inline fn Matrix.from_function(rows: Size, columns: Size, entry: fn(Int, Int) -> T) -> Matrix<T>
    fails Error {
  check_size(rows, columns)
  entries = List.filled_by(rows * columns, index => entry(index / columns, index % columns))
  Matrix.from_entries(rows, columns, entries)
}

// Makes a matrix of one column, such as a right-hand side.
pub fn Matrix.from_column(entries: [T]) -> Matrix<T> fails Error {
  Matrix.from_entries(entries.size, 1, copy entries)
}

// Makes a square matrix with these entries on its diagonal, and zeros elsewhere.
pub fn Matrix.from_diagonal(entries: [T]) -> Matrix<T> fails Error {
  Matrix.from_function(entries.size, entries.size, (i, j) => if i == j { entries[i] } else { T(0) })
}

pub fn Matrix.zeros(rows: Size, columns: Size) -> Matrix<T> {
  require rows * columns <= max_entries

  Matrix {
    storage: Frozen.of(List.filled(rows * columns, T(0))),
    layout: Layout.by_rows(rows, columns),
  }
}

pub fn Matrix.identity(size: Size) -> Matrix<T> {
  require size * size <= max_entries

  var entries = List.filled(size * size, T(0))
  for i in 0..size { entries[i * size + i] = T(1) }
  Matrix { storage: Frozen.of(entries), layout: Layout.by_rows(size, size) }
}

pub fn Matrix.rows(self) -> Size { @layout.rows }

pub fn Matrix.columns(self) -> Size { @layout.columns }

pub fn Matrix.shape(self) -> Shape { Shape { rows: @rows(), columns: @columns() } }

// Returns an entry, and panics if there's no such row or column, as indexing a list does.
pub fn Matrix.at(self, row: Int, column: Int) -> T {
  require 0 <= row < @rows(), 0 <= column < @columns()
  claim result.has_finite_parts()
  claim result.real().is_finite() and result.imaginary().is_finite()
  claim never panics

  stored = @storage[@layout.index(row, column)]
  if @is_conjugated { stored.conj() } else { stored }
}

// Returns an entry, or none if there's no such row or column.
pub fn Matrix.get(self, row: Int, column: Int) -> T? {
  if @layout.has(row, column) { @at(row, column) } else { none }
}

// Returns a copy of the entries, row after row.
pub fn Matrix.entries(self) -> List<T> {
  claim result.size == @rows() * @columns()

  List.filled_by(@rows() * @columns(), index => @at(index / @columns(), index % @columns()))
}

pub fn Matrix.to_rows(self) -> List<List<T>> {
  List.filled_by(@rows(), row => List.filled_by(@columns(), column => @at(row, column)))
}

// Returns a copy with storage of its own. A small view keeps all of a large matrix in memory, and
// this lets it go.
pub fn Matrix.compact(self) -> Matrix<T> {
  claim result.rows() == @rows() and result.columns() == @columns()
  claim every i in 0..@rows() {
    every j in 0..@columns() { identical(result.at(i, j), @at(i, j)) }
  }

  Matrix { storage: Frozen.of(@entries()), layout: Layout.by_rows(@rows(), @columns()) }
}

// Changes one entry. The first change to a view, or to a matrix that shares its storage, copies it.
pub fn Matrix.set(edit self, row: Int, column: Int, value: T) fails Error {
  claim succeeds == ((old self).get(row, column) is not none and value.has_finite_parts())
  claim if succeeds { identical(@at(row, column), value) } else { identical(self, old self) }
  claim @shape() == (old self).shape()
  claim every i in 0..@rows() {
    every j in 0..@columns() {
      (i == row and j == column) or identical(@at(i, j), (old self).at(i, j))
    }
  }

  if not @layout.has(row, column) { fail :out_of_range(@shape()) }
  if not value.has_finite_parts() { fail :not_finite(Position { row, column }) }
  if not @is_compact() { self = @compact() }

  index = @layout.index(row, column)
  @storage.edit_value(entries => { entries[index] = value })
}

fn Matrix.is_compact(self) -> Bool {
  @layout == Layout.by_rows(@rows(), @columns()) and not @is_conjugated
}
