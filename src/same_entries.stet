// Why no algorithm can tell a view from a copy: the two have identical grids. The rules that follow
// from that are in proved.stet.
part of matrix

// Whether two matrices have the same shape, and the same bits in each entry, however they're
// stored.
pub spec fn have_same_entries<T: Scalar>(a: Matrix<T>, b: Matrix<T>) -> Bool {
  a.rows() == b.rows() and a.columns() == b.columns() and every i in 0..a.rows() {
    every j in 0..a.columns() { identical(a.at(i, j), b.at(i, j)) }
  }
}

pub proof fn storage_is_forgotten<T: Scalar>(a: Matrix<T>, b: Matrix<T>) {
  require have_same_entries(a, b)
  claim identical(a.to_grid(), b.to_grid())
  claim identical(a.entries(), b.entries())

  entries_decide_grid(a.to_grid(), b.to_grid())
}

proof fn entries_decide_grid<T: Scalar>(left: Grid<T>, right: Grid<T>) {
  require left.rows == right.rows, left.columns == right.columns
  require every j in 0..left.columns {
    every i in 0..left.rows { identical(left.at(i, j), right.at(i, j)) }
  }

  claim identical(left, right)

  prove every j in 0..left.columns {
    every i in 0..left.rows { agree_at(left, right, i, j) }
  }

  prove every k in 0..left.entries.size { identical(left.entries[k], right.entries[k]) } by {
    has_position(k, left.rows, left.columns)
    prove agree_at(left, right, k % left.rows, k / left.rows)
  }
}

spec fn agree_at<T: Scalar>(left: Grid<T>, right: Grid<T>, i: Int, j: Int) -> Bool {
  opaque

  identical(left.entries.get(j * left.rows + i), right.entries.get(j * left.rows + i))
}

proof fn has_position(index: Int, rows: Size, columns: Size) {
  require 0 <= index < rows * columns
  claim rows > 0 and 0 <= index / rows < columns and index == index / rows * rows + index % rows
}
