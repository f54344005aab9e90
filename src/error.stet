// The one type that every call in the package fails with. Rows and columns count from 0.

pub data Shape { rows: Int, columns: Int }

pub Shape is Shown {
  fn text(self) -> Text { "{@rows}x{@columns}" }
}

pub data Position { row: Int, column: Int }

pub Position is Shown {
  fn text(self) -> Text { "row {@row}, column {@column}" }
}

pub type Error =
  // This row isn't as long as the first.
  | ragged_row(Int)
  // This many entries can't fill the shape.
  | wrong_entry_count(Int, Shape)
  // An entry or a view reaches outside a matrix of this shape.
  | out_of_range(Shape)
  // The caller gave a NaN or an infinity for this entry.
  | not_finite(Position)
  // The caller tried to scale a matrix by a NaN or an infinity.
  | factor_not_finite
  // The shapes of the two matrices don't suit the operation.
  | shape_mismatch(Shape, Shape)
  // The result, or a step on the way to it, is too large for an F64.
  | overflow
  // The result would have this shape, and no list can hold that many entries.
  | too_large(Shape)
  // The operation needs a square matrix.
  | not_square(Shape)
  // Elimination found only zeros to pivot on in this column. The matrix may be singular, but
  // element growth can cause this too, and then QR may work.
  | singular(Int)
  // This entry isn't the conjugate of its mirror image. For real entries, read "not symmetric".
  | not_hermitian(Position)
  // Cholesky's pivot in this column isn't above zero.
  | not_positive_definite(Int)
  // A rank tolerance is negative, or isn't finite.
  | bad_tolerance
  // QR found this rank, which is less than the number of columns, so no one answer is best.
  | rank_deficient(Int)
  // The iteration for eigenvalues or singular values hadn't finished after this many sweeps.
  | no_convergence(Int)
  // This row's weight is negative, or isn't finite.
  | bad_weight(Int)

pub Error is Shown {
  fn text(self) -> Text {
    match self {
      :ragged_row(row) => "row {row} isn't as long as row 0"
      :wrong_entry_count(count, shape) => "{count} entries don't make a {shape} matrix"
      :out_of_range(shape) => "that reaches outside the {shape} matrix"
      :not_finite(position) => "the entry at {position} isn't finite"
      :factor_not_finite => "the factor isn't finite"
      :shape_mismatch(left, right) => "a {left} matrix doesn't fit with a {right} one"
      :overflow => "a result is too large for a float"
      :too_large(shape) => "a {shape} matrix has too many entries to store"
      :not_square(shape) => "the {shape} matrix isn't square"
      :singular(column) => "column {column} has no pivot: the matrix may be singular, but element growth can cause this too, and then QR may work"
      :not_hermitian(position) => "the matrix isn't symmetric or Hermitian at {position}"
      :not_positive_definite(column) =>
        "the matrix isn't positive definite, as column {column} shows"
      :bad_tolerance => "the rank tolerance has to be finite and at least 0"
      :rank_deficient(rank) => "the columns aren't independent: the rank is {rank}"
      :no_convergence(sweeps) =>
        "the iteration didn't converge in {sweeps.with_noun("sweep", "sweeps")}"
      :bad_weight(row) => "the weight of row {row} has to be finite and at least 0"
    }
  }
}
