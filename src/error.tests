fn message(error: Error) -> Text { "{error}" }

const wide = Shape { rows: 2, columns: 3 }
const corner = Position { row: 1, column: 0 }

test message {
  :ragged_row(2)                                       => "row 2 isn't as long as row 0"
  :wrong_entry_count(5, wide)                          => "5 entries don't make a 2x3 matrix"
  :out_of_range(wide)                                  => "that reaches outside the 2x3 matrix"
  :not_finite(corner)                                  => "the entry at row 1, column 0 isn't finite"
  :shape_mismatch(wide, Shape { rows: 4, columns: 1 }) => "a 2x3 matrix doesn't fit with a 4x1 one"
  :not_square(wide)                                    => "the 2x3 matrix isn't square"
  :too_large(wide)                                     => "a 2x3 matrix has too many entries to store"
  :singular(1)                                         => "column 1 has no pivot: the matrix may be singular, but element growth can cause this too, and then QR may work"
  :not_hermitian(corner)                               => "the matrix isn't symmetric or Hermitian at row 1, column 0"
  :rank_deficient(1)                                   => "the columns aren't independent: the rank is 1"
  :no_convergence(60)                                  => "the iteration didn't converge in 60 sweeps"
  :bad_weight(2)                                       => "the weight of row 2 has to be finite and at least 0"
}
