// The lengths of a factored matrix's columns, which take a row out of the caller's units.
import ./qr { Qr }
import ./scalar { Scalar }
import ./scaling { Exponent, Scaled, ScaledRow, Split, split }

// They're in the given order, and each number is near 1. A column that's zero or negligible has
// none.
internal data Lengths { of_columns: List<Scaled<F64>?> }
  where of_columns.all(known => if known is some(length) { -3300 <= length.exponent <= 3300 })

// Column j was divided by 2^shifts[j] before it was factored.
internal fn Lengths.new<T: Scalar>(qr: Qr<T>, shifts: [Exponent]) -> Lengths {
  require shifts.size == qr.shape().columns
  claim result.of_columns.size == shifts.size

  var of_columns = List<Scaled<F64>?>.filled(shifts.size, none)
  for j, given_j in qr.column_order {
    length = qr.lengths[j] else continue
    Scaled { number, exponent } = split(length)
    of_columns[given_j] = Scaled {
      number,
      exponent: exponent + qr.original.exponent + shifts[given_j],
    }
  }

  Lengths { of_columns }
}

// The conjugate of the row, with each entry divided by its column's length. The largest entry is
// near 1. It's none if the row has anything, however small, in a column with no length.
internal fn Lengths.balance<T: Scalar>(self, row: [Split<T>]) -> ScaledRow<T>? {
  require row.size == @of_columns.size
  claim if result is some(balanced) { balanced.entries.size == row.size }

  top = scaling.top_exponent(row.size, j => {
    if row[j].number == 0 { return none }
    row[j].exponent - (try @of_columns[j]).exponent
  }) else 0

  var entries = List.filled(row.size, T(0))
  for j, entry in row {
    if @of_columns[j] is some(length) {
      quotient = entry.number.conj() / length.number
      entries[j] = quotient.times_power_of_two(entry.exponent - length.exponent - top)
    } else if entry.number != 0 {
      return none
    }
  }

  ScaledRow { entries, exponent: top }
}

// Turns coefficients for columns of length 1 into those for the columns as they are.
internal fn Lengths.unbalanced<T: Scalar>(self, terms: [T]) -> List<T> {
  require terms.size == @of_columns.size
  claim result.size == terms.size

  List.filled_by(terms.size, j => {
    length = @of_columns[j] else return T(0)
    (terms[j] / length.number).times_power_of_two(-length.exponent)
  })
}
