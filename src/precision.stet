// The limits of double precision that several algorithms share. The rank's tolerance is in
// rank.stet.

// The most that rounding changes a number, relative to its size.
internal const unit_roundoff = F64.epsilon() / 2.0

// Each algorithm scales its matrix to about 1, so a column that's smaller than this can count as
// zero. Working with it would divide by numbers that have lost their digits to underflow.
internal const negligible = 1e-280

// How many roundings a factorisation may cost, beyond one for each column.
const roundings = 16.0

// How far factors may be from their matrix, relative to its size. This doesn't grow with the rows,
// as the rank's tolerance does, since the factors' errors don't.
internal fn factor_rounding(columns: Size) -> F64 { (roundings + F64(columns)) * F64.epsilon() }
