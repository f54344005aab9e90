// The terms in which claims limit `cost.steps()`. A step is about one pass of a loop, so the limits
// show how the time grows, and their constants are generous. Each side counts one extra, to cover
// the work on a matrix that has no entries.

// Quadratic for a square matrix: one pass over its entries.
pub spec fn area(rows: Int, columns: Int) -> Int { (rows + 1) * (columns + 1) }

// Cubic for a square matrix: one pass over its entries for each one on its diagonal.
pub spec fn volume(rows: Int, columns: Int) -> Int {
  (min(rows, columns) + 1) * area(rows, columns)
}
