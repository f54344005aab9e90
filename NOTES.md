# Notes

## Open questions about the spec
- **Which floats?** The spec says "real or complex floating-point entries". Entries are `F64`, or a
  `Complex` made of two. There's no single precision.
- **Is a nearly singular matrix a breakdown?** Taken as no. LU fails only on a pivot that is exactly
  zero, and otherwise answers with a huge condition estimate.
- **Is a matrix that's too large a wrong shape?** Taken as yes if no list could hold it, which is over
  2^48 entries, and that's `:too_large`. One that only exceeds this machine's memory ends the program.
- **Should the rank ignore the columns' units?** Taken as no, so `least_squares` can drop a column
  that only has a large offset, such as Unix times. REVIEWS.md has an example, and the smaller questions
  from that review.

## What must always hold
1. Multiplying the factors back together gives my matrix, up to rounding (times the growth, in LU).
2. A view gives me the same results as a copy of its entries.
3. The backward error is that of the answer that I was handed, against the matrix and right-hand
   side that I gave. A bad answer never comes with a good backward error.
4. Every solution tells me how sensitive it is, and the documentation warns me that this can run low.
5. Wrong shapes, NaNs, infinities, breakdowns and failure to converge come back as errors, and never
   as a crash, a hang or a matrix of nonsense.
6. Factoring a square matrix takes cubic time, and I can reuse the factors for as many right-hand
   sides as I like, in quadratic time for each.

## Other rules that a user would notice
- Cholesky and Eigen accept an entry that differs from its mirror image's conjugate by up to
  8 × n × epsilon, relative to the geometric mean of the largest entries in their two columns. They
  then factor the lower triangle, but the backward error is against the whole matrix. For this, a
  complex number's size is the larger of its two parts.
- An answer that's too large for floats is `:overflow`. One that's too small becomes zero, and its
  backward error says so. With entries at the very ends of the range, a step on the way can be
  `:overflow` though the answer would fit.
- Norms, factors and reports don't lose accuracy as rows are added. But `times` adds its terms in the
  plain order, so its error can grow with their number.
- A factorisation can solve even if a factor or a singular value is too large for floats. Only asking
  for that factor fails.
- A norm, a residual norm or a condition that's too large for floats is infinity, and not an error.
- QR, Eigen and the SVD may treat what's under 1e-280 of the largest entry as zero.
- A fit's condition counts the directions that its rank left out, so it's huge or infinite for a
  rank-deficient matrix, though x is still the shortest answer at that rank.
- `least_squares` reports the rank that `Svd` would, unless QR's condition estimate runs very low.
- `forward_error` takes the backward error to be at least one rounding, so an exact answer to a
  nearly singular system still isn't called trustworthy.
- A matrix with no entries has condition 1, and a zero matrix has an infinite one.
- A matrix with no entries is added, multiplied, measured or given to `Svd` at once, however long its
  other side is. But `Qr` lists its columns, `to_rows` lists its rows, and a solve visits each of
  b's columns, so a huge side can still exhaust memory or time in those.
- `Qr.solve` reports `:rank_deficient` before it looks at b's shape, and `linalg.solve` reports a
  breakdown before it does.
- A factorisation keeps a copy of its matrix for the reports, so it takes about twice the memory of
  its factors.
