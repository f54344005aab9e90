# Notes

## What must always hold
1. Multiplying the factors back together gives my matrix, up to rounding (times the growth, in LU).
2. A view gives me the same results as a copy of its entries.
3. The backward error is that of the answer that I was handed, against the matrix and right-hand
   side that I gave. A bad answer never comes with a good backward error, and element growth never
   makes one look trustworthy.
4. Every solution tells me how sensitive it is, and the documentation warns me that this can run low.
5. Wrong shapes, NaNs, infinities, breakdowns and failure to converge come back as errors, and never
   as a crash, a hang or a matrix of nonsense.
6. Factoring a square matrix takes cubic time, and I can reuse the factors for as many right-hand
   sides as I like, in quadratic time for each.
7. My columns' units don't matter. For a matrix of ordinary numbers, multiplying columns by powers of
   two, from 2^-300 to 2^300, changes neither the rank that `least_squares` or `Qr` finds, nor what a
   regression calls determined. Beyond rounding, it doesn't change the residual, and it only divides each
   determined coefficient, and its errors, by its column's factor.
8. `least_squares` finds columns that really are dependent, in any such units. If it calls them
   independent, I can keep a `Qr` and solve with it. A regression has the same rank, and the same limit
   on how far apart the units may be.
9. A coefficient or prediction that the data don't determine never comes with a standard error,
   even beside large offsets such as Unix times.
10. In a regression, a row of weight 0 changes no other result, whatever finite numbers it holds.
11. Beyond rounding, a row's own entry in b doesn't change its left-out value.
12. Adding a column that repeats another but for rounding, and leaves the rank as it was, costs no
    ordinary fitted row its predictions.

## Other rules that a user would notice
### Errors
- LU calls a matrix singular only if a pivot is exactly zero.
- Cholesky and Eigen accept an entry that differs from its mirror image's conjugate by up to
  8 × n × epsilon, relative to the geometric mean of the largest entries in their two columns. They
  then factor the lower triangle, but the backward error is against the whole matrix. For this, a
  complex number's size is the larger of its two parts.
- `Qr.solve` reports `:rank_deficient` before it looks at b's shape, and `linalg.solve` reports a
  breakdown before it does.
- A bad weight's error names the first such row. A weight of −0 is 0. The wrong number of weights is
  `:shape_mismatch`, and a coefficient or a column of b that isn't there is `:out_of_range`.

### Very large and very small numbers
- A solver's answer that's too large for floats is `:overflow`. One that's too small becomes zero, and
  its backward error says so. With entries at the very ends of the range, a step on the way can be
  `:overflow` though the answer would fit.
- A factorisation can solve even if a factor or a singular value is too large for floats. Only asking
  for that factor fails.
- A norm, a residual norm or a condition that's too large for floats is infinity, and not an error.
- QR, Eigen and the SVD may treat what's under 1e-280 of the largest entry as zero.
- A regression's weighted problem needn't fit in floats itself. Its `fit()` overflows only if a
  coefficient does, and not for a step on the way. Its residuals and predictions use each coefficient as
  it was found, even if it's then too large or too small for floats. One that's too large has an infinite
  rounding estimate.

### Accuracy, rank and reports
- Norms, factors and reports don't lose accuracy as rows are added. But `times` adds its terms in the
  plain order, so its error can grow with their number.
- `least_squares` can find too high a rank if QR's condition estimate runs very low. Within a rounding
  or two of the tolerance, it may take the lower rank. Where `Qr`'s own rank is too high, its report
  warns of it with a large `forward_error`.
- The shortest x for dependent columns of unequal lengths can have terms that cancel, which can cost the
  fit up to three digits.
- A fit's condition counts the directions that its rank left out, so it's huge or infinite for a
  rank-deficient matrix, though x still fits as well as any can at that rank. A zero matrix's is
  infinite, and a matrix with no entries has condition 1.
- `forward_error` takes the backward error to be at least one rounding, so an exact answer to a
  nearly singular system still isn't called trustworthy.
- For a wide matrix whose columns are over 1,024 times apart, `forward_error` is about the distance to
  the nearest x that fits best, which needn't be the one that README.md's rule picks.
- A regression's noise level leaves out what x's own rounding adds to the residual, so for an almost
  exact fit it can be lower than `residual_norms` suggests.
- A new row of zeros is always determined, even if no coefficient is.

### Time and memory
- A matrix with no entries is added, multiplied, measured or given to `Svd` at once, however long its
  other side is. But `Qr` lists its columns, `to_rows` lists its rows, a solve visits each of b's
  columns, and a regression lists both sides, so a huge side can exhaust memory or time in those.
- A factorisation keeps a copy of its matrix for the reports, so it takes about twice the memory of
  its factors. A regression holds about twice the memory of A. With dependent columns it holds more,
  which for a wide A can be twice A's memory again.
