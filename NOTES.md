# Notes

## Open questions about the spec
- **Which floats?** The spec says "real or complex floating-point entries". Entries are `F64`, or a
  `Complex` made of two. There's no single precision.
- **Is a nearly singular matrix a breakdown?** Taken as no. LU fails only on a pivot that is exactly
  zero, and otherwise answers with a huge condition estimate.

## What must always hold
1. Multiplying the factors back together gives my matrix, up to rounding (times the growth, in LU).
2. A view gives me the same results as a copy of its entries.
3. The backward error is that of the answer that I was handed, against the matrix and right-hand
   side that I gave. A bad answer never comes with a good backward error.
4. Every solution tells me how sensitive it is, and the documentation warns me that this can run low.
5. Wrong shapes, NaNs, infinities, breakdowns and failure to converge come back as errors, and never
   as a crash, a hang or a matrix of nonsense.
6. Factoring a square matrix takes cubic time, and I can reuse the factors for as many right-hand
   sides as I like, in quadratic time for each.
