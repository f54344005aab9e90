# Reviews

## 2027-01-06: an independent review
**Tried,** through built callers: 2.6 million exactly rank-deficient matrices; 7 million graded,
clustered and tied bands for the iterations, which all converged; 15 structured 1000×1000 matrices,
none of them slow; fits of up to 10 million rows with known answers; repeated variables; entries at both
ends of the range; and each gap that README.md and NOTES.md name.

### Bugs, worst first
All three were fixed after this review, and the weak claim below was strengthened.

1. **A repeated variable hides a nearly singular matrix.** Take the 200×200 matrix with 1 + 2^-40 on
   its diagonal, 1 at (3, 5) and (5, 3), and 0.25 elsewhere, and b = column 3 − column 7. Its condition
   is 5.7e13, by its inverse. `Cholesky` and `Lu` say 1.9e9, and `forward_error` is 4e-7 for an x that's
   off by 5e-5, so it passes the README's own test. The spec lets an estimate run low, but this isn't bad
   luck: for 100 of 100 random ridge regressions with one of 200 variables repeated, it was over 10
   times too low, and up to 30,000 times.
2. **`least_squares` can miss that columns are dependent.** `[[2, -1, -4], [-34, -37, -12], [4, 25, 32]]`
   has rank 2. For b = (1, 2, 3) the shortest best x is (−0.086, −0.005, 0.101), with residual 1.59, as
   `Svd` finds. `least_squares` gives rank 3, an x near 5e13 and residual 2.22. For Kahan's 160×160 matrix
   and b all ones, its residual is 6,817, where x = 0 leaves 12.6. `forward_error` is infinite in both.
3. **A tall fit loses digits, and its backward error can hide that.** Fit a constant to 1,000,003 values,
   the first 500,001 of them 1.1 and the rest −1.0999. Against their exact mean, QR's x has a backward
   error of 1.8e-13, and reports 1e-14, which is meant to be an upper bound within a few times 1e-16. x is
   off by 4e-9, and `forward_error` says 4e-10. With 10 million rows of a few repeated values, Q times R
   misses A by 1.5e-12, or 7,000 roundings.

### A claim that permits too much
"Never loops forever" is only proved for the matrices that get through every earlier call in
proved.stet, which are square. With an endless loop for tall matrices put in `Qr.q`, `stet prove` passes.

### For the owner to decide
The owner has since settled these. The rank now ignores the columns' units, and the rest stay as they
are, as rules in NOTES.md.

- **Should the rank ignore the columns' units?** A line through a day of readings, one a second, with
  columns 1 and the Unix time, gets rank 1 from `least_squares`, and a flat line. Its `forward_error` is
  infinite, and `Qr(a, 0.0)` finds the right line. Scaling the columns first would mend it, but would
  count a column of rounding noise as real.
- **Should running out of memory be an error?** A column of 2^22 entries times its transpose ends the
  program. Failing first would take a size limit, which the spec doesn't give.
- **Should an empty matrix's other side be limited?** `Qr` of a 0×2^50 matrix, or `to_rows` of its
  transpose, runs out of memory. A solve with it as b visits every column, and so in effect hangs. That
  could hurt a program that takes shapes from a stranger.
- **Should a step that overflows be retried at another scale?** diag(1e300, 1e290) with b = (1e-300, 1e300)
  fails with `:overflow`, though x is (0, 1e10). So does diag(1, 1e-310) with b = (0, 1e-310). It takes
  entries at the very ends of the range, and the answer is an error, never a wrong x.
- **Should `times` be more accurate than a plain loop?** A row of 10 million 0.1s times its transpose is
  off by 1e-10 of the answer.
- **Should `Qr`'s own rank be as careful as the SVD's?** It reads only R's diagonal, as its comment says,
  so `Qr.solve` accepts bug 2's matrices, with an infinite `forward_error`.
