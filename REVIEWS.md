# Reviews

## 2027-01-06: an independent review
**Tried,** through built callers: 2.6 million exactly rank-deficient matrices; 7 million graded,
clustered and tied bands for the iterations, which all converged; 15 structured 1000×1000 matrices,
none of them slow; fits of up to 10 million rows with known answers; repeated variables; entries at both
ends of the range; and each gap that README.md and NOTES.md name.

### Bugs, worst first
All three were fixed after this review, and the weak claim below was strengthened.

1. **A repeated variable hides a nearly singular matrix.** Take the 200×200 matrix with 1 + 2^-40 on
   its diagonal, 1 at (3, 5) and (5, 3), and 0.25 elsewhere, and b = column 3 − column 7. Its condition
   is 5.7e13, by its inverse. `Cholesky` and `Lu` say 1.9e9, and `forward_error` is 4e-7 for an x that's
   off by 5e-5, so it passes the README's own test. The spec lets an estimate run low, but this isn't bad
   luck: for 100 of 100 random ridge regressions with one of 200 variables repeated, it was over 10
   times too low, and up to 30,000 times.
2. **`least_squares` can miss that columns are dependent.** `[[2, -1, -4], [-34, -37, -12], [4, 25, 32]]`
   has rank 2. For b = (1, 2, 3) the shortest best x is (−0.086, −0.005, 0.101), with residual 1.59, as
   `Svd` finds. `least_squares` gives rank 3, an x near 5e13 and residual 2.22. For Kahan's 160×160 matrix
   and b all ones, its residual is 6,817, where x = 0 leaves 12.6. `forward_error` is infinite in both.
3. **A tall fit loses digits, and its backward error can hide that.** Fit a constant to 1,000,003 values,
   the first 500,001 of them 1.1 and the rest −1.0999. Against their exact mean, QR's x has a backward
   error of 1.8e-13, and reports 1e-14, which is meant to be an upper bound within a few times 1e-16. x is
   off by 4e-9, and `forward_error` says 4e-10. With 10 million rows of a few repeated values, Q times R
   misses A by 1.5e-12, or 7,000 roundings.

### A claim that permits too much
"Never loops forever" is only proved for the matrices that get through every earlier call in
proved.stet, which are square. With an endless loop for tall matrices put in `Qr.q`, `stet prove` passes.

### For the owner to decide
The owner has since settled these. The rank now ignores the columns' units, and the rest stay as they
are, as rules in NOTES.md.

- **Should the rank ignore the columns' units?** A line through a day of readings, one a second, with
  columns 1 and the Unix time, gets rank 1 from `least_squares`, and a flat line. Its `forward_error` is
  infinite, and `Qr(a, 0.0)` finds the right line. Scaling the columns first would mend it, but would
  count a column of rounding noise as real.
- **Should running out of memory be an error?** A column of 2^22 entries times its transpose ends the
  program. Failing first would take a size limit, which the spec doesn't give.
- **Should an empty matrix's other side be limited?** `Qr` of a 0×2^50 matrix, or `to_rows` of its
  transpose, runs out of memory. A solve with it as b visits every column, and so in effect hangs. That
  could hurt a program that takes shapes from a stranger.
- **Should a step that overflows be retried at another scale?** diag(1e300, 1e290) with b = (1e-300, 1e300)
  fails with `:overflow`, though x is (0, 1e10). So does diag(1, 1e-310) with b = (0, 1e-310). It takes
  entries at the very ends of the range, and the answer is an error, never a wrong x.
- **Should `times` be more accurate than a plain loop?** A row of 10 million 0.1s times its transpose is
  off by 1e-10 of the answer.
- **Should `Qr`'s own rank be as careful as the SVD's?** It reads only R's diagonal, as its comment says,
  so `Qr.solve` accepts bug 2's matrices, with an infinite `forward_error`.

## 2027-01-06: a second review, of regressions
**Tried,** through a built caller: 40,000 small regressions against exact fractions, with ties, dependent
columns, far-apart units, uneven rows and weights, and Unix times; 20,000 real and complex ones with a typo
of up to 1e308 in b, against a refit; rounded copies of columns, in up to 100,000 rows; one model coded
in two ways; and the gaps that README.md names for regressions. Rule 14 held throughout. Of the 40,000,
only those with Unix times got the rank or what's determined wrong. LU, Cholesky and `Eigen` were only read.

### Bugs, worst first
All three have since been fixed. Rows count from 0.

1. **An undetermined coefficient and prediction get standard errors.** Take four one-minute slots, with
   an intercept and their start and end in Unix seconds. With T = 1,700,000,000, row i is
   (1, T + 60i, T + 60i + 60), and b is (6, 5, 7, 10). Every entry is exact.
   - **Right:** no coefficient is determined, since adding any multiple of (60, 1, −1) to x fits just as
     well. Nor is a two-minute slot, (1, T, T + 120). Rule 10 forbids their standard errors. The row
     (1, 0, 60) is determined. With T = 0, the program gets all of this right.
   - **Seen:** the intercept is −39,666,662 ± 18,362,100, with a `rounding_error` of 1.9. The two-minute
     slot gets 5.6 ± 0.97, and (1, 0, 60) gets none. A whole day of one-second slots gets an intercept too.
     README.md's allowance for rounding seems to permit this, but rule 10 doesn't.
2. **Ordinary fitted rows get no prediction, left-out or not, when one column is a rounded copy of
   another.** Take 1,000 rows of (1, centimetres, inches). Row i has c = i mod 200 + 1, then c / 2.54 to 14
   significant digits, as a file might hold it, and b = i mod 7. The rank is 2.
   - **Right:** every row gets both. A fitted row is a combination of the fitted rows, and here it has four
     exact copies among the others. Row 26, (1, 27, 10.629921259843), has leverage 0.003. Left out, it
     should get 2.9939 ± 0.1026, as it does without the inches.
   - **Seen:** it and its copies get none, from `left_out_predictions` and from `predict`. With 12 digits
     and 10,000 rows, 750 get none. Plain arithmetic does it too: of 10,000 rows (1, d, (i + d) − i), with
     d = (i mod 97 + 1) / 10, 1,002 get none. Two models would then be compared on different rows.
3. **Left-out predictions can take over ten minutes where the regression takes seconds.** README.md warns
   that a row can cost a regression of its own, but a common design has many such rows. Take 20,000 rows in
   300 groups, where groups 1 to 150 have one row each. The columns are an intercept and groups 1 to 299,
   in sum coding: a row has 1 in its group's column, and a row of group 0 has −1 in all of them.
   - **Right:** seconds. With 0 in place of each −1, it's the same model, and asking takes 0.2 s.
   - **Seen:** 694 s, against 2.6 s to make the regression. A random normal 1001×1000 matrix took 808 s,
     against 1.0 s. Both were timed beside other work, on four cores.

### Claims that permit too much
`stet prove` passes with all four of these slips put in at once. README.md now says just what's proved.
- `Regression.condition` adds in the residuals, so that a row of weight 0 changes it.
- A regression drops every row whose weight is 0.5 or less.
- `least_squares` reports on just the first column of b.
- `Svd` never reports a rank over 1.

### For the owner to decide
The owner has since settled these. They stay as they are, and README.md gives the limits.

- **Should more rows be able to lower the rank, and leave a confident wrong prediction?** Fit (1, t, t²)
  to 20,000 readings, with t = T + i and b = ((i − 10,000) / 2,000)². The rank is 2, and the middle reading,
  which is 0, is predicted as 8.33 ± 0.05. With just every 101st reading, the rank is 3 and it's −0.0002.
  That follows from rule 13 and a tolerance that grows with the rows, but the `Estimate` gives no warning.
- **Should a determined coefficient be refused when columns are nearly parallel?** For the six rows
  (1, i mod 2, 1 − i mod 2, 1000T + i) and b = (6, 5, 7, 10, 3, 6), the slope is −0.25 ± 0.67, but gets none.
- **Should a heavy row's place matter?** Fit a line to t = (1, 2, 3, 4) and b = (6, 5, 7, 10). With a weight of
  1e26 on the first row, the slope is right to the last digit. With it on the last, it's 1.7891 for 1.7857.
  README.md allows that, and `rounding_error` covers it. But predictions are off too, and have no such warning.

## 2027-01-06: a third review, of square, complex and wide problems
**Tried,** through built callers of the added package:
- 68,000 small real and complex problems for the five decompositions and `least_squares`, a third of them
  mostly near the ends of the range. Factors were multiplied back, and reports compared with 90-digit answers.
- 15 million small, exactly rank-deficient matrices, real and complex. None got too high a rank.
- 11 structured 900×900 matrices, real and complex; a 20×1,000,000 fit and regression; 20,000 columns of b;
  100,000 calls of `set`; 300 tasks sharing one `Lu`; and a million complex quotients and roots. All were fine.
- 7,000 regressions against 150-digit answers: complex, wide, two-way, age-period-cohort and spline designs.
  The rank and what's determined were always right. A few splines missed by over 1e-5, but
  `rounding_error` covered every coefficient.
- The gaps that README.md and NOTES.md name for growth, asymmetry, wide fits and high leverage.

The second review's bugs are still open, and weren't tried again.

### Bugs, worst first
Both have since been fixed. Rows and columns count from 0. Neither bug is likely in everyday use.

1. **Element growth can hide a nearly singular matrix, so a wrong x gets a good report.** Take a 60×60
   matrix. Its first 58 columns have 1 on the diagonal, −0.9 below it and 0 above it. In row i, the last
   two hold i + 1 and (i + 1) / 10, which is one variable in two units. b is 57 zeros, and then
   (10, −9, −8.999999999).
   - **Right:** an infinite `forward_error`, as `least_squares` gives, since the condition is 5.6e18, by
     the inverse. In exact fractions of these floats, x ends in (10, 2.8e5, −2.8e6).
   - **Seen:** `Lu` gives an x that ends in (10, −2e-10, 2e-9), with a condition of 28,304, a backward error
     of 9e-14 and a `forward_error` of 5e-9, so it passes README.md's own test. With column 0 as b, the
     errors are 0 and 6e-12, though NOTES.md says that such an answer "still isn't called trustworthy".
     The spec lets an estimate run low, but this one is 2e14 times too low, and 3e12 times at 50×50.
     README.md says that growth shows in `backward_error`. Here it shows only in `Lu.growth()`, which is
     5e14, and which a caller of `linalg.solve` never sees.
2. **`Qr.condition()` can be too high by any amount for a wide matrix.** Take
   `[[1, 0, 1e6, 0], [0, 1, 0, 1e6]]`, which is its own R.
   - **Right:** about 1, as `Svd` and `least_squares` say, since the rows are at right angles and equally
     long. The method's comment puts it within a factor of n of that, and only warns that it can run low.
   - **Seen:** 1,000,000. With the two large columns first, it's 1. For `[[1e-20, 1]]` it's 1e20.

### For the owner to decide
The owner has since settled these. The message for a breakdown has changed, outliers in A are now quick,
and the rest stay as they are.

- **Should `linalg.solve` call a well-conditioned matrix singular?** Take the 200×200 identity, as 2×2
  blocks. Put `[[-1, -0.5], [-0.5, -1]]` in each block just below the diagonal, and an identity in the top
  right one, as multiple shooting does for a boundary-value problem. Its condition is 5.6, and `Qr` solves
  it. `linalg.solve` fails with "the matrix is singular: column 199 has no pivot". The spec allows a
  breakdown, but the message is false, and README.md doesn't say that growth can end this way.
- **Should a caller be able to loosen the test for symmetry?** Let B be `[[1, 2, -3], [1, -2, 1]]`, and S the
  correlations `[[1, 0.99, 0.98], [0.99, 1, 0.99], [0.98, 0.99, 1]]`. `Cholesky` and `Eigen` both refuse
  B S Bᵀ, as `times` makes it, with `:not_hermitian`. Its two entries of −0.04 are 9e-16 apart. That follows
  NOTES.md, but `Eigen` refused 39 of 81 such covariances of contrasts.
- **Should a wide fit's report warn of a column of rounding noise?** For the one row (cos 0°, cos 60°, cos 90°)
  and b = 1, `least_squares` gives (0.33, 0.67, 5.4e15), where `Svd` gives (0.8, 0.4, 0). README.md warns of
  the huge coefficient, and NOTES.md allows the report: a condition of 1 and a `forward_error` of 2e-16.
- **Should the ticket's time for left-out predictions hold with outliers in A?** Take a million random normal
  rows of 20 columns, and mistype one entry of each column as 999,999, each in a different row. Asking takes
  38 s, against 2.1 s to make the regression. With Cauchy entries and no typos, asking was the slower in two
  of six draws. README.md names this cost, and it belongs with the second review's bug 3.
