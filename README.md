# linalg
Real and complex dense matrices for Stet, with strided views, LU, Cholesky, QR, Hermitian eigenvalues,
the SVD, least squares and weighted regression. Every solution comes with its backward error and a
condition estimate.

Add it to a project with `stet add PATH/TO/THIS/FOLDER local/linalg`, and then:

```stet
import local/linalg { Complex, Lu, Matrix }

fn main() {
  // Solve Ax = b. A vector is a matrix of one column.
  a = Matrix<F64>.from_rows([[4, 1], [2, 3]])
  solution = linalg.solve(a, Matrix.from_column([6.0, 8.0]))
  Console.print("{solution.x.entries()}")  // [1, 2]
  if solution.forward_error > 1e-6 { Console.print("Don't trust that: the condition is {solution.condition}.") }

  // Factor once, and solve many times.
  i = Complex { re: 0, im: 1 }
  lu = Lu(Matrix.from_rows([[Complex(2), i], [i, Complex(0)]]))
  for b in [[Complex(1), i], [i, Complex(0)]] {
    Console.print("{lu.solve(Matrix.from_column(b)).x.at(0, 0).abs()}")  // 1, and then 0
  }

  // Fit a line, using views of one table. Its columns are 1, t and y.
  table = Matrix<F64>.from_rows([[1, 1, 6], [1, 2, 5], [1, 3, 7], [1, 4, 10]])
  fit = linalg.least_squares(table.block(0, 0, 4, 2), table.column(2))
  if fit.rank < 2 { Console.print("The data don't determine the line.") }
  Console.print("y = {fit.x.at(0, 0).to_fixed(1)} + {fit.x.at(1, 0).to_fixed(1)} t")  // y = 3.5 + 1.4 t
}
```

[demo/main.stet](demo/main.stet) fits a regression, solves an AC circuit and catches a bad answer.

## Matrices
A `Matrix<T>` holds `F64` or `Complex` entries, and they're always finite. Rows and columns count
from 0, and there may be none of either. For code that takes both kinds, write `T: Scalar`.

| To | Call |
|-|-|
| Make one | `Matrix.from_rows`, `from_entries`, `from_function`, `from_column`, `from_diagonal`, `zeros`, `identity` |
| Read or change it | `rows()`, `columns()`, `shape()`, `at(i, j)`, `get(i, j)`, `entries()`, `to_rows()`, `set(i, j, value)` |
| View it | `block(row, column, rows, columns)`, `row(i)`, `column(j)`, `strided(row_step, column_step)`, `diagonal()`, `transpose()`, `conjugate()`, `adjoint()` |
| Compute | `plus`, `minus`, `scaled`, `times`, `norm_one()`, `norm_infinity()`, `norm_frobenius()` |

A view is an ordinary `Matrix` that shares storage, so it takes constant time and goes wherever a
matrix does. `set` copies shared storage first, and so never changes another matrix. `compact()`
copies a view, so that the rest of its storage can be freed.

## Decompositions
Each takes cubic time for a square matrix. Its `solve(b)` takes quadratic time for each column of b,
report included.

| Call | For | Factors | `solve` returns |
|-|-|-|-|
| `Lu(a)` | Square | `permutation()` A = `lower()` `upper()` | `Solution` |
| `Cholesky(a)` | Symmetric or Hermitian, and positive definite | A = L Lᴴ, where L is `lower()` | `Solution` |
| `Qr(a)` | Any shape. `solve` needs independent columns | A `permutation()` = `q()` `r()` | `Fit` |
| `Svd(a)` | Any shape and rank | A = `u()` diag(`values()`) `v()`ᴴ | `Fit`, with the shortest x |
| `Eigen(a)` | Symmetric or Hermitian | A = `vectors` diag(`values`) `vectors`ᴴ | |

`linalg.solve(a, b)` uses LU. `linalg.least_squares(a, b)` uses QR if the columns are independent,
and an SVD if not. When that's close, it takes the time to ask the SVD, since `Qr`'s own rank can be
too high. `linalg.eigenvalues(a)` and `linalg.singular_values(a)` skip the vectors. `Qr` and `Svd` are
thin.

On one core of a recent Xeon, a real 1000×1000 matrix takes about 0.04 s for LU, 0.08 s for a product,
0.2 s for QR, 0.6 s for `Eigen` and 1.2 s for `Svd`. A complex one takes about three times as long.
`least_squares` can take two or three times as long as `Svd` for a square matrix with dependent
columns, or a wide one with unequal columns. [test/large.stet](test/large.stet) times any size.

## Rank and units
**`least_squares` and `Qr` ignore the columns' units.** They judge the rank as if each column had
length 1, so a column of ones can sit beside Unix times, or dollars beside a rate. x is in your own
units. **`Svd` doesn't:** its rank counts the singular values of the matrix as given.

| The rank from | Counts |
|-|-|
| `least_squares` | Singular values over the tolerance times the largest, once each column has length 1 |
| `Qr` | Entries of R's diagonal over the tolerance times their own column's length |
| `Svd` | Singular values over the tolerance times the largest |

The tolerance is max(m, n) × 2.2e-16, and `Qr` and `Svd` take another as `rank_tolerance`. R's diagonal
doesn't simply fall. It falls as a fraction of each column's length, which is the sine of the angle
between that column and those before it.

- **More rows can lower the rank, and so spoil predictions,** since the tolerance grows with them. A
  quadratic in Unix time has rank 3 for 200 readings over six hours, but rank 2 for 20,000. It's then
  fitted as a line, and the standard errors give no warning. So check the rank, and subtract the starting
  time.
- **If the columns are dependent,** many x fit equally well. `least_squares` gives the shortest if no
  column is over 1,024 times as long as another, apart from columns of zeros. Otherwise it gives the one
  that's shortest once each entry is multiplied by its column's length, since the plain shortest x could
  spoil the fit.
- **A column of zeros never counts, but a column of rounding noise does.** Nothing in the numbers can
  tell it from a real column in tiny units, and it may get a huge coefficient. If you want small columns
  dropped, use `Svd`.
- **Units may be up to about 1e280 apart.** A column whose entries are all under about 1e-280 of the
  matrix's largest is judged at its given size, and so doesn't count at the default tolerance.
- **The report is on the A and b that you gave.** Units that are far apart make the condition huge, so
  `forward_error` can be infinite for a good fit. For a sharper report, use comparable units.

## Regression
`Regression(a, b, weights)` makes the sum of weight × |residual|² least, for an A of any shape and rank.
The weights are optional. It adds no intercept, so give it a column of ones if you want one.

```stet
a = Matrix<F64>.from_rows([[1, 1], [1, 2], [1, 3], [1, 4]])
regression = linalg.Regression(a, Matrix.from_column([6.0, 5.0, 7.0, 10.0]), [1.0, 2.0, 3.0, 4.0])
if regression.coefficient(1) is some(slope) and slope.standard_error is some(error) {
  Console.print("{slope.value.to_fixed(2)} ± {error.to_fixed(2)}")  // 1.80 ± 0.62
}

for prediction in regression.predict(Matrix<F64>.from_rows([[1, 5]])) {
  Console.print(prediction?.value.to_fixed(1) else "not determined")  // 11.3
}
```

`column` picks a column of b, and is 0 if it's left out of any call but `column_fit`. "The weighted
problem" is √W A and √W b, without the rows of weight 0.

| Call | Gives | None if |
|-|-|-|
| `fit()`, `column_fit(column)` | `least_squares`'s `Fit` for the weighted problem, or for one column of it | |
| `rank()`, `condition()` | That fit's | |
| `residuals(column)` | b − Ax for every row, unweighted | |
| `leverages()` | Each row's diagonal entry in the projection onto √W A's columns | |
| `degrees_of_freedom()` | The number of rows with a positive weight, less the rank | |
| `noise_level(column)` | σ, the square root of the least sum over the degrees of freedom | There are none |
| `is_determined(j)` | Whether every best fit gives coefficient j the same value | |
| `coefficient(j, column)` | An `Estimate`, which has a `value` and a `standard_error` | It isn't determined |
| `rounding_error(j, column)` | How far it may be from the exact answer, in its own units. **This can run low** | It isn't determined |
| `covariance(i, j, column)` | Their entry of σ²(AᴴWA)⁻¹ | Either isn't, or there's no σ |
| `predict(rows, column)` | An `Estimate` of ax for each new row a, with no new noise added | That row isn't determined |
| `left_out_predictions(column)` | An `Estimate` of ax for each row a of A, where x fits all of the other rows | That row has weight 0, or the others don't determine it |

An `Estimate`'s `standard_error` is none if there's no σ. A number that's too large for floats is
infinity, and costs no other. A `Fit` can't hold one, so asking for that fails with `:overflow`.

With a million rows and 20 columns, a regression takes about twice as long as `least_squares`, or three
to six times if the columns are dependent, since each dependence takes a few passes over A. A wide A has
one for each column beyond its rank, and they can take nearly half of the time. `predict`'s time
doesn't depend on the rows fitted.

**Left-out predictions** help to compare two models, or to spot a mistyped reading. A row's own entry in b
doesn't change its value beyond rounding, however far off it is. Its standard error adds no new noise, and
uses the whole regression's σ, so that all the rows are on one scale.
- The other rows don't determine a row that adds to their rank, such as the only one in its group, or one
  that fails the rule below. With no degrees of freedom, that's every row. If a row misses a rough
  dependence by 1,000 times as much as all the others together, it's held to the rule for just those others.
- Time and memory are linear in the rows. For a million random rows and 20 columns, asking takes about a
  quarter as long as making the regression, or under half if the columns are dependent.
- A row whose leverage is over 0.999 costs a few passes over A. Such rows can be about as many as the rank,
  as with groups of one row, a nearly square A, or a typo in every column. Asking then takes up to about
  five times as long as making the regression. [slow/left_out.stet](slow/left_out.stet) times those.
- **A few rarer rows each cost a regression of their own,** so at worst asking takes about as many
  regressions as the rank. For 20 such rows in a million, that's 40 s against 2 s. They are:
  - A row with an entry that's over 10,000 times as long as the rest of its column, if the columns are also
    within about 1e-4 of dependent. A weight over 1e8 times all the others together does that. Within 1e-7,
    100 times as long is enough.
  - A row with an entry that far outweighs its column, beside dependent columns. For an exact dependence,
    that starts at about m times the rest of the column, or 1e7. For a rough one it can start sooner.
  - A row without which the others are near the rank's tolerance, such as a typo of over 1e15 / √(mn) times
    the usual entry. As the columns themselves come within about 1e-11 of being dependent, that can be any
    row whose leverage is over 0.5, and there can be twice as many.
  - A row that alone misses a rough dependence, as above. With one degree of freedom, that can be any row.

**What counts as determined.** With independent columns, everything does. Otherwise the columns have
dependences, such as end − start − 60 × intercept = 0, which are found in twice the usual precision. **A
coefficient is determined if its column has no part in any of them, and a row is if it keeps them all.**
So large offsets, such as Unix times, don't hide an exact dependence.
- A row may miss by (k + 16) × 2.2e-16 of its k terms' total size. Beside Unix times, that's about 15
  microseconds. Its entries for determined coefficients can neither cause a miss nor excuse one.
- **A dependence can be rough,** as between centimetres and rounded inches, if the rank's tolerance allows
  it. Then a row may also miss by twice as much as the fitted rows do, both outright and as a share of its
  terms. So a fitted row gets a prediction, and a left-out one too if another equals it, unless it's over
  the limit of 1e-4 below, or the fit has left out something real.
- **Rounding can hide a part in a rough dependence.** Let its blur be twice the length of the fitted rows'
  misses, or up to one rounding of its terms if that's more. A row that's y times the fitted rows may miss
  by ‖y‖ × the blur, and a column has no part if its factor is that small, for the row with just a 1 there.
  So start and end times that were rounded separately can get an intercept, if the slots' length times the
  time that they span is under about 2,000 s². An exact dependence has a blur of about 1e-29.
- **No row may miss by over 1e-4 of its length,** with each column scaled to length 1, and not even a
  fitted one. Anything in a column of zeros, or in one that's under 1e-280 of the largest, is such a miss.
- **Very nearly parallel columns can cost a determined result.** That starts when they're within about
  1e-12 of parallel, like an intercept and Unix times in milliseconds that are a few apart. Subtract the
  starting time.
- If the other columns fit a copy's rounding exactly, as a line does for two lengths, that's an exact
  dependence. It can cost the intercept, and rows with other lengths.
- A row that alone shows a copy's rounding, such as the only one with a third length, may or may not get
  a left-out prediction.
- Columns that are dependent to within the rank's tolerance count as exactly dependent for `rounding_error`.

**Very uneven weights cost accuracy, and then rank.** Both are those of √W A, where the light rows can
be lost in the heavy ones' rounding. That matters when the heavy rows alone don't determine the fit.
- Weights that are 10^k apart can then cost k/2 digits, in the standard errors too. `rounding_error`
  grows to match. Beside dependent columns, weights over about 1e20 apart can make a determined
  coefficient count as undetermined.
- From about 1e31 / m² apart, the rank can fall. If it's lower than that of the same rows without
  weights, the fit has left out something real, and **no coefficient is determined.** The same goes for
  an independent column that's dropped for being under 1e-280 of the largest.
- If the two ranks are equal, the dependences are those of the unweighted rows. So a heavy row can't hide
  one.

## How far to trust an answer
| Field | In a `Solution`, in the 1-norm | In a `Fit` |
|-|-|-|
| `backward_error`: how much A and b would have to change for x to be exact. Near 1e-16 is ideal | ‖b − Ax‖ / (‖A‖‖x‖ + ‖b‖) | An **estimate**, in the Frobenius norm: Karlson and Waldén's from the SVD, and an upper bound on that from QR. It's uncertain by a few times 1e-16 |
| `condition`: how much A can magnify such a change | Hager's estimate, from two starting points | The same estimate for R, or the largest singular value over the smallest |
| `forward_error`: an estimate of x's relative error, or infinity if no digit can be trusted | About 2 × condition × backward error | Also grows with condition² × residual |

Residuals come from the original A and b, in twice the usual precision. With several columns in b,
each error is the worst column's. Errors are relative to the whole of x, so a small entry may have
fewer correct digits than a large one. A `Fit` also has the `rank` and the `residual_norms`.

**Condition estimates can run low.** They're usually within a factor of 3, but an unlucky matrix can
fool them by any amount, and above about 1e15 they only mean "nearly singular". `forward_error` is
built on them, so it's a guide and not a guarantee.

For a wide matrix, `Qr.condition()` counts all of the columns, and each call takes about as long as
factoring did. For any shape, it's at most n times the SVD's condition, beyond rounding.

**A nearly singular matrix isn't an error,** and rounding makes most singular ones look nearly
singular. So read the report.

**Element growth can spoil LU,** even for a well-conditioned matrix. That's rare, and it shows in
`backward_error` and in `Lu.growth()`. Use `Qr` if it happens. Growth could also hide that a matrix is
nearly singular. So if it's over 8√n, and large enough to disturb the condition estimate, `Lu` takes that
estimate from QR's factors, which makes it about six times as slow.

**`:singular` doesn't prove that a matrix is singular.** Growth can cancel a pivot too, or cause
`:overflow`, and then QR may work.

## Errors
Calls fail with a `linalg.Error`, which prints as a sentence. [src/error.stet](src/error.stet) describes each case.

| Cause | Cases |
|-|-|
| Shapes | `:shape_mismatch`, `:not_square`, `:ragged_row`, `:wrong_entry_count`, `:out_of_range`, `:too_large` |
| Numbers | `:not_finite`, `:factor_not_finite`, `:bad_tolerance`, `:bad_weight`, `:overflow` |
| Breakdowns | `:singular`, `:not_hermitian`, `:not_positive_definite`, `:rank_deficient` |
| Iteration | `:no_convergence`, after `max_sweeps`, which is 30 for each value by default |

A computed matrix, such as B S Bᴴ, can be refused as `:not_hermitian` for its rounding alone. If so,
average it with its adjoint: `a.plus(a.adjoint()).scaled(0.5)`.

As with a list, `at` panics outside the matrix, where `get` returns none. So does a negative size, a
step under 1, or `zeros` or `identity` with more than 2^48 entries. Any other call that would make
such a matrix fails with `:too_large`. Running out of memory ends the program, so limit any shape that
comes from outside, even one with no rows or no columns.

## What's proved, and what's only tested
**Proved,** for `F64` and `Complex` entries:
- **No call panics,** apart from the caller's mistakes just above, a panic in the caller's own closure,
  and running out of memory. A program that says `must not panic` can use the package.
- **A view gives the same results as a copy,** to the last bit, and the same errors. That covers `plus`,
  `minus`, `scaled`, the norms, every factorisation and solver, regressions and predictions. For `times` it's only tested.
- Each entry of a block, strided view, diagonal, transpose, conjugate or adjoint is the right entry of
  its matrix, and `compact` keeps them all. A block is refused exactly when it doesn't fit.
- `set` changes one entry and no other, or fails and changes nothing.
- `plus`, `minus`, `times`, and `solve` on `Lu`, `Cholesky` and `Svd`, report mismatched shapes exactly
  when they are. `Qr.solve` never accepts them. `Lu`, `Cholesky` and `Eigen` report `:not_square`
  exactly when that's so. Sums, products and solutions have the right shapes.
- **The report from a factorisation's `solve` covers every column.** No column of x has a larger
  backward error than the one reported, or in a fit, a larger forward error. The condition and rank are
  the factorisation's own. That each column's errors are measured correctly is only tested, and so are
  the reports from `least_squares` and regressions.
- **No call loops forever,** for any matrix. That covers the arithmetic, the factorisations, the solvers
  and regressions.
- The iteration in `Eigen` and `Svd` either makes its matrix diagonal or fails with `:no_convergence`.
  That it only drops entries that are too small to matter is only tested.
- Eigenvalues come in rising order. That the vectors match them, and that singular values fall, is only
  tested. `row_order` and `column_order` have each index once.
- The count behind a rank stops at the first singular value, or entry of R's diagonal, that isn't over
  the tolerance. That `Qr` and `Svd` count the right numbers, at the right tolerance, and report that
  count as their rank, is only tested.
- If `least_squares` calls the columns independent, so does `Qr(a)`, and `Qr.solve` reports
  `:rank_deficient` exactly when its rank is too low. That the ranks ignore units is only tested.
- **A row of weight 0 doesn't affect a regression's fit.** Whatever the row holds, all that the regression
  stores is the same to the last bit, apart from its residuals. That no call's answer changes, except
  for that row's own residual, and that the row could as well be left out, is only tested.
- A regression gives no coefficient or covariance, and `predict` gives no result, for what it judges to
  be undetermined. That judgement is only tested.
- The noise level is absent exactly when `degrees_of_freedom()` is 0, and so is an `Estimate`'s standard
  error. There's then no covariance. That every row of positive weight is counted is only tested.
- Left-out predictions have one place for each row of A. There's no result for a row of weight 0, or with
  no degrees of freedom, and each result has a standard error. A column that isn't there is
  `:out_of_range`. Which of the other rows get a result is only tested.
- A regression never accepts a negative or non-finite weight, or a b or weights of the wrong height.

**Checked on every call:** entries are tested as a matrix is made or changed. It's proved that no
matrix gets past that with a NaN or an infinity.

**Only tested:** all of the numerical results, that a solvable problem isn't refused, and how the time grows.
- Factors multiply back to their matrix, for generated dense, sparse, graded, low-rank, huge and tiny ones.
- Backward errors match an exactly summed residual. A fit's is compared with the optimal backward error,
  and its forward error with its formula and the real error, on answers that are really wrong.
- Norms and factors stay within a few roundings for tall matrices of repeated values, and a fit's report
  matches its real errors at a million rows.
- LU's, Cholesky's and QR's condition estimates are those that the written-out inverse gives, and are
  within a factor of 3 of the true condition when one variable repeats others.
  For any shape, QR's is near the SVD's, and never over n times it.
  Conditions and answers match known ones, such as the Hilbert matrix's and NIST's Longley regression.
- With growth of up to 2^77, LU's condition is near that of QR's inverse, and its forward error covers
  the real one.
- The tolerances for the rank and for asymmetry are tried from both sides, and `least_squares` finds the
  rank that the SVD does for columns of length 1.
- Multiplying columns by powers of two, up to 2^300 either way, changes no rank from `least_squares` or
  `Qr`, and no residual beyond rounding. Matrices of a known rank get it, and the best fit, in such units.
- A regression's fit is exactly `least_squares`'s for the weighted problem, and its other results match
  the textbook formulas for columns with known dependences. With weights up to 2^1000 apart, nothing
  that's undetermined gets a standard error.
- Beside offsets up to Unix times in milliseconds, nothing that exact dependences leave undetermined gets a
  result. Up to times in seconds, what's determined does. A rounded copy of a column changes no fitted
  row's prediction, left-out or not.
- Units up to 2^300 either way don't change what a regression calls determined, and change its standard
  errors only by their own factor. Its rounding estimates cover the real errors of exactly known fits.
- Left-out predictions match a new regression for each row, even one of very high leverage. With weights up to 2^1000 apart, a row that
  the others don't determine gets none. A typo of up to 1.7e308 in b doesn't move its own row's value.
- Every call, `times` included, gives generated views of views exactly the results of a copy.
- The iterations converge, and no report holds a NaN, with entries from 5e-324 to 1.7e308.
- Factoring and products are cubic, a solve with kept factors is quadratic for each column, a tall fit or
  regression is linear in its rows, as are its left-out predictions, and a view or a prediction for a new
  row takes constant work.
  [test/work.py](test/work.py) counts each one's work on a random matrix, and on one twice the size.
  It also holds left-out predictions to ten regressions' work, for designs with many rows of high leverage.

Times in seconds are measured by hand.
