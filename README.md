# linalg
This Stet package solves linear systems and fits regressions, and tells you how far to trust each
answer. It works on dense matrices of real or complex numbers. It also has matrix arithmetic, and the LU,
Cholesky, QR, eigenvalue and singular value decompositions.

Add it to your project with `stet add PATH/TO/THIS/FOLDER local/linalg`. Each example here is a whole
program, and is followed by what it prints. [demo/main.stet](demo/main.stet) has a longer one, which fits a
curve, solves an AC circuit and catches a bad answer.

## Solving a system
`linalg.solve(a, b)` finds the x for which Ax = b, where A is square. A vector is a matrix of one column.
To solve with the same A many times, factor it once with `Lu`.

```stet
import local/linalg { Complex, Lu, Matrix }

fn main() {
  a = Matrix<F64>.from_rows([[4, 1], [2, 3]])
  solution = linalg.solve(a, Matrix.from_column([6.0, 8.0]))
  Console.print("x = {solution.x.entries()}")
  if solution.forward_error > 1e-6 {
    Console.print("Don't trust that: the condition is {solution.condition}.")
  }

  // Factor a complex matrix once, and solve with it twice.
  i = Complex { re: 0, im: 1 }
  lu = Lu(Matrix.from_rows([[Complex(2), i], [i, Complex(0)]]))
  for b in [[Complex(1), i], [i, Complex(0)]] {
    first = lu.solve(Matrix.from_column(b)).x.at(0, 0)
    Console.print("The first unknown has size {first.abs()}.")
  }
}
```
```text
x = [1, 2]
The first unknown has size 1.
The first unknown has size 0.
```

If A isn't square, `linalg.least_squares(a, b)` finds the x that brings Ax nearest to b. Check the fit's
`rank`, which is the number of independent columns. If it's lower than the number of columns, many x fit
equally well.

```stet
import local/linalg { Matrix }

fn main() {
  // The table's columns are 1, t and y.
  table = Matrix<F64>.from_rows([[1, 1, 6], [1, 2, 5], [1, 3, 7], [1, 4, 10]])
  fit = linalg.least_squares(table.block(0, 0, 4, 2), table.column(2))
  if fit.rank < 2 { Console.print("The data don't determine the line.") }
  Console.print("y = {fit.x.at(0, 0).to_fixed(1)} + {fit.x.at(1, 0).to_fixed(1)} t")
}
```
```text
y = 3.5 + 1.4 t
```

## Reading a report
`solve` returns a `Solution`, and `least_squares` returns a `Fit`. Beside x, both have three numbers.
- **`forward_error` is the one to look at first.** It estimates x's relative error, so 1e-10 means about ten
  good digits. It's infinity if no digit can be trusted.
- **`backward_error` says how well the problem was solved.** It's how much A and b would have to change for
  x to be exact, relative to their size. Near 1e-16 is ideal.
- **`condition` says how sensitive the problem is.** It estimates how much such a change can be magnified
  in x, so a condition of 1e6 can cost six digits.

With several columns in b, each error is the worst column's. Errors are relative to the whole of x, so a
small entry may have fewer correct digits than a large one. A `Fit` also has `residual_norms`, which holds
the length of b − Ax for each column of b.

**Condition estimates can run low.** They're usually within a factor of 3, but an unlucky matrix can
fool them by any amount, and above about 1e15 they only mean "nearly singular". `forward_error` is
built on them, so it's a guide and not a guarantee.

**A nearly singular matrix isn't an error,** and rounding makes most singular ones look nearly
singular. So always read the report.

## Fitting a regression
`Regression(a, b, weights)` fits the readings in b to the columns of A, and gives standard errors for its
coefficients and predictions. It makes the sum of weight × |residual|² least, for an A of any shape and
rank. The weights are optional. It adds no intercept, so give it a column of ones if you want one.

```stet
import local/linalg { Matrix, Regression }

fn main() {
  a = Matrix<F64>.from_rows([[1, 1], [1, 2], [1, 3], [1, 4]])
  b = Matrix.from_column([6.0, 5.0, 7.0, 10.0])
  regression = Regression(a, b, weights: [1.0, 2.0, 3.0, 4.0])
  if regression.coefficient(1) is some(slope) and slope.standard_error is some(error) {
    Console.print("The slope is {slope.value.to_fixed(2)} ± {error.to_fixed(2)}.")
  }

  for prediction in regression.predict(Matrix<F64>.from_rows([[1, 5]])) {
    Console.print("The next value is {prediction?.value.to_fixed(1) else "not determined"}.")
  }
}
```
```text
The slope is 1.80 ± 0.62.
The next value is 11.3.
```

A coefficient or a prediction is *determined* if every best fit gives it the same value. With independent
columns, they all are. If some columns are combinations of others, you get none in place of a result that
the data don't determine. Each result is an `Estimate`, which has a `value` and a `standard_error`. The
standard error is none if there are no degrees of freedom.

**Check `rank()`, and subtract the starting time from a column of times.** Large offsets and very uneven
weights can cost accuracy or rank. [Limits](#limits) has the details.

In this table, `column` picks a column of b. It's 0 if you leave it out, which you may in any call but
`column_fit`. The *weighted problem* is √W A and √W b, without the rows of weight 0.

| Call | What it gives | When it's none |
|-|-|-|
| `coefficient(j, column)` | An `Estimate` of coefficient j | It isn't determined |
| `predict(rows, column)` | An `Estimate` of ax for each new row a, with no new noise added | That row isn't determined |
| `left_out_predictions(column)` | An `Estimate` of ax for each row a of A, where x fits all of the other rows | That row has weight 0, or the others don't determine it |
| `fit()`, `column_fit(column)` | The `Fit` that `least_squares` gives for the weighted problem, or for one column of it | |
| `rank()`, `condition()` | That fit's rank and condition | |
| `residuals(column)` | b − Ax for every row, unweighted | |
| `leverages()` | How much each row sways its own fitted value, from 0 to 1. That's its diagonal entry in the projection onto √W A's columns | |
| `degrees_of_freedom()` | The number of rows with a positive weight, less the rank | |
| `noise_level(column)` | σ, the square root of the least sum over the degrees of freedom | There are no degrees of freedom |
| `covariance(i, j, column)` | Two coefficients' entry of σ²(AᴴWA)⁻¹ | Either isn't determined, or there's no σ |
| `is_determined(j)` | Whether coefficient j is determined | |
| `rounding_error(j, column)` | How far coefficient j may be from the exact answer, in its own units. **This can run low** | It isn't determined |

Left-out predictions help to compare two models, or to spot a mistyped reading. A row's own entry in b
doesn't change its left-out value beyond rounding, however far off it is. Its standard error adds no new
noise, and uses the whole regression's σ, so that all the rows are on one scale.

A result that's too large for floats is infinity, and doesn't spoil the others. A `Fit` can't hold such a
coefficient, so asking for the `Fit` then fails with `:overflow`.

## Matrices
A `Matrix<T>` holds `F64` or `Complex` entries, in double precision, and they're always finite. Rows and
columns count from 0, and there may be none of either. For code that takes both kinds, write `T: Scalar`.

| To | Call |
|-|-|
| Make one | `Matrix.from_rows`, `from_entries`, `from_function`, `from_column`, `from_diagonal`, `zeros`, `identity` |
| Read or change it | `rows()`, `columns()`, `shape()`, `at(i, j)`, `get(i, j)`, `entries()`, `to_rows()`, `set(i, j, value)` |
| View it | `block(row, column, rows, columns)`, `row(i)`, `column(j)`, `strided(row_step, column_step)`, `diagonal()`, `transpose()`, `conjugate()`, `adjoint()` |
| Compute | `plus`, `minus`, `scaled`, `times`, `norm_one()`, `norm_infinity()`, `norm_frobenius()` |

A view is an ordinary `Matrix` that shares storage, so it takes constant time and goes wherever a
matrix does. `set` copies shared storage first, and so never changes another matrix. `compact()`
copies a view, so that the rest of its storage can be freed.

## Decompositions
Each takes cubic time for a square matrix. Its `solve(b)` takes quadratic time for each column of b,
report included.

| Call | The matrices that it takes | Factors | `solve` returns |
|-|-|-|-|
| `Lu(a)` | Square | `permutation()` A = `lower()` `upper()` | `Solution` |
| `Cholesky(a)` | Symmetric or Hermitian, and positive definite | A = L Lᴴ, where L is `lower()` | `Solution` |
| `Qr(a)` | Any shape. `solve` needs independent columns | A `permutation()` = `q()` `r()` | `Fit` |
| `Svd(a)` | Any shape and rank | A = `u()` diag(`values()`) `v()`ᴴ | `Fit`, with the shortest x |
| `Eigen(a)` | Symmetric or Hermitian | A = `vectors` diag(`values`) `vectors`ᴴ | |

`Qr` and `Svd` are thin, so for an m×n matrix, Q, U and V have min(m, n) columns. `linalg.eigenvalues(a)`
and `linalg.singular_values(a)` save time by skipping the vectors.

`linalg.solve` uses LU. `linalg.least_squares` uses QR if the columns are independent, and an SVD if not.
When that's close, it takes the time to ask the SVD, since `Qr`'s own rank can be too high.

## Errors
Calls fail with a `linalg.Error`, which prints as a sentence. [src/error.stet](src/error.stet) describes each case.

| Cause | Cases |
|-|-|
| Shapes | `:shape_mismatch`, `:not_square`, `:ragged_row`, `:wrong_entry_count`, `:out_of_range`, `:too_large` |
| Numbers | `:not_finite`, `:factor_not_finite`, `:bad_tolerance`, `:bad_weight`, `:overflow` |
| Breakdowns | `:singular`, `:not_hermitian`, `:not_positive_definite`, `:rank_deficient` |
| Iteration | `:no_convergence`, after `max_sweeps`, which is 30 for each value by default |

A computed matrix, such as B S Bᴴ, can be refused as `:not_hermitian` for its rounding alone. If so,
average it with its adjoint: `a.plus(a.adjoint()).scaled(0.5)`.

`:singular` doesn't prove that a matrix is singular. [Element growth](#element-growth) can cause it too, and
then `Qr` may work.

As with a list, `at` panics outside the matrix, where `get` returns none. So does a negative size, a
step under 1, or `zeros` or `identity` with more than 2^48 entries. Any other call that would make
such a matrix fails with `:too_large`. Running out of memory ends the program, so limit any shape that
comes from outside, even one with no rows or no columns.

## What's proved, and what's only tested
The proofs cover the package's logic, such as shapes, indexes and which errors it gives. **The accuracy of
its numbers is only tested.**

These things are **proved,** for `F64` and `Complex` entries:
- **No call panics,** apart from the caller's mistakes listed under Errors, a panic in the caller's own closure,
  and running out of memory. A program that says `must not panic` can use the package.
- **A view gives the same results as a copy,** to the last bit, and the same errors. That covers `plus`,
  `minus`, `scaled`, the norms, every factorisation and solver, regressions and predictions. For `times`
  it's only tested.
- Each entry of a block, strided view, diagonal, transpose, conjugate or adjoint is the right entry of
  its matrix, and `compact` keeps them all. A block is refused exactly when it doesn't fit.
- `set` changes one entry and no other, or fails and changes nothing.
- `plus`, `minus`, `times`, and `solve` on `Lu`, `Cholesky` and `Svd`, report mismatched shapes exactly
  when they are. `Qr.solve` never accepts them. `Lu`, `Cholesky` and `Eigen` report `:not_square`
  exactly when that's so. Sums, products and solutions have the right shapes.
- **The report from a factorisation's `solve` covers every column.** No column of x has a larger
  backward error than the one reported, or in a fit, a larger forward error. The condition and rank are
  the factorisation's own. That each column's errors are measured correctly is only tested, and so are
  the reports from `least_squares` and regressions.
- **No call loops forever,** for any matrix. That covers the arithmetic, the factorisations, the solvers
  and regressions.
- The iteration in `Eigen` and `Svd` either makes its matrix diagonal or fails with `:no_convergence`.
  That it only drops entries that are too small to matter is only tested.
- Eigenvalues come in rising order. That the vectors match them, and that singular values fall, is only
  tested. `row_order` and `column_order` have each index once.
- Counting a rank stops at the first singular value, or entry of R's diagonal, that isn't over the
  tolerance. That `Qr` and `Svd` count the right numbers, at the right tolerance, and report that
  count as their rank, is only tested.
- If `least_squares` calls the columns independent, so does `Qr(a)`, and `Qr.solve` reports
  `:rank_deficient` exactly when its rank is too low. That the ranks ignore units is only tested.
- **A row of weight 0 doesn't affect a regression's fit.** Whatever the row holds, all that the regression
  stores is the same to the last bit, apart from its residuals. That no call's answer changes, except
  for that row's own residual, and that the row could as well be left out, is only tested.
- A regression gives no coefficient or covariance, and `predict` gives no result, for what it judges to
  be undetermined. That judgement is only tested.
- The noise level is absent exactly when `degrees_of_freedom()` is 0, and so is an `Estimate`'s standard
  error. There's then no covariance. That every row of positive weight is counted is only tested.
- Left-out predictions have one place for each row of A. There's no result for a row of weight 0, or with
  no degrees of freedom, and each result has a standard error. A column that isn't there is
  `:out_of_range`. Which of the other rows get a result is only tested.
- A regression never accepts a negative or non-finite weight, or a b or weights of the wrong height.

Entries are **checked on every call** that makes or changes a matrix. It's proved that no matrix gets
past that with a NaN or an infinity.

All of the numerical results are **only tested.** So is how the time grows, and that a solvable problem
isn't refused. The tests check these things:
- Factors multiply back to their matrix, for generated dense, sparse, graded, low-rank, huge and tiny ones.
- Backward errors match an exactly summed residual. A fit's is compared with the optimal backward error,
  and its forward error with its formula and the real error, on answers that are really wrong.
- Norms and factors stay within a few roundings for tall matrices of repeated values, and a fit's report
  matches its real errors at a million rows.
- LU's, Cholesky's and QR's condition estimates are those that the written-out inverse gives, and are
  within a factor of 3 of the true condition when one variable repeats others.
  For any shape, QR's is near the SVD's, and never over n times it.
  Conditions and answers match known ones, such as the Hilbert matrix's and NIST's Longley regression.
- With growth of up to 2^77, LU's condition is near that of QR's inverse, and its forward error covers
  the real one.
- The tolerances for the rank and for asymmetry are tried from both sides, and `least_squares` finds the
  rank that the SVD does for columns of length 1.
- Multiplying columns by powers of two, up to 2^300 either way, changes no rank from `least_squares` or
  `Qr`, and no residual beyond rounding. Matrices of a known rank get it, and the best fit, in such units.
- A regression's fit is exactly `least_squares`'s for the weighted problem, and its other results match
  the textbook formulas for columns with known dependences. With weights up to 2^1000 apart, nothing
  that's undetermined gets a standard error.
- Beside offsets up to Unix times in milliseconds, nothing that exact dependences leave undetermined gets a
  result. Up to times in seconds, what's determined does. A rounded copy of a column changes no fitted
  row's prediction, left-out or not.
- Units up to 2^300 either way don't change what a regression calls determined, and change its standard
  errors only by their own factor. Its rounding estimates cover the real errors of exactly known fits.
- Left-out predictions match a new regression for each row, even one of very high leverage. With weights
  up to 2^1000 apart, a row that the others don't determine gets none. A typo of up to 1.7e308 in b doesn't
  move its own row's value.
- Every call, `times` included, gives generated views of views exactly the results of a copy.
- The iterations converge, and no report holds a NaN, with entries from 5e-324 to 1.7e308.
- Factoring and products are cubic, a solve with kept factors is quadratic for each column, a tall fit or
  regression is linear in its rows, as are its left-out predictions, and a view or a prediction for a new
  row takes constant work.
  [test/work.py](test/work.py) counts each one's work on a random matrix, and on one twice the size.
  It also holds left-out predictions to ten regressions' work, for designs with many rows of high leverage,
  and to quadratic work if each such row is alone in a column.
- The examples on this page print what's shown.

Times in seconds are measured by hand.

## Limits
Here m is the number of rows, and n is the number of columns. [NOTES.md](NOTES.md) has some finer rules, such
as those for numbers at the ends of the floats' range.

### How a report is measured
| Field | In a `Solution`, in the 1-norm | In a `Fit` |
|-|-|-|
| `backward_error` | ‖b − Ax‖ / (‖A‖‖x‖ + ‖b‖) | An **estimate**, in the Frobenius norm: Karlson and Waldén's from the SVD, and an upper bound on that from QR. It's uncertain by a few times 1e-16 |
| `condition` | Hager's estimate, from two starting points | The same estimate for QR's R, or the largest singular value over the smallest |
| `forward_error` | About 2 × condition × backward error | It also grows with condition² × residual |

Residuals come from the original A and b, in twice the usual precision. `Qr.condition()` counts all of the
columns, even of a wide matrix. Beyond rounding, it's at most n times the SVD's condition.

### Element growth
LU's entries can grow far larger than A's, and that can spoil the answer even for a well-conditioned
matrix. It's rare, and it shows in `backward_error` and in `Lu.growth()`. It can also cause `:singular` or
`:overflow`. Use `Qr` if it happens.

Growth could also hide that a matrix is nearly singular. So if it's over 8√n, and large enough to disturb
the condition estimate, `Lu` takes that estimate from QR's factors, which makes it about six times as slow.

### Rank and units
**`least_squares`, `Qr` and regressions ignore the columns' units.** They judge the rank as if each column
had length 1, so a column of ones can sit beside Unix times, or dollars beside a rate. x is in your own
units. **`Svd` doesn't ignore them,** since its rank counts the singular values of the matrix as given.

| The rank from | What it counts |
|-|-|
| `least_squares` or a regression | Singular values over the tolerance times the largest, once each column has length 1 |
| `Qr` | Entries of R's diagonal over the tolerance times their own column's length |
| `Svd` | Singular values over the tolerance times the largest |

The rank's tolerance is max(m, n) × 2.2e-16, and `Qr` and `Svd` take another as `rank_tolerance`. R's
diagonal doesn't simply fall. It falls as a fraction of each column's length, which is the sine of the angle
between that column and those before it.

- **More rows can lower the rank, and so spoil predictions,** since the tolerance grows with them. A
  quadratic in Unix time has rank 3 for 200 readings over six hours, but rank 2 for 20,000. It's then
  fitted as a line, and the standard errors give no warning. So check the rank, and subtract the starting
  time.
- **If the columns are dependent,** many x fit equally well. `least_squares` gives the shortest if no
  column is over 1,024 times as long as another, apart from columns of zeros. Otherwise it gives the one
  that's shortest once each entry is multiplied by its column's length, since the plain shortest x could
  spoil the fit.
- **A column of zeros never counts, but a column of rounding noise does.** Nothing in the numbers can
  tell it from a real column in tiny units, and it may get a huge coefficient. If you want small columns
  dropped, use `Svd`.
- **Units may be up to about 1e280 apart.** A column whose entries are all under about 1e-280 of the
  matrix's largest is judged at its given size, and so doesn't count at the default tolerance.
- **The report is on the A and b that you gave.** Units that are far apart make the condition huge, so
  `forward_error` can be infinite for a good fit. For a sharper report, use comparable units.

### What a regression calls determined
A *dependence* is a sum of multiples of the columns that's zero in every fitted row, such as
end − start − 60 × intercept for one-minute slots. **A coefficient is determined if its column has no part
in any dependence, and a row is determined if every dependence is zero for it too.** Dependences are found
in twice the usual precision, so large offsets, such as Unix times, don't hide an exact one.

A row *misses* a dependence by whatever that sum comes to for it. Rounding makes small misses, so some are
allowed:
- **Any row may miss by its own rounding.** For a sum of k terms, that's (k + 16) × 2.2e-16 of their total
  size, or about 15 microseconds beside Unix times. A row's entries for determined coefficients can neither
  cause a miss nor excuse one.
- **A row may miss about as the fitted rows do.** A dependence is *rough* if they miss it too, but by
  little enough for the rank's tolerance, as with centimetres and rounded inches. A row may then miss by
  twice as much as they do, both outright and as a share of its terms. So a fitted row gets a prediction,
  and a left-out one too if another row equals it. The exceptions are the limit of 1e-4 below, and a fit
  that has lost something to very uneven weights or units.
- **A combination of fitted rows may miss by as much as theirs could add up to.** Take twice the square root
  of the sum of their squared misses, or up to one rounding of the dependence's terms if that's more. For an
  exact dependence, it's about 1e-29 of them. A row that's y times the fitted rows may miss by ‖y‖ times that.
  A coefficient is judged in the same way, as the row with just a 1 in its column.
- **No row may miss by over 1e-4 of its length,** with each column scaled to length 1, and not even a
  fitted one. Anything in a column of zeros, or in one that's under 1e-280 of the largest, is such a miss.

The numbers alone can't always tell rounding from something real, which has these effects:
- **Rounding can hide a column's part in a rough dependence.** So start and end times that were rounded
  separately can count as copies of each other, and keep their intercept and its standard error. That can
  happen if the slots' length times the time that they span is under about 2,000 s².
- **Very nearly parallel columns can cost a determined result.** That starts when they're within about
  1e-12 of parallel, like an intercept and Unix times in milliseconds that are a few apart. Subtract the
  starting time.
- **If the other columns fit a copy's rounding exactly, that's an exact dependence.** A line does so when
  the data have just two lengths, in centimetres and rounded inches. It can cost the intercept, and the
  predictions for other lengths.
- **A row that alone shows a copy's rounding may or may not get a left-out prediction.** The only row with a
  third length is such a row.
- **Some rows have no left-out prediction.** The other rows don't determine one that adds to their rank,
  such as the only one in its group, or one that misses by more than is allowed above. With no degrees of
  freedom, that's every row. If a row misses a rough dependence by 1,000 times as much as all the others
  together, only their misses count toward what it's allowed.
- `rounding_error` treats columns as exactly dependent if they are so to within the rank's tolerance.

### Very uneven weights
**Very uneven weights cost accuracy, and then rank,** since the light rows can be lost in the heavy ones'
rounding. That matters when the heavy rows alone don't determine the fit.
- Weights that are 10^k apart can then cost k/2 digits, in the standard errors too. `rounding_error`
  grows to match. Beside dependent columns, weights over about 1e20 apart can make a determined
  coefficient count as undetermined.
- From about 1e31 / m² apart, the rank can fall. If it's lower than that of the same rows without
  weights, the fit has left out something real, and **no coefficient is determined.** The same goes for
  an independent column that's dropped for being under 1e-280 of the largest.
- If the two ranks are equal, the dependences are those of the unweighted rows. So a heavy row can't hide
  one.

### Time
On one core of a recent Xeon, a real 1000×1000 matrix takes about 0.04 s for LU, 0.08 s for a product,
0.2 s for QR, 0.6 s for `Eigen` and 1.2 s for `Svd`. A complex one takes about three times as long.
[test/large.stet](test/large.stet) times any size.
- `least_squares` can take two or three times as long as `Svd` for a square matrix with dependent columns,
  or a wide one with unequal columns.
- For a wide matrix, each call of `Qr.condition()` takes about as long as factoring did.
- With a million rows and 20 columns, a regression takes about twice as long as `least_squares`. If the
  columns are dependent, it takes three to six times as long, since each dependence takes a few passes over
  A. A wide A has one for each column beyond its rank, and they can take nearly half of the time.
- The time that `predict` takes doesn't depend on how many rows were fitted.

Left-out predictions take time and memory that are linear in the rows. For a million random rows and 20
columns, asking for them takes about a quarter as long as making the regression, or under half if the
columns are dependent.

A row whose leverage is over 0.999 costs a few more passes over A. There can be about as many such rows as
the rank, as with groups of one row, a nearly square A, or a typo in every column. Asking then takes up to
about five times as long as making the regression. [slow/left_out.stet](slow/left_out.stet) times those.

**A few rarer rows each cost a regression of their own,** so at worst asking takes about as many
regressions as the rank. For 20 such rows in a million, that's 40 s against 2 s. There are four kinds:
- The row has an entry that's over 10,000 times as long as the rest of its column, and the columns are also
  within about 1e-4 of dependent. A weight over 1e8 times all the others together does that. Within 1e-7,
  100 times as long is enough.
- The row has an entry that far outweighs its column, and there are dependent columns. For an exact
  dependence, that starts at about m times the rest of the column, or 1e7. For a rough one it can start
  sooner.
- Without the row, the others are near the rank's tolerance. A typo of over 1e15 / √(mn) times the usual
  entry does that. As the columns themselves come within about 1e-11 of being dependent, it can be any row
  whose leverage is over 0.5, and there can be twice as many.
- The row misses a rough dependence by 1,000 times as much as all the others together. With one degree of
  freedom, that can be any row.
