// A real matrix with one diagonal beside its main one, and the loop that iterates that away. The
// eigenvalue solver reads it as symmetric and tridiagonal, and the SVD as upper bidiagonal.
import ./error { Error }
import ./kernels
import ./precision { unit_roundoff }

// LAPACK's limit. Two sweeps for each value are typical.
const default_sweeps_per_value = 30

// A shift is only known this well, relative to the entries that it came from. Sweeps can't shrink a
// link between two nearly equal values any further, so waiting for that would never end.
const shift_error = 2.0 * F64.epsilon()

// beside[i] links diagonal[i] and diagonal[i + 1].
internal data Band { diagonal: List<F64>, beside: List<F64> }
  where beside.size == max(diagonal.size - 1, 0)

// The rows from `first` to `last`, inclusive, which are all linked. An entry that's no larger than
// `noise` counts as zero.
internal data Run { first: Int, last: Int, noise: F64 } where 0 <= first < last

internal spec fn Band.is_diagonal(self) -> Bool {
  every link in @beside { link == 0.0 }
}

// Calls `sweep` on the last run of linked rows until none is left.
internal inline fn Band.diagonalize(edit self, max_sweeps: Size?, sweep: fn(edit Band, Run))
    fails Error {
  noise = unit_roundoff * max(kernels.largest_part(@diagonal), kernels.largest_part(@beside))
  limit = max_sweeps else (default_sweeps_per_value * @diagonal.size)
  for _ in 0..limit {
    run = @last_run(noise) else return
    sweep(edit self, run)
  }

  if @last_run(noise) is not none { fail :no_convergence(limit) }
}

fn Band.last_run(edit self, noise: F64) -> Run? {
  claim if result is some(run) { run.last < @diagonal.size }
  claim if result is none { @is_diagonal() }

  for i in 0..@beside.size {
    neighbors = @diagonal[i].abs() + @diagonal[i + 1].abs()
    if @beside[i].abs() <= max(noise, shift_error * neighbors) { @beside[i] = 0.0 }
  }

  last = (try @beside.find_last_where(link => link != 0.0)) + 1
  first = if @beside[..last].find_last(0.0) is some(gap) { gap + 1 } else { 0 }
  Run { first, last, noise }
}

// The eigenvalue of [[a, b], [b, c]] that's nearer to c, for a b that isn't zero.
internal fn wilkinson_shift(a: F64, b: F64, c: F64) -> F64 {
  half_gap = (a - c) / 2.0
  c - b * (b / (half_gap + half_gap.hypot(b).copysign(half_gap)))
}
