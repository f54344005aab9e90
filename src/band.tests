test "by default, sweeps that get nowhere are given up after 30 for each value" {
  var band = Band { diagonal: [1.0, 2.0, 3.0], beside: [1.0, 1.0] }, sweeps = 0
  expect band.diagonalize(none, (edit _, _) => sweeps += 1) fails :no_convergence(90)
  expect sweeps == 90
}

fn clear_last_link(edit band: Band, run: Run) { band.beside[run.last - 1] = 0.0 }

test "the last sweep that's allowed can finish the job" {
  var band = Band { diagonal: [1.0, 2.0, 3.0, 4.0], beside: [1.0, 1.0, 1.0] }
  expect band.diagonalize(1, clear_last_link) fails :no_convergence(1)
  expect band.diagonalize(2, clear_last_link) succeeds
}
