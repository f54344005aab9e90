// Three uses of the package: a regression, an alternating-current circuit, and a system whose
// answer shouldn't be believed.
import linalg { Complex, Lu, Matrix }
import math { tau }

// Fits height = start + speed * t - gravity * t^2 / 2 to a thrown ball.
fn fit_a_throw() {
  times = [0.0, 0.2, 0.4, 0.6, 0.8, 1.0, 1.2]
  heights = Matrix.from_column([1.52, 2.69, 3.53, 3.92, 3.97, 3.58, 2.85])
  design = Matrix.from_function(times.size, 3, (row, power) => times[row].powi(power))

  fit = linalg.least_squares(design, heights)
  Console.print("Gravity is about {(-2.0 * fit.x.at(2, 0)).to_fixed(2)} m/s^2.")
  Console.print("  The fit misses the heights by {fit.residual_norms[0].to_fixed(3)} m in all.")
  report(fit.backward_error, fit.condition, fit.forward_error)
}

// A source drives two resistor and capacitor stages at 1 kHz. The unknowns are the voltages across
// the capacitors. One factorisation serves for every source voltage.
fn solve_a_circuit() {
  resistor = Complex(1.0 / 1000.0)
  capacitor = Complex { re: 0, im: tau * 1000.0 * 100e-9 }
  admittances = Lu(Matrix.from_rows([
    [resistor * 2.0 + capacitor, -resistor],
    [-resistor, resistor + capacitor],
  ]))

  for volts in [1.0, 5.0] {
    solution = admittances.solve(Matrix.from_column([resistor * volts, Complex(0)]))
    output = solution.x.at(1, 0)
    degrees = output.angle().to_degrees()
    Console.print(
      "{volts} V in gives {output.abs().to_fixed(3)} V out, at {degrees.to_fixed(1)} degrees."
    )
    report(solution.backward_error, solution.condition, solution.forward_error)
  }
}

// The answer should be all ones. Its backward error is tiny, and only the condition gives it away.
fn solve_a_hilbert_system() {
  hilbert = Matrix.from_function(13, 13, (i, j) => 1.0 / F64(i + j + 1))
  ones = Matrix.from_column(List.filled(13, 1.0))

  solution = linalg.solve(hilbert, hilbert.times(ones))
  Console.print(
    "The Hilbert system's answer is off by {solution.x.minus(ones).norm_infinity().to_fixed(1)}."
  )
  report(solution.backward_error, solution.condition, solution.forward_error)
}

fn report(backward_error: F64, condition: F64, forward_error: F64) {
  digits = if forward_error < 1.0 { (-forward_error.log10()).floor() } else { 0.0 }
  Console.print(
    "  backward error {rough(backward_error)}, condition {rough(condition)}, about {digits} good digits"
  )
}

// A number to two significant digits, as in 3.1e-17.
fn rough(number: F64) -> Text {
  if number == 0.0 or not number.is_finite() { return "{number}" }

  exponent = number.log10().floor()
  "{(number / 10.0.pow(exponent)).to_fixed(1)}e{exponent}"
}

fn main() {
  fit_a_throw()
  solve_a_circuit()
  solve_a_hilbert_system()
}
