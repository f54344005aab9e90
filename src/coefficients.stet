// One column of x, kept so that a row can be multiplied by it even if some coefficient or term is
// too large or too small for floats.
import ./scalar { Scalar, sum_and_error }
import ./scaling { ResultExponent, Split, WideExponent, split }

// Each coefficient is its part times 2^exponent.
internal type Coefficients<T: Scalar> { parts: List<Split<T>>, exponent: ResultExponent }

// Takes the x that fits A divided by 2^a_exponent to b divided by 2^b_exponent.
internal fn Coefficients.new(
  x: [T],
  a_exponent: WideExponent,
  b_exponent: WideExponent,
) -> Coefficients<T> {
  claim result.size() == x.size

  Coefficients { parts: x.map(entry => split(entry)), exponent: b_exponent - a_exponent }
}

internal fn Coefficients.size(self) -> Size { @parts.size }

// It's infinite if it's too large.
internal fn Coefficients.at(self, index: Int) -> T {
  require 0 <= index < @size()

  @parts[index].number.times_power_of_two(@parts[index].exponent + @exponent)
}

// Subtracting from zero, unlike negating, never makes -0.
internal fn Coefficients.times(self, row: [Split<T>]) -> T {
  require row.size == @size()

  T(0) - @miss(row, T(0))
}

// Works out target - row * x in twice the usual precision, at the scale of its largest term.
internal fn Coefficients.miss(self, row: [Split<T>], target: T) -> T {
  require row.size == @size()

  top_term = scaling.top_exponent(row.size, j => {
    if @parts[j].number == 0 or row[j].number == 0 { return none }
    row[j].exponent + @parts[j].exponent + @exponent
  })

  top = if target == 0 {
    top_term else return T(0)
  } else {
    exponent = split(target).exponent
    max(top_term else exponent, exponent)
  }

  var sum = target.times_power_of_two(-top), lost = T(0)
  for j, part in @parts {
    if part.number == 0 { continue }
    entry = row[j].number.times_power_of_two(row[j].exponent + part.exponent + @exponent - top)
    (product, product_error) = entry.product_and_error(-part.number)
    (rounded, sum_error) = sum_and_error(sum, product)
    sum = rounded
    lost += product_error + sum_error
  }

  (sum + lost).times_power_of_two(top)
}
