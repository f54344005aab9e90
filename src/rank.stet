// Deciding which directions of a matrix are too small to count.
import ./error { Error, Shape }

// A direction only counts if it's over this fraction of the largest.
internal type Tolerance = F64 where 0.0 <= it < F64.infinity()

// Accepts a caller's choice of tolerance. None asks for the default.
internal fn check_tolerance(given: F64?) -> Tolerance? fails Error {
  claim succeeds == if given is some(number) { number.is_finite() and number >= 0.0 } else { true }
  claim succeeds or fails :bad_tolerance
  claim if succeeds { identical(result, given) }

  fraction = try given
  Tolerance.of(fraction) else fail :bad_tolerance
}

// Rounding alone could make a direction that's this fraction of the largest.
internal fn default_tolerance(shape: Shape) -> F64 {
  F64(max(shape.rows, shape.columns)) * F64.epsilon()
}

// Counts the leading sizes that are over `tolerance` times the first.
internal fn count_rank(sizes: [F64], tolerance: Tolerance?, shape: Shape) -> Size {
  spec allowed = tolerance else (F64(max(shape.rows, shape.columns)) * 2.220446049250313e-16)

  claim result <= sizes.size
  claim every k in 0..result { not sizes[k].abs() <= allowed * sizes[0].abs() }
  claim if result < sizes.size { sizes[result].abs() <= allowed * sizes[0].abs() }

  fraction: F64 = tolerance else default_tolerance(shape)
  sizes.find_where(size => size.abs() <= fraction * sizes[0].abs()) else sizes.size
}
