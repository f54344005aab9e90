// Deciding which directions of a matrix are too small to count.
import ./error { Error, Shape }

// Rounding alone could make a direction that's this fraction of the largest.
internal fn default_tolerance(shape: Shape) -> F64 {
  F64(max(shape.rows, shape.columns)) * F64.epsilon()
}

// Counts the leading sizes that are over `tolerance` times the first.
internal fn count_rank(sizes: [F64], tolerance: F64?, shape: Shape) -> Size fails Error {
  spec allowed = tolerance else (F64(max(shape.rows, shape.columns)) * 2.220446049250313e-16)

  claim succeeds == (allowed.is_finite() and allowed >= 0.0)
  claim if succeeds { result <= sizes.size }
  claim if succeeds {
    every k in 0..result { not sizes[k].abs() <= allowed * sizes[0].abs() }
  }

  claim if succeeds and result < sizes.size { sizes[result].abs() <= allowed * sizes[0].abs() }

  fraction = tolerance else default_tolerance(shape)
  if not (fraction.is_finite() and fraction >= 0.0) { fail :bad_tolerance }
  sizes.find_where(size => size.abs() <= fraction * sizes[0].abs()) else sizes.size
}
