// Plane rotations, which the iterations use to chase a stray entry down a band.
import ./grid { Grid }
import ./scalar { Scalar }

internal data Rotation { cosine: F64, sine: F64 }

// Returns the rotation that turns (a, b) into (length, 0), and that length.
internal fn Rotation.that_clears(a: F64, b: F64) -> (Rotation, F64) {
  if b == 0.0 { return (Rotation { cosine: 1.0, sine: 0.0 }, a) }

  // A subnormal length has too few digits to divide by, so the pair is brought near 1 first.
  exponent = max(a.abs(), b.abs()).frexp().1
  (x, y) = (a.ldexp(-exponent), b.ldexp(-exponent))
  length = (x * x + y * y).sqrt()
  (Rotation { cosine: x / length, sine: y / length }, length.ldexp(exponent))
}

internal inline fn Rotation.turn<T: Float>(self, a: T, b: T) -> (T, T) {
  (a * @cosine + b * @sine, b * @cosine - a * @sine)
}

// Turns each row's entries in two columns.
internal fn Rotation.turn_columns<T: Scalar>(self, edit grid: Grid<T>, first: Int, second: Int) {
  require first != second, 0 <= first < grid.columns, 0 <= second < grid.columns

  grid.edit_columns(first, second, (edit a, edit b) => turn_all(self, edit a, edit b))
}

simd fn turn_all<T: Scalar>(rotation: Rotation, edit a: [T], edit b: [T]) {
  require a.size == b.size

  for i in 0..a.size { (a[i], b[i]) = rotation.turn(a[i], b[i]) }
}
