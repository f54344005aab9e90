// The fast matrix product, which LU and Cholesky also use for most of their work. The operands are
// packed into strips, and each small tile of the result stays in registers while a pair of strips
// goes by. Every entry gets its terms in the plain order, so the answers are those of a plain loop.
import ./grid { Grid }
import ./scalar { Scalar }

internal const tile_rows = 8
internal const tile_columns = 4

// Callers take this many terms at a time, so that a strip fits in the nearest cache.
internal const panel_depth = 64

// This many rows of the left operand fit in the next cache.
const rows_per_batch = 64 * tile_rows

// An operand with `lines` rows, or columns, of `depth` terms each. A strip holds `width` lines side
// by side, and the last is padded with zeros. The parts are kept apart so that complex products use
// vector instructions too. A real panel has no `im`.
internal type Panel<T: Scalar, width> {
  lines: Size,
  depth: Size,
  re: List<[F64; width]>,
  im: List<[F64; width]>,
}
  where re.size == lines.ceil_div(width) * depth
    and im.size == if T.is_complex { re.size } else { 0 }

internal inline fn Panel.new(lines: Size, depth: Size, term: fn(Int, Int) -> T) -> Panel<T, width> {
  require depth <= panel_depth

  strips = lines.ceil_div(width)
  var re = List.filled(strips * depth, [0.0; width])
  var im = List.filled(if T.is_complex { re.size } else { 0 }, [0.0; width])
  for strip in 0..strips {
    for k in 0..depth {
      for lane in 0..min(width, lines - strip * width) {
        number = term(strip * width + lane, k)
        re[strip * depth + k][lane] = number.real()
        if T.is_complex { im[strip * depth + k][lane] = number.imaginary() }
      }
    }
  }

  Panel { lines, depth, re, im }
}

type Strip<width> { re: [[F64; width]], im: [[F64; width]] }

// The strip that starts with this line.
fn Panel.strip(self, line: Int) -> Strip<width> {
  require 0 <= line < @lines
  claim result.re.size == @depth and result.im.size == if T.is_complex { @depth } else { 0 }

  im = @im.chunk(line / width, if T.is_complex { @depth } else { 0 })
  Strip { re: @re.chunk(line / width, @depth), im }
}

// With :lower, tiles that are wholly above the diagonal are skipped.
internal type Part = whole | lower

// Adds left * right to the bottom right corner of `target`.
internal fn add_product<T: Scalar>(
  edit target: Grid<T>,
  left: Panel<T, tile_rows>,
  right: Panel<T, tile_columns>,
  part: Part,
) {
  require left.depth == right.depth, left.lines <= target.rows, right.lines <= target.columns

  (top, side) = (target.rows - left.lines, target.columns - right.lines)
  for batch in 0..left.lines by rows_per_batch {
    for j in 0..right.lines by tile_columns {
      for i in batch..min(batch + rows_per_batch, left.lines) by tile_rows {
        if part is :lower and i + tile_rows <= j { continue }
        add_tile(edit target, top + i, side + j, left.strip(i), right.strip(j))
      }
    }
  }
}

type Tile = [[F64; tile_rows]; tile_columns]

fn add_tile<T: Scalar>(
  edit target: Grid<T>,
  row: Int,
  column: Int,
  left: Strip<tile_rows>,
  right: Strip<tile_columns>,
) {
  require 0 <= row < target.rows, 0 <= column < target.columns, left.re.size == right.re.size
  require if T.is_complex {
    left.im.size == left.re.size and right.im.size == left.re.size
  }

  height = min(tile_rows, target.rows - row)
  width = min(tile_columns, target.columns - column)
  var re = [[0.0; tile_rows]; tile_columns], im = [[0.0; tile_rows]; tile_columns]
  for j in 0..width {
    for i, entry in target.column(column + j)[row..row + height] {
      (re[j][i], im[j][i]) = (entry.real(), entry.imaginary())
    }
  }

  if T.is_complex {
    re = plus_two_products(re, left.re, right.re, -1.0, left.im, right.im)
    im = plus_two_products(im, left.re, right.im, 1.0, left.im, right.re)
  } else {
    re = plus_product(re, left.re, right.re)
  }

  for j in 0..width {
    edit entries = target.column(column + j)[row..row + height]
    for i in 0..height { entries[i] = T.from_parts(re[j][i], im[j][i]) }
  }
}

// tile + a * b
simd fn plus_product(tile: Tile, a: [[F64; tile_rows]], b: [[F64; tile_columns]]) -> Tile {
  require b.size == a.size

  var sums = tile
  for k in 0..a.size {
    for j in 0..tile_columns {
      for i in 0..tile_rows { sums[j][i] += a[k][i] * b[k][j] }
    }
  }

  sums
}

// tile + (a * b + sign * c * d)
simd fn plus_two_products(
  tile: Tile,
  a: [[F64; tile_rows]],
  b: [[F64; tile_columns]],
  sign: F64,
  c: [[F64; tile_rows]],
  d: [[F64; tile_columns]],
) -> Tile {
  require b.size == a.size, c.size == a.size, d.size == a.size

  var sums = tile
  for k in 0..a.size {
    for j in 0..tile_columns {
      for i in 0..tile_rows { sums[j][i] += a[k][i] * b[k][j] + sign * c[k][i] * d[k][j] }
    }
  }

  sums
}
