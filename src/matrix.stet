// Dense matrices, and the two vector kernels that do nearly all of the planner's arithmetic.
//
// Every kernel adds its terms in the same order, by fused multiply-adds, so an answer doesn't
// depend on the processor's vector width or on the number of cores.

// A tile is the part of a product that's summed in registers: 24 of AVX-512's 32.
const tile_height = 6
const tile_width = 4 * lanes
const lanes = 8

// One core takes a band of rows at a time. It crosses them a block of columns at a time, so that
// the block's part of the right factor stays in the second-level cache.
const band_height = 16 * tile_height
const block_width = 32 * tile_width

// Stored by rows, each of which is padded to a whole number of tiles.
pub type Matrix { cells: List<F64>, width: Size, stride: Size }

pub fn Matrix.zeros(height: Size, width: Size) -> Matrix {
  // With an odd number of tiles in a row, a column's cells don't crowd into a few cache sets.
  stride = (width.ceil_div(tile_width) | 1) * tile_width
  Matrix { cells: List.filled(height * stride, 0.0), width, stride }
}

pub fn Matrix.row(self, row: Int) -> edit [F64] { @cells[row * @stride..row * @stride + @width] }

// A copy of a column's first `height` cells.
pub fn Matrix.column(self, column: Int, height: Size) -> List<F64> {
  List.filled_by(height, row => @row(row)[column])
}

// Calls `change` with the number and the cells of each row from `first_row` on, on all cores.
pub fn Matrix.edit_rows(edit self, first_row: Size, change: pure fn(Int, edit [F64])) {
  (width, stride) = (@width, @stride)
  @cells[first_row * stride..].parallel_chunks(stride, (start, edit cells) => {
    change(first_row + start / stride, edit cells[..width])
  })
}

// Swaps the first `width` cells of two rows.
pub fn Matrix.swap_rows(edit self, upper: Size, lower: Size, width: Size) {
  require upper <= lower, width <= @width

  if upper == lower { return }
  split = lower * @stride
  swap_cells(edit @cells[upper * @stride..split], edit @cells[split..], width)
}

simd fn swap_cells(edit a: [F64], edit b: [F64], count: Size) {
  require count <= a.size, count <= b.size

  for at in 0..count { (a[at], b[at]) = (b[at], a[at]) }
}

// Adds `weights[i]` times row `first_row + i` to `sums`, for each i, in the columns that `sums`
// has.
pub simd fn Matrix.sum_rows(self, first_row: Size, weights: [F64], edit sums: [F64]) {
  require sums.size <= @width

  // Shoppers of one product seldom reach all the others, so many weights are zero.
  var used = List<Int>()
  for i, weight in weights {
    if weight != 0.0 { used.push(i) }
  }

  for group in used.chunks(4) {
    if group is [i, j, k, l] {
      a = @row(first_row + i)[..sums.size]
      b = @row(first_row + j)[..sums.size]
      c = @row(first_row + k)[..sums.size]
      d = @row(first_row + l)[..sums.size]
      (p, q, r, s) = (weights[i], weights[j], weights[k], weights[l])
      for at in 0..sums.size {
        sums[at] = s.mul_add(d[at], r.mul_add(c[at], q.mul_add(b[at], p.mul_add(a[at], sums[at]))))
      }
    } else {
      for i in group {
        row = @row(first_row + i)[..sums.size]
        weight = weights[i]
        for at in 0..sums.size { sums[at] = weight.mul_add(row[at], sums[at]) }
      }
    }
  }
}

// A factor of a product, packed in the order that tiles read it. It's cut into strips of `n` lines,
// which are a left factor's rows or a right factor's columns. The last strip is padded with zeros.
pub type Factor<n> { strips: List<[F64; n]>, lines: Size, depth: Size }

fn pack<n>(lines: Size, depth: Size, cell: pure fn(Int, Int) -> F64) -> Factor<n> {
  require depth > 0

  var strips = List.filled(lines.ceil_div(n) * depth, [0.0; n])
  strips.parallel_chunks(depth, (start, edit strip) => {
    first_line = start / depth * n
    for term, edit cells in strip {
      for line in 0..min(n, lines - first_line) { cells[line] = cell(first_line + line, term) }
    }
  })

  Factor { strips, lines, depth }
}

pub fn left_factor(
  height: Size,
  depth: Size,
  cell: pure fn(Int, Int) -> F64,
) -> Factor<tile_height> {
  pack<tile_height>(height, depth, cell)
}

pub fn right_factor(
  depth: Size,
  width: Size,
  cell: pure fn(Int, Int) -> F64,
) -> Factor<tile_width> {
  pack<tile_width>(width, depth, (column, row) => cell(row, column))
}

// Adds `left` times `right` to the cells that start at column 0 of `first_row`, on all cores.
pub fn Matrix.add_product(
  edit self,
  first_row: Size,
  left: Factor<tile_height>,
  right: Factor<tile_width>,
) {
  require left.depth == right.depth, right.lines <= @width

  stride = @stride
  edit rows = @cells[first_row * stride..(first_row + left.lines) * stride]
  rows.parallel_chunks(band_height * stride, (start, edit band) => {
    first_strip = start / stride / tile_height
    add_to_band(edit band, stride, left.strips[first_strip * left.depth..], right)
  })
}

simd fn add_to_band(
  edit band: [F64],
  stride: Size,
  left: [[F64; tile_height]],
  right: Factor<tile_width>,
) {
  height = band.size / stride
  depth = right.depth
  for block in 0..right.lines by block_width {
    for row in 0..height by tile_height {
      left_strip = left[row / tile_height * depth..][..depth]
      rows = min(tile_height, height - row)
      for column in block..min(block + block_width, right.lines) by tile_width {
        right_strip = right.strips[column / tile_width * depth..][..depth]
        edit tile = band[row * stride + column..]
        add_to_tile(edit tile, stride, rows, left_strip, right_strip)
      }
    }
  }
}

inline fn add_to_tile(
  edit tile: [F64],
  stride: Size,
  height: Int,
  left: [[F64; tile_height]],
  right: [[F64; tile_width]],
) {
  for row in 0..tile_height {
    for quarter in 0..4 { tile.prefetch(row * stride + quarter * lanes) }
  }

  sums = tile_product(left, right)
  for row in 0..tile_height {
    if row < height {
      edit cells = tile[row * stride..][..tile_width]
      for quarter in 0..4 {
        for k in 0..lanes { cells[quarter * lanes + k] += sums[quarter][row][k] }
      }
    }
  }
}

// A tile is four quarters, side by side.
type Quarter = [[F64; lanes]; tile_height]
type QuarterIndex = Int where 0 <= it < 4
const empty_quarter: Quarter = [[0.0; lanes]; tile_height]

// AVX-512's registers hold all four quarters at once, and other processors take one at a time.
inline fn tile_product(left: [[F64; tile_height]], right: [[F64; tile_width]]) -> [Quarter; 4] {
  require left.size == right.size
  claim identical(result, [
    sum_of_terms(left, right, 0, left.size),
    sum_of_terms(left, right, 1, left.size),
    sum_of_terms(left, right, 2, left.size),
    sum_of_terms(left, right, 3, left.size),
  ])
  claim never panics
  claim terminates

  if not has_avx512() {
    return [
      quarter_product(left, right, 0),
      quarter_product(left, right, 1),
      quarter_product(left, right, 2),
      quarter_product(left, right, 3),
    ]
  }

  var a = empty_quarter, b = empty_quarter, c = empty_quarter, d = empty_quarter
  for term in 0..left.size {
    a = plus_term(a, left[term], right[term], 0)
    b = plus_term(b, left[term], right[term], 1)
    c = plus_term(c, left[term], right[term], 2)
    d = plus_term(d, left[term], right[term], 3)
  }

  [a, b, c, d]
}

inline fn quarter_product(
  left: [[F64; tile_height]],
  right: [[F64; tile_width]],
  quarter: QuarterIndex,
) -> Quarter {
  require left.size == right.size
  claim identical(result, sum_of_terms(left, right, quarter, left.size))

  var sums = empty_quarter
  for term in 0..left.size { sums = plus_term(sums, left[term], right[term], quarter) }

  sums
}

inline fn plus_term(
  sums: Quarter,
  down: [F64; tile_height],
  across: [F64; tile_width],
  quarter: QuarterIndex,
) -> Quarter {
  var next = sums
  for row in 0..tile_height {
    for k in 0..lanes {
      next[row][k] = down[row].mul_add(across[quarter * lanes + k], sums[row][k])
    }
  }

  next
}

spec fn sum_of_terms(
  left: [[F64; tile_height]],
  right: [[F64; tile_width]],
  quarter: QuarterIndex,
  count: Int,
) -> Quarter {
  if count <= 0 or count > min(left.size, right.size) { return empty_quarter }
  plus_term(
    sum_of_terms(left, right, quarter, count - 1),
    left[count - 1],
    right[count - 1],
    quarter,
  )
}
