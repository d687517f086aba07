// Dense matrices, and the two vector kernels that do nearly all of the planner's arithmetic.
//
// A matrix is a list of rows, so that rows can be swapped, handed on and freed one at a time. Every
// kernel adds its terms in the same order, by fused multiply-adds, so an answer doesn't depend on
// the processor's vector width or on the number of cores.
import masks
import parallel
import ./chances { Link, unless_negligible }

// A tile is the part of a product that's summed in registers: 24 of AVX-512's 32.
const tile_height = 6
pub const tile_width = 4 * lanes
pub const lanes = 8

// A product is taken a block of its right factor at a time, which stays in the second-level cache.
pub const block_depth = 256
const block_cells = 48 * 1024

// Enough rows for one core to take at a time.
pub const band_height = 32 * tile_height

pub type Matrix = List<List<F64>>
type Wide = [F64; tile_width]

// The kernels write whole tiles, so a row that they add to is padded to this size.
pub fn padded(width: Size) -> Size { width.round_up(tile_width) }

pub fn zero_row(width: Size) -> List<F64> { List.filled(padded(width), 0.0) }

pub fn zeros(height: Size, width: Size) -> Matrix { List.filled_by(height, _ => zero_row(width)) }

// Makes a matrix on all cores, by calling `band` with the start and end of each band of rows.
pub fn by_bands(height: Size, step: Size, band: pure fn(Size, Size) -> Matrix) -> Matrix {
  require step > 0

  var rows = Matrix()
  bands =
    parallel.filled_by(height.ceil_div(step), i => band(i * step, min((i + 1) * step, height)))
  for made in take bands { rows.append(made) }
  rows
}

// Returns the first `width` columns as rows.
pub fn transposed(rows: [List<F64>], width: Size) -> Matrix {
  var columns = zeros(width, rows.size)
  for start in 0..rows.size by lanes {
    group = rows[start..min(start + lanes, rows.size)]
    if group is [a, b, c, d, e, f, g, h] {
      for at, edit column in columns {
        column[start..][..lanes].copy_from([a[at], b[at], c[at], d[at], e[at], f[at], g[at], h[at]])
      }
    } else {
      for i, row in group {
        for at, edit column in columns { column[start + i] = row[at] }
      }
    }
  }

  columns
}

pub simd fn clear_negligible(edit row: [F64]) {
  for edit chance in row { chance = unless_negligible(chance) }
}

// For each link, adds its chance times the cells of its state's row from `first` on to `sums`.
pub simd fn add_rows(edit sums: [F64], rows: [List<F64>], first: Size, links: [Link]) {
  require sums.size % tile_width == 0

  for group in links.chunks(4) {
    if group is [p, q, r, s] {
      a = rows[p.state][first..][..sums.size]
      b = rows[q.state][first..][..sums.size]
      c = rows[r.state][first..][..sums.size]
      d = rows[s.state][first..][..sums.size]
      for at in 0..sums.size - (tile_width - 1) by tile_width {
        var cells = load(sums, at)
        cells = plus_multiple(cells, p.chance, load(a, at))
        cells = plus_multiple(cells, q.chance, load(b, at))
        cells = plus_multiple(cells, r.chance, load(c, at))
        cells = plus_multiple(cells, s.chance, load(d, at))
        for k in 0..tile_width { sums[at + k] = cells[k] }
      }
    } else {
      for link in group {
        row = rows[link.state][first..][..sums.size]
        for at in 0..sums.size - (tile_width - 1) by tile_width {
          cells = plus_multiple(load(sums, at), link.chance, load(row, at))
          for k in 0..tile_width { sums[at + k] = cells[k] }
        }
      }
    }
  }
}

// Weights for `add_rows`. Shoppers of one product seldom reach all the others, so many are zero.
pub fn links_of(count: Size, weight: fn(Int) -> F64) -> List<Link> {
  var links = List<Link>()
  for state in 0..count {
    chance = weight(state)
    if chance != 0.0 { links.push(Link { state, chance }) }
  }

  links
}

// Links to the cells that are at least `floor`. It's quick if they're few.
pub simd fn links_from(row: [F64], floor: F64) -> List<Link> {
  var links = List<Link>(), at = 0
  while at + tile_width <= row.size {
    cells = load(row, at)
    var found = u64(masks.bitmask_x32(k => cells[k] >= floor))
    while found != 0 {
      state = at + masks.first_set_bit(found)
      links.push(Link { state, chance: row[state] })
      found = masks.clear_first_set_bit(found)
    }

    at += tile_width
  }

  for state in at..row.size {
    if row[state] >= floor { links.push(Link { state, chance: row[state] }) }
  }

  links
}

// The largest of some chances.
pub inline fn peak(chances: [F64]) -> F64 {
  var highest = 0.0
  for chance in chances {
    highest = if chance > highest { chance } else { highest }
  }

  highest
}

// Adds up the rows' first `width` cells, as `add_rows` does, on all cores.
pub fn weighted_sum(rows: [List<F64>], width: Size, links: [Link]) -> List<F64> {
  var sums = zero_row(width)
  sums.parallel_chunks(
    16 * tile_width,
    (start, edit part) => add_rows(edit part, rows, start, links),
  )
  sums.truncate(width)
  sums
}

inline fn load(row: [F64], at: Size) -> Wide {
  require at + tile_width <= row.size

  var cells = [0.0; tile_width]
  for k in 0..tile_width { cells[k] = row[at + k] }
  cells
}

inline fn plus_multiple(sums: Wide, weight: F64, cells: Wide) -> Wide {
  var next = sums
  for k in 0..tile_width { next[k] = weight.mul_add(cells[k], sums[k]) }
  next
}

// A product's right factor, cut into strips that are a tile wide, and padded with zeros. A strip
// may end early, if the rest of it is zeros.
pub type Packed { strips: List<List<Wide>> }

// Packs the cell in each row and column, on all cores. `depth` says how many rows are needed by the
// columns before a given one.
pub fn pack(width: Size, depth: pure fn(Int) -> Size, cell: pure fn(Int, Int) -> F64) -> Packed {
  strips = parallel.filled_by(width.ceil_div(tile_width), strip => {
    first = strip * tile_width
    count = min(tile_width, width - first)
    var cells = List.filled(depth(first + count), [0.0; tile_width])
    for row, edit across in cells {
      for k in 0..count { across[k] = cell(row, first + k) }
    }

    cells
  })

  Packed { strips }
}

pub fn Packed.empty(width: Size, room: Size) -> Packed {
  var strips = List.filled(width.ceil_div(tile_width), List<Wide>())
  for edit strip in strips { strip.reserve(room) }
  Packed { strips }
}

pub fn Packed.clear(edit self) {
  for edit strip in @strips { strip.clear() }
}

// Adds each row's cells from `first` on, up to the end of the last strip.
pub simd fn Packed.push_rows(edit self, rows: [List<F64>], first: Size) {
  width = @strips.size * tile_width
  for i, row in rows {
    ahead = rows[min(i + 2, rows.size - 1)]
    for at in first..first + width by lanes { ahead.prefetch(at) }
    for at, edit strip in @strips { strip.push(load(row, first + at * tile_width)) }
  }
}

// Returns the first `width` columns as rows.
pub fn Packed.columns(self, width: Size) -> Matrix {
  List.filled_by(width, column => {
    strip = @strips[column / tile_width]
    var row = zero_row(strip.size)
    for at, across in strip { row[at] = across[column % tile_width] }
    row
  })
}

// The rows' cells from `first` on, as a product's left factor.
pub fn from_column(rows: [List<F64>], first: Size) -> List<[F64]> {
  var slices = List<[F64]>()
  for row in rows { slices.push(row[first..]) }
  slices
}

// Returns `left` times `right`, without the chances that are negligible.
pub fn product(left: [List<F64>], right: Packed) -> Matrix {
  var made = zeros(left.size, right.strips.size * tile_width)
  add_product(edit made, from_column(left, 0), right)
  for edit row in made { clear_negligible(edit row) }
  made
}

// Adds `left` times `right` to `sums`, on one core.
pub simd fn add_product(edit sums: [List<F64>], left: [[F64]], right: Packed) {
  require sums.size == left.size

  depth = right.strips.last()?.size else 0
  if depth == 0 { return }
  step = depth.ceil_div(depth.ceil_div(block_depth + block_depth / 4))
  block_strips = block_cells / tile_width / step
  for start in 0..depth by step {
    for block in 0..right.strips.size by block_strips {
      for row in 0..sums.size by tile_height {
        edit rows = sums[row..min(row + tile_height, sums.size)]
        for at in block..min(block + block_strips, right.strips.size) {
          strip = right.strips[at]
          if strip.size <= start { continue }
          terms = strip[start..min(start + step, strip.size)]
          add_to_tile(edit rows, at * tile_width, Band.of(left[row..], start, terms.size), terms)
        }
      }
    }
  }
}

// The rows of a left factor that one tile reads.
data Band { a: [F64], b: [F64], c: [F64], d: [F64], e: [F64], f: [F64] }

// If there are too few rows, the last is repeated.
inline fn Band.of(rows: [[F64]], first: Size, depth: Size) -> Band {
  last = rows.size - 1
  Band {
    a: rows[0][first..][..depth],
    b: rows[min(1, last)][first..][..depth],
    c: rows[min(2, last)][first..][..depth],
    d: rows[min(3, last)][first..][..depth],
    e: rows[min(4, last)][first..][..depth],
    f: rows[min(5, last)][first..][..depth],
  }
}

inline fn Band.has_depth(self, depth: Int) -> Bool {
  @a.size == depth
    and @b.size == depth
    and @c.size == depth
    and @d.size == depth
    and @e.size == depth
    and @f.size == depth
}

inline fn Band.column(self, term: Size) -> [F64; tile_height] {
  [@a[term], @b[term], @c[term], @d[term], @e[term], @f[term]]
}

inline fn add_to_tile(edit rows: [List<F64>], column: Size, left: Band, right: [Wide]) {
  for row in rows {
    row.prefetch(column)
    row.prefetch(column + lanes)
    row.prefetch(column + 2 * lanes)
    row.prefetch(column + 3 * lanes)
  }

  sums = tile_product(left, right)
  for row in 0..tile_height {
    if row < rows.size {
      edit cells = rows[row][column..][..tile_width]
      for quarter in 0..4 {
        for k in 0..lanes { cells[quarter * lanes + k] += sums[quarter][row][k] }
      }
    }
  }
}

// A tile is four quarters, side by side.
type Quarter = [[F64; lanes]; tile_height]
type QuarterIndex = Int where 0 <= it < 4
const empty_quarter: Quarter = [[0.0; lanes]; tile_height]

// AVX-512's registers hold all four quarters at once, and other processors take one at a time.
inline fn tile_product(left: Band, right: [Wide]) -> [Quarter; 4] {
  require left.has_depth(right.size)
  claim identical(result, [
    sum_of_terms(left, right, 0, right.size),
    sum_of_terms(left, right, 1, right.size),
    sum_of_terms(left, right, 2, right.size),
    sum_of_terms(left, right, 3, right.size),
  ])
  claim never panics
  claim terminates

  if not has_avx512() {
    return [
      quarter_product(left, right, 0),
      quarter_product(left, right, 1),
      quarter_product(left, right, 2),
      quarter_product(left, right, 3),
    ]
  }

  var a = empty_quarter, b = empty_quarter, c = empty_quarter, d = empty_quarter
  for term in 0..right.size {
    a = plus_term(a, left.column(term), right[term], 0)
    b = plus_term(b, left.column(term), right[term], 1)
    c = plus_term(c, left.column(term), right[term], 2)
    d = plus_term(d, left.column(term), right[term], 3)
  }

  [a, b, c, d]
}

inline fn quarter_product(left: Band, right: [Wide], quarter: QuarterIndex) -> Quarter {
  require left.has_depth(right.size)
  claim identical(result, sum_of_terms(left, right, quarter, right.size))

  var sums = empty_quarter
  for term in 0..right.size {
    sums = plus_term(sums, left.column(term), right[term], quarter)
  }

  sums
}

inline fn plus_term(
  sums: Quarter,
  down: [F64; tile_height],
  across: Wide,
  quarter: QuarterIndex,
) -> Quarter {
  var next = sums
  for row in 0..tile_height {
    for k in 0..lanes {
      next[row][k] = down[row].mul_add(across[quarter * lanes + k], sums[row][k])
    }
  }

  next
}

spec fn sum_of_terms(left: Band, right: [Wide], quarter: QuarterIndex, count: Int) -> Quarter {
  if count <= 0 or count > right.size or not left.has_depth(right.size) { return empty_quarter }
  plus_term(
    sum_of_terms(left, right, quarter, count - 1),
    left.column(count - 1),
    right[count - 1],
    quarter,
  )
}
