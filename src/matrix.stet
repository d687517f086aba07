// Dense matrices, and the two vector kernels that do nearly all of the planner's arithmetic.
//
// A matrix is a list of rows, so that rows can be swapped, handed on and freed one at a time. Every
// kernel adds its terms in the same order, by fused multiply-adds, so an answer doesn't depend on
// the processor's vector width or on the number of cores.
import masks
import parallel
import ./chances { Link, unless_negligible }
import ./strips

// A tile is the part of a product that's summed in registers: 24 of AVX-512's 32.
const tile_height = 6
pub const tile_width = 4 * lanes
pub const lanes = 8

// A product is taken a block of its right factor at a time, which stays in the second-level cache.
pub const block_depth = 256
const block_cells = 48 * 1024

// How far ahead a tile fetches its right factor from that cache.
const terms_ahead = 6

// Enough rows for one core to take at a time.
const band_height = 32 * tile_height

pub type Matrix = List<List<F64>>
type Wide = [F64; tile_width]

// The kernels write whole tiles, so a row that they add to is padded to this size.
pub fn padded(width: Size) -> Size { width.round_up(tile_width) }

pub fn zero_row(width: Size) -> List<F64> { List.filled(padded(width), 0.0) }

pub fn zeros(height: Size, width: Size) -> Matrix { List.filled_by(height, _ => zero_row(width)) }

// Rows are allocated one at a time, which a system allows until it has to kill the program. Asking
// for all `count` cells at once makes a hopeless run stop straight away, as out of memory.
pub fn check_memory(count: Int) {
  var cells = List<F64>()
  cells.reserve(count)
}

// Where to cut some rows into bands of at most `max_height`, from 0 to `height`. The last bands are
// smaller, so that the cores finish together.
pub fn band_edges(height: Size, max_height: Size, unit: Size) -> List<Int> {
  require 0 < unit <= max_height

  var edges: List<Int> = [0], end = 0
  while end < height {
    end = min(end + ((height - end) / 6).round_up(unit).clamp(unit, max_height), height)
    edges.push(end)
  }

  edges
}

// The edges of bands of a product's left factor.
pub fn row_bands(height: Size) -> List<Int> { band_edges(height, band_height, 8 * tile_height) }

// Makes a matrix on all cores, by calling `band` with the start and end of each band of rows.
pub fn by_bands(edges: [Int], band: pure fn(Size, Size) -> Matrix) -> Matrix {
  var rows = Matrix()
  bands = parallel.filled_by(edges.size - 1, i => band(edges[i], edges[i + 1]))
  for made in take bands { rows.append(made) }
  rows
}

// Edits each band of rows on all cores. `change` is also given the band's start. Unlike
// `parallel.parts`, this hands the bands out one at a time, so a slow core holds up less.
pub fn edit_bands(edit rows: [List<F64>], edges: [Int], change: pure fn(Size, edit [List<F64>])) {
  var bands = List.filled(edges.size - 1, Matrix())
  for at, edit band in bands {
    for edit row in rows[edges[at]..edges[at + 1]] { band.push(replace(edit row, [])) }
  }

  bands.parallel_each((at, edit band) => change(edges[at], edit band))
  for at, edit band in bands {
    for i, edit row in band { swap(edit rows[edges[at] + i], edit row) }
  }
}

pub simd fn clear_negligible(edit row: [F64]) {
  for edit chance in row { chance = unless_negligible(chance) }
}

// For each link, adds its chance times the cells of its state's row from `first` on to `sums`.
pub simd fn add_rows(edit sums: [F64], rows: [List<F64>], first: Size, links: [Link]) {
  require sums.size % tile_width == 0

  for group in links.chunks(4) {
    if group is [p, q, r, s] {
      a = rows[p.state][first..][..sums.size]
      b = rows[q.state][first..][..sums.size]
      c = rows[r.state][first..][..sums.size]
      d = rows[s.state][first..][..sums.size]
      for at in 0..sums.size - (tile_width - 1) by tile_width {
        var cells = load(sums, at)
        cells = plus_multiple(cells, p.chance, load(a, at))
        cells = plus_multiple(cells, q.chance, load(b, at))
        cells = plus_multiple(cells, r.chance, load(c, at))
        cells = plus_multiple(cells, s.chance, load(d, at))
        for k in 0..tile_width { sums[at + k] = cells[k] }
      }
    } else {
      for link in group {
        row = rows[link.state][first..][..sums.size]
        for at in 0..sums.size - (tile_width - 1) by tile_width {
          cells = plus_multiple(load(sums, at), link.chance, load(row, at))
          for k in 0..tile_width { sums[at + k] = cells[k] }
        }
      }
    }
  }
}

// Weights for `add_rows`. Shoppers of one product seldom reach all the others, so many are zero.
pub fn links_of(count: Size, weight: fn(Int) -> F64) -> List<Link> {
  var links = List<Link>()
  for state in 0..count {
    chance = weight(state)
    if chance != 0.0 { links.push(Link { state, chance }) }
  }

  links
}

// Links to the cells that are at least `floor`. It's quick if they're few.
pub simd fn links_from(row: [F64], floor: F64) -> List<Link> {
  var links = List<Link>(), at = 0
  while at + tile_width <= row.size {
    cells = load(row, at)
    var found = u64(masks.bitmask_x32(k => cells[k] >= floor))
    while found != 0 {
      state = at + masks.first_set_bit(found)
      links.push(Link { state, chance: row[state] })
      found = masks.clear_first_set_bit(found)
    }

    at += tile_width
  }

  for state in at..row.size {
    if row[state] >= floor { links.push(Link { state, chance: row[state] }) }
  }

  links
}

// The largest of some chances.
pub inline fn peak(chances: [F64]) -> F64 {
  var highest = 0.0
  for chance in chances {
    highest = if chance > highest { chance } else { highest }
  }

  highest
}

// Adds up the rows' first `width` cells, as `add_rows` does, on all cores.
pub fn weighted_sum(rows: [List<F64>], width: Size, links: [Link]) -> List<F64> {
  var sums = zero_row(width)
  sums.parallel_chunks(
    16 * tile_width,
    (start, edit part) => add_rows(edit part, rows, start, links),
  )
  sums.truncate(width)
  sums
}

inline fn load(row: [F64], at: Size) -> Wide {
  require at + tile_width <= row.size

  var cells = [0.0; tile_width]
  for k in 0..tile_width { cells[k] = row[at + k] }
  cells
}

inline fn plus_multiple(sums: Wide, weight: F64, cells: Wide) -> Wide {
  var next = sums
  for k in 0..tile_width { next[k] = weight.mul_add(cells[k], sums[k]) }
  next
}

// A product's right factor, cut into strips that are a tile wide, and padded with zeros. A strip
// may end early, if the rest of it is zeros.
pub type Packed { strips: List<List<Wide>> }

// Packs some rows as its columns, on all cores. `depth` says how many cells are needed by the
// columns before a given one.
pub fn pack_columns(columns: [List<F64>], depth: pure fn(Int) -> Size) -> Packed {
  packed = parallel.filled_by(columns.size.ceil_div(tile_width), at => {
    end = min((at + 1) * tile_width, columns.size)
    var strip = List.filled(depth(end), [0.0; tile_width])
    strips.join(columns[at * tile_width..end], edit strip)
    strip
  })

  Packed { strips: packed }
}

// Packs the first `width` cells of some rows, on all cores.
pub fn pack_rows(rows: [List<F64>], width: Size) -> Packed {
  packed = parallel.filled_by(width.ceil_div(tile_width), at => {
    var strip = Packed.empty(tile_width, rows.size)
    strip.push_rows(rows, at * tile_width)
    replace(edit strip.strips[0], [])
  })

  Packed { strips: packed }
}

pub fn Packed.empty(width: Size, room: Size) -> Packed {
  var packed = Packed { strips: List.filled(width.ceil_div(tile_width), List<Wide>()) }
  for edit strip in packed.strips { strip.reserve(room) }
  packed
}

pub fn Packed.clear(edit self) {
  for edit strip in @strips { strip.clear() }
}

// Adds each row's cells from `first` on, up to the end of the last strip.
pub simd fn Packed.push_rows(edit self, rows: [List<F64>], first: Size) {
  width = @strips.size * tile_width
  for i, row in rows {
    ahead = rows[min(i + 4, rows.size - 1)]
    for at in first..first + width by lanes { ahead.prefetch(at) }
    for at, edit strip in @strips { strip.push(load(row, first + at * tile_width)) }
  }
}

// Returns the first `width` columns as rows.
pub fn Packed.columns(self, width: Size) -> Matrix {
  var rows = zeros(width, @strips.first()?.size else 0)
  for at, strip in @strips {
    strips.split(strip, edit rows[at * tile_width..min((at + 1) * tile_width, width)], 0)
  }

  rows
}

// Returns the first `width` columns as rows.
pub simd fn transposed(rows: [List<F64>], width: Size) -> Matrix {
  var columns = zeros(width, rows.size), strip = List.filled(tile_width, [0.0; tile_width])
  for first in 0..width by tile_width {
    edit group = columns[first..min(first + tile_width, width)]
    for start in 0..rows.size by tile_width {
      count = min(tile_width, rows.size - start)
      for i in 0..count { strip[i] = load(rows[start + i], first) }
      strips.split(strip[..count], edit group, start)
    }
  }

  columns
}

// The rows' cells from `first` on, as a product's left factor.
pub fn from_column(rows: [List<F64>], first: Size) -> List<[F64]> {
  var slices = List<[F64]>()
  for row in rows { slices.push(row[first..]) }
  slices
}

// Returns `left` times `right`, without the chances that are negligible.
pub fn product(left: [List<F64>], right: Packed) -> Matrix {
  var made = zeros(left.size, right.strips.size * tile_width)
  add_product(edit made, from_column(left, 0), right)
  for edit row in made { clear_negligible(edit row) }
  made
}

// Adds `left` times `right` to `sums`, on one core.
pub simd fn add_product(edit sums: [List<F64>], left: [[F64]], right: Packed) {
  require sums.size == left.size

  depth = right.strips.last()?.size else 0
  if depth == 0 { return }
  step = depth.ceil_div(depth.ceil_div(block_depth + block_depth / 4))
  block_strips = block_cells / tile_width / step
  for start in 0..depth by step {
    for block in 0..right.strips.size by block_strips {
      for row in 0..sums.size by tile_height {
        edit rows = sums[row..min(row + tile_height, sums.size)]
        for at in block..min(block + block_strips, right.strips.size) {
          strip = right.strips[at]
          if strip.size <= start { continue }
          terms = strip[start..min(start + step, strip.size)]
          add_to_tile(edit rows, at * tile_width, Band.of(left[row..], start, terms.size), terms)
        }
      }
    }
  }
}

// The rows of a left factor that one tile reads.
data Band { a: [F64], b: [F64], c: [F64], d: [F64], e: [F64], f: [F64] }

// If there are too few rows, the last is repeated.
inline fn Band.of(rows: [[F64]], first: Size, depth: Size) -> Band {
  last = rows.size - 1
  Band {
    a: rows[0][first..][..depth],
    b: rows[min(1, last)][first..][..depth],
    c: rows[min(2, last)][first..][..depth],
    d: rows[min(3, last)][first..][..depth],
    e: rows[min(4, last)][first..][..depth],
    f: rows[min(5, last)][first..][..depth],
  }
}

inline fn Band.has_depth(self, depth: Int) -> Bool {
  @a.size == depth
    and @b.size == depth
    and @c.size == depth
    and @d.size == depth
    and @e.size == depth
    and @f.size == depth
}

inline fn Band.column(self, term: Size) -> [F64; tile_height] {
  require @has_depth(@a.size), term < @a.size
  claim never panics

  [@a[term], @b[term], @c[term], @d[term], @e[term], @f[term]]
}

inline fn add_to_tile(edit rows: [List<F64>], column: Size, left: Band, right: [Wide]) {
  for row in rows {
    row.prefetch(column)
    row.prefetch(column + lanes)
    row.prefetch(column + 2 * lanes)
    row.prefetch(column + 3 * lanes)
  }

  sums = tile_product(left, right)
  for row in 0..tile_height {
    if row < rows.size {
      edit cells = rows[row][column..][..tile_width]
      for quarter in 0..4 {
        for k in 0..lanes { cells[quarter * lanes + k] += sums[quarter][row][k] }
      }
    }
  }
}

// A tile is four quarters, side by side.
type Quarter = [[F64; lanes]; tile_height]
type QuarterIndex = Int where 0 <= it < 4
const empty_quarter: Quarter = [[0.0; lanes]; tile_height]

// AVX-512's registers hold all four quarters at once, and other processors take one at a time.
inline fn tile_product(left: Band, right: [Wide]) -> [Quarter; 4] {
  require left.has_depth(right.size)
  claim identical(result, [
    sum_of_terms(left, right, 0, right.size),
    sum_of_terms(left, right, 1, right.size),
    sum_of_terms(left, right, 2, right.size),
    sum_of_terms(left, right, 3, right.size),
  ])
  claim never panics
  claim terminates

  if not has_avx512() {
    return [
      quarter_product(left, right, 0),
      quarter_product(left, right, 1),
      quarter_product(left, right, 2),
      quarter_product(left, right, 3),
    ]
  }

  var a = empty_quarter, b = empty_quarter, c = empty_quarter, d = empty_quarter
  for term in 0..right.size {
    right.prefetch(term + terms_ahead)
    a = plus_term(a, left.column(term), right[term], 0)
    b = plus_term(b, left.column(term), right[term], 1)
    c = plus_term(c, left.column(term), right[term], 2)
    d = plus_term(d, left.column(term), right[term], 3)
  }

  [a, b, c, d]
}

inline fn quarter_product(left: Band, right: [Wide], quarter: QuarterIndex) -> Quarter {
  require left.has_depth(right.size)
  claim identical(result, sum_of_terms(left, right, quarter, right.size))

  var sums = empty_quarter
  for term in 0..right.size {
    sums = plus_term(sums, left.column(term), right[term], quarter)
  }

  sums
}

inline fn plus_term(
  sums: Quarter,
  down: [F64; tile_height],
  across: Wide,
  quarter: QuarterIndex,
) -> Quarter {
  var next = sums
  for row in 0..tile_height {
    for k in 0..lanes {
      next[row][k] = down[row].mul_add(across[quarter * lanes + k], sums[row][k])
    }
  }

  next
}

spec fn sum_of_terms(left: Band, right: [Wide], quarter: QuarterIndex, count: Int) -> Quarter {
  if count <= 0 or count > right.size or not left.has_depth(right.size) { return empty_quarter }
  plus_term(
    sum_of_terms(left, right, quarter, count - 1),
    left.column(count - 1),
    right[count - 1],
    quarter,
  )
}
