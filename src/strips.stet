// A strip is up to `n` rows side by side, so that one vector holds a cell of each. `n` is a
// multiple of eight.
import ./chances { Link, unless_negligible }
import ./matrix { lanes }

type Square = [[F64; lanes]; lanes]

// Fills a strip from the start of some rows, and with zeros in place of any that are missing.
pub simd fn join<n>(rows: [List<F64>], edit strip: [[F64; n]]) {
  whole = strip.size - strip.size % lanes
  for group in 0..n by lanes {
    var done = 0
    if rows[min(group, rows.size)..min(group + lanes, rows.size)] is [a, b, c, d, e, f, g, h] {
      for at in 0..whole by lanes {
        square = flip([
          load(a, at),
          load(b, at),
          load(c, at),
          load(d, at),
          load(e, at),
          load(f, at),
          load(g, at),
          load(h, at),
        ])

        edit part = strip[at..][..lanes]
        for i in 0..lanes { store(edit part[i], group, square[i]) }
      }

      done = whole
    }

    for edit cells in strip[done..] {
      for i in group..group + lanes {
        cells[i] = if i < rows.size { rows[i][done] } else { 0.0 }
      }

      done += 1
    }
  }
}

// Writes a strip back to some rows, from their cell `first` on.
pub simd fn split<n>(strip: [[F64; n]], edit rows: [List<F64>], first: Size) {
  whole = strip.size - strip.size % lanes
  for group in 0..rows.size by lanes {
    edit some_rows = rows[group..min(group + lanes, rows.size)]
    for at in 0..whole by lanes {
      part = strip[at..][..lanes]
      var square = [[0.0; lanes]; lanes]
      for i in 0..lanes { square[i] = load(part[i], group) }
      flipped = flip(square)
      for i in 0..lanes {
        if i < some_rows.size { store(edit some_rows[i], first + at, flipped[i]) }
      }
    }

    for i, edit row in some_rows {
      for at in whole..strip.size { row[first + at] = strip[at][group + i] }
    }
  }
}

// Multiplies a strip's rows by a matrix that's given as each column's links, and writes the results
// to `rows`, without the chances that are negligible.
pub simd fn times_links<n>(strip: [[F64; n]], columns: [[Link]], edit rows: [List<F64>]) {
  var results = List.filled(8 * lanes, [0.0; n])
  for start in 0..columns.size by 8 * lanes {
    count = min(results.size, columns.size - start)
    for at in 0..count {
      ahead = columns[min(start + at + 4, columns.size - 1)]
      for i in 0..ahead.size by 4 { ahead.prefetch(i) }
      var sums = [0.0; n]
      for link in columns[start + at] {
        cells = strip[link.state]
        for k in 0..n { sums[k] = link.chance.mul_add(cells[k], sums[k]) }
      }

      edit result = results[at]
      for k in 0..n { result[k] = unless_negligible(sums[k]) }
    }

    split(results[..count], edit rows, start)
  }
}

// Transposes by exchanging single cells, then pairs, and then fours, which are one shuffle each.
inline fn flip(square: Square) -> Square {
  var ones = square, twos = square, fours = square
  for i in 0..lanes {
    for k in 0..lanes { ones[i][k] = square[(i & 6) | (k & 1)][(k & 6) | (i & 1)] }
  }

  for i in 0..lanes {
    for k in 0..lanes { twos[i][k] = ones[(i & 5) | (k & 2)][(k & 5) | (i & 2)] }
  }

  for i in 0..lanes {
    for k in 0..lanes { fours[i][k] = twos[(i & 3) | (k & 4)][(k & 3) | (i & 4)] }
  }

  fours
}

inline fn load(row: [F64], at: Size) -> [F64; lanes] {
  require at + lanes <= row.size

  var cells = [0.0; lanes]
  for k in 0..lanes { cells[k] = row[at + k] }
  cells
}

inline fn store(edit row: [F64], at: Size, cells: [F64; lanes]) {
  require at + lanes <= row.size

  for k in 0..lanes { row[at + k] = cells[k] }
}
