// The cells are small whole numbers, so sums are exact in any order.
fn sample(salt: Int, row: Int, column: Int) -> F64 {
  F64((salt + row * 31 + column * 17 + row * column) % 11 - 3)
}

fn sample_matrix(salt: Int, height: Size, width: Size) -> Matrix {
  List.filled_by(height, row => List.filled_by(padded(width), column => sample(salt, row, column)))
}

fn cut_to(row: [F64], width: Size) -> List<F64> {
  List.filled_by(row.size, at => if at < width { row[at] } else { 0.0 })
}

// The matrix has a margin around the product, which must be left alone.
fn check_product(height: Size, depth: Size, width: Size) {
  var sums = sample_matrix(0, height + 3, width + 2)
  left = sample_matrix(1, height, depth + 1)
  right = pack_rows(sample_matrix(2, depth, width).map(row => cut_to(row, width)), width)
  add_product(edit sums[2..height + 2], from_column(left, 1), right)

  for row in 0..height + 3 {
    for column in 0..width + 2 {
      var expected = sample(0, row, column)
      if 2 <= row < height + 2 and column < width {
        for term in 0..depth {
          expected += sample(1, row - 2, term + 1) * sample(2, term, column)
        }
      }

      expect sums[row][column] == expected
    }
  }
}

test "a product matches three plain loops, around a tile's edges" {
  check_product(each(0, 1, 6, 7), each(0, 1, 5), each(0, 1, 31, 32, 33))
}

test "a product may span several blocks" {
  check_product(7, 2 * block_depth + 1, 2 * block_cells / block_depth + 33)
}

test "a triangular factor can leave out its zeros" {
  left = sample_matrix(1, 7, 70)
  columns = List.filled_by(70, column => List.filled_by(70, row => F64(max(column - row + 1, 0))))
  expect product(left, pack_columns(columns, end => end))
    == product(left, pack_columns(columns, _ => 70))
}

test "a weighted sum of rows matches two plain loops" {
  count = each(0..=12)
  var sums = List.filled(each(0, 32, 64), 1.0)
  add_rows(edit sums, sample_matrix(0, 12, 70), 2, links_of(count, i => sample(3, i, 0)))

  for column, sum in sums {
    var expected = 1.0
    for i in 0..count { expected += sample(3, i, 0) * sample(0, i, 2 + column) }
    expect sum == expected
  }
}

test "rows become columns, directly or by way of packing" {
  (height, width) = (each(0, 7, 8, 43), each(0, 5, 33))
  rows = sample_matrix(0, height, width)
  var packed = Packed.empty(width, 0)
  packed.push_rows(rows, 0)
  expect packed.columns(width) == transposed(rows, width)
  for column, cells in transposed(rows, width) {
    expect cells[..height] == rows.map(row => row[column])
  }
}

test "bands cover the rows, in whole units" (height: u16) {
  edges = band_edges(height, 96, 24)
  expect edges[0] == 0 and edges.last() == Int(height)
  for at in 1..edges.size {
    expect edges[at - 1] % 24 == 0 and 0 < edges[at] - edges[at - 1] <= 96
  }
}
