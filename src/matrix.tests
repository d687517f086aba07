// The cells are small whole numbers, so sums are exact in any order.
fn sample(salt: Int, row: Int, column: Int) -> F64 {
  F64((salt + row * 31 + column * 17 + row * column) % 11 - 3)
}

fn sample_matrix(height: Size, width: Size) -> Matrix {
  var made = Matrix.zeros(height, width)
  for row in 0..height {
    for column in 0..width { made.row(row)[column] = sample(0, row, column) }
  }

  made
}

// The matrix has a margin around the product, which must be left alone.
fn check_product(height: Size, depth: Size, width: Size) {
  var sums = sample_matrix(height + 3, width + 2)
  left = left_factor(height, depth, (row, column) => sample(1, row, column))
  right = right_factor(depth, width, (row, column) => sample(2, row, column))
  sums.add_product(2, left, right)

  for row in 0..height + 3 {
    for column in 0..width + 2 {
      var expected = sample(0, row, column)
      if 2 <= row < height + 2 and column < width {
        for term in 0..depth {
          expected += sample(1, row - 2, term) * sample(2, term, column)
        }
      }

      expect sums.row(row)[column] == expected
    }
  }
}

test "a product matches three plain loops, around a tile's edges" {
  check_product(each(0, 1, 6, 7), each(1, 5), each(0, 1, 31, 32, 33))
}

test "a product may span several bands and blocks" {
  check_product(band_height + 7, 2, block_width + 33)
}

test "a weighted sum of rows matches two plain loops" {
  weights = List.filled_by(each(0..=12), i => sample(3, i, 0))
  var sums = List.filled(each(0, 1, 37), 1.0)
  sample_matrix(14, 40).sum_rows(2, weights, edit sums)

  for column, sum in sums {
    var expected = 1.0
    for i, weight in weights { expected += weight * sample(0, 2 + i, column) }
    expect sum == expected
  }
}
