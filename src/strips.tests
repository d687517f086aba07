fn sample_rows(height: Size, width: Size) -> List<List<F64>> {
  List.filled_by(height, row => List.filled_by(width, column => F64(100 * row + column)))
}

test "a strip holds its rows side by side, and gives them back" {
  (height, width) = (each(0, 7, 8, 9, 16), each(0, 7, 8, 19))
  rows = sample_rows(height, width)
  var strip = List.filled(width, [-1.0; 16])
  join(rows, edit strip)
  for column, cells in strip {
    for row, cell in cells {
      expect cell == if row < height { rows[row][column] } else { 0.0 }
    }
  }

  var back = List.filled(height, List.filled(width + 1, -1.0))
  split(strip, edit back, 1)
  expect back == rows.map(row => [-1.0] + row)
}

test "multiplying by links matches plain loops" {
  rows = sample_rows(each(3, 16), 10)
  lists = List.filled_by(70, column => {
    List.filled_by(column % 4, i => Link { state: (column + 3 * i) % 10, chance: F64(i + 1) })
  })

  var columns = List<[Link]>(), strip = List.filled(10, [0.0; 16])
  for links in lists { columns.push(links) }
  join(rows, edit strip)
  var found = List.filled(rows.size, List.filled(70, -1.0))
  times_links(strip, columns, edit found)
  expect found
    == rows.map(row => lists.map(links => links.sum(link => link.chance * row[link.state])))
}
