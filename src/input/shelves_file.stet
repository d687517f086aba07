// Reads the shelves file.
import ../catalog { Shelf }
import ../sheet { cell, cell_in, has_no_line_breaks, records }
import ./cells { find_column, is_whole, whole_number, whole_value }
import ./errors { InputError }

// Reads a table with the columns shelf, space and least.
pub fn read_shelves(text: Str) -> List<Shelf> {
  claim if succeeds {
    result.size == records(text).size and has_no_line_breaks(text)
  }

  claim if succeeds {
    every row, shelf in result { is_shelf_in(text, row, shelf) and is_good_shelf(text, row) }
  }

  claim if fails InputError.bad_row(_, _) {
    any row in 0..records(text).size { not is_good_shelf(text, row) }
  }

  var rows = sheet.open(text)
  name_column = find_column(rows, "shelf", rows.line)
  space_column = find_column(rows, "space", rows.line)
  least_column = find_column(rows, "least", rows.line)

  var shelves = List<Shelf>(), names = Set<Text>()
  while sheet.next(edit rows, text) {
    invariant sheet.is_reading(rows, text, shelves.size)
    invariant every row, shelf in shelves {
      is_shelf_in(text, row, shelf) and is_good_shelf(text, row)
    }

    invariant every shelf in shelves { names.has(shelf.name) }
    invariant every known in names {
      any shelf in shelves { shelf.name == known }
    }

    prove cell(rows, name_column).bytes == cell_in(text, shelves.size, "shelf")
    prove cell(rows, space_column).bytes == cell_in(text, shelves.size, "space")
    prove cell(rows, least_column).bytes == cell_in(text, shelves.size, "least")
    name = cell(rows, name_column)
    if name.is_empty() { fail InputError.bad_row(rows.line, :blank_shelf) }
    if names.has(name) { fail InputError.bad_row(rows.line, :repeated_shelf(name)) }
    names.add(name)
    space = whole_number(rows, space_column, 0)
    is_blank = cell(rows, least_column).is_empty()
    least = if is_blank { 0 } else { whole_number(rows, least_column, 0) }
    shelves.push(Shelf { name, space, least })
  }

  shelves
}

pub spec fn is_shelf_in(text: [u8], row: Int, shelf: Shelf) -> Bool {
  least = cell_in(text, row, "least")
  shelf.name.bytes == cell_in(text, row, "shelf")
    and whole_value(cell_in(text, row, "space")) == shelf.space
    and if least.size == 0 { shelf.least == 0 } else { whole_value(least) == shelf.least }
}

pub spec fn is_good_shelf(text: [u8], row: Int) -> Bool {
  (name, least) = (cell_in(text, row, "shelf"), cell_in(text, row, "least"))
  name.size > 0
    and (every earlier in 0..row { cell_in(text, earlier, "shelf") != name })
    and is_whole(cell_in(text, row, "space"), 0)
    and (least.size == 0 or is_whole(least, 0))
}
