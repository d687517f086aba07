// Reads a CSV table by its headings. The claims tie each cell to the CSV library's own definition
// of a text's table, so that the readers' claims can speak of what the file says.
import csv

pub type Record = List<List<u8>>

// Headings ignore case, and the spaces around them.
pub fn open(text: Str) -> csv.Reader {
  claim if succeeds { is_reading(result, text, 0) }

  var rows = csv.named_reader(text, ',')
  rows.rename_columns(name => name.trim().lower_ascii())
  rows
}

// Moves to the next row, or returns false if there's none.
pub fn next(edit rows: csv.Reader) -> Bool {
  proved require is_plain(rows)
  claim is_plain(rows) and rows.names == old rows.names
  claim if succeeds { result == (unread(old rows).size > 0) }
  claim if succeeds and result {
    are_same(rows.row, unread(old rows)[0]) and unread(rows) == unread(old rows)[1..]
  }

  rows.next()
}

pub fn cell(rows: csv.Reader, column: Size) -> Str { rows.row[column].trim() }

spec fn table_of(text: [u8]) -> List<Record> { csv.table_of(csv.without_bom(text, true), ',') }

// The rows after the header.
pub spec fn records(text: [u8]) -> List<Record> { table_of(text)[min(1, table_of(text).size)..] }

pub spec fn headings(text: [u8]) -> List<List<u8>> {
  (table_of(text).first() else []).map(name => name.trim().lower_ascii())
}

// Every row and the header has a line to itself, so none can have swallowed another.
pub spec fn has_no_line_breaks(text: [u8]) -> Bool {
  every record in table_of(text) { is_one_line(record) }
}

spec fn is_one_line(record: Record) -> Bool {
  every content in record { not content.has('\n') and not content.has('\r') }
}

// The cell under a heading, without the spaces around it.
pub spec fn cell_in(text: [u8], row: Int, heading: [u8]) -> [u8] {
  column = headings(text).find_where(name => name == heading) else return []
  (records(text).get(row)?.get(column) else []).trim()
}

pub spec fn number_in(text: [u8], row: Int, heading: [u8]) -> F64? {
  digits = cell_in(text, row, heading)
  if digits.size <= Size.max_items() { digits.to_float() } else { none }
}

// The reader has read the text's header, and `done` rows after it.
pub spec fn is_reading(rows: csv.Reader, text: [u8], done: Int) -> Bool {
  is_plain(rows)
    and are_same(rows.names, headings(text))
    and 0 <= done <= records(text).size
    and unread(rows) == records(text)[done..]
}

spec fn is_plain(rows: csv.Reader) -> Bool { rows.separator_byte() == ',' and not rows.is_exact() }

spec fn unread(rows: csv.Reader) -> List<Record> { csv.table_of(rows.remaining(), ',') }

spec fn are_same(cells: [Text], record: Record) -> Bool {
  cells.size == record.size
    and every column in 0..cells.size { cells[column].bytes == record[column] }
}
