// Reads a CSV table by its headings. The claims tie each cell to the CSV library's own definition
// of a text's table, so that the readers' claims can speak of what the file says.
import csv

pub type Record = List<List<u8>>

const line_breaks = ascii_set("\r\n")

// CSV allows a line break between quotes, but then two stray quotes swallow the rows between them.
pub data LineBreak { line: Size }

pub LineBreak is Shown {
  fn text(self) -> LogLine {
    "line {@line}: a quote isn't closed before a line break, which no cell may have"
  }
}

// Headings ignore case, and the spaces around them.
pub fn open(text: Str) -> csv.Reader {
  claim if succeeds { is_reading(result, text, 0) }

  var rows = csv.named_reader(text, ',') catch e { refuse_malformed(text, e) }
  refuse_line_breaks(rows.names, rows.line)
  rows.rename_columns(name => name.trim().lower_ascii())
  rows
}

// Moves to the next row of `text`, or returns false if there's none.
pub fn next(edit rows: csv.Reader, text: Str) -> Bool {
  proved require is_plain(rows)
  claim is_plain(rows) and rows.names == old rows.names
  claim if succeeds { result == (unread(old rows).size > 0) }
  claim if succeeds and result {
    are_same(rows.row, unread(old rows)[0]) and unread(rows) == unread(old rows)[1..]
  }

  claim if succeeds and result { is_one_line(unread(old rows)[0]) }

  has_row = rows.next() catch e { refuse_malformed(text, e) }
  if has_row { refuse_line_breaks(rows.row, rows.line) }
  has_row
}

// The first cell that has a line break starts on its row's first line.
fn refuse_line_breaks(cells: [Text], line: Size) {
  claim succeeds == every content in cells { is_unbroken(content.bytes) }

  if cells.any(content => content.find_in(line_breaks) is not none) { fail LineBreak { line } }
}

// A quote that's left open often spoils the CSV further on, and then it's the first mistake.
fn refuse_malformed(text: Str, error: csv.ParseError) -> never {
  var rest = text
  for line in 1..=error.line {
    end = rest.find_in(line_breaks) else break
    if ends_in_quotes(rest[..end]) { fail LineBreak { line } }
    rest = rest.cut('\n').1 else break
  }

  fail error
}

fn ends_in_quotes(line: Str) -> Bool {
  if not line.has('"') { return false }
  _ = csv.rows(line, ',') catch e { return e.kind is :unclosed_quote }
  false
}

pub fn cell(rows: csv.Reader, column: Size) -> Str { rows.row[column].trim() }

spec fn table_of(text: [u8]) -> List<Record> { csv.table_of(csv.without_bom(text, true), ',') }

// The rows after the header.
pub spec fn records(text: [u8]) -> List<Record> { table_of(text)[min(1, table_of(text).size)..] }

pub spec fn headings(text: [u8]) -> List<List<u8>> {
  (table_of(text).first() else []).map(name => name.trim().lower_ascii())
}

// Every row and the header has a line to itself, so none can have swallowed another.
pub spec fn has_no_line_breaks(text: [u8]) -> Bool {
  every record in table_of(text) { is_one_line(record) }
}

spec fn is_one_line(record: Record) -> Bool {
  every content in record { is_unbroken(content) }
}

spec fn is_unbroken(content: [u8]) -> Bool { not content.has('\n') and not content.has('\r') }

// The cell under a heading, without the spaces around it.
pub spec fn cell_in(text: [u8], row: Int, heading: [u8]) -> [u8] {
  column = headings(text).find_where(name => name == heading) else return []
  (records(text).get(row)?.get(column) else []).trim()
}

pub spec fn number_in(text: [u8], row: Int, heading: [u8]) -> F64? {
  digits = cell_in(text, row, heading)
  if digits.size <= Size.max_items() { digits.to_float() } else { none }
}

// The reader has read the text's header, and `done` rows after it.
pub spec fn is_reading(rows: csv.Reader, text: [u8], done: Int) -> Bool {
  is_plain(rows)
    and are_same(rows.names, headings(text))
    and 0 <= done <= records(text).size
    and unread(rows) == records(text)[done..]
    and every row, record in table_of(text) {
      if row <= done { is_one_line(record) }
    }
}

spec fn is_plain(rows: csv.Reader) -> Bool { rows.separator_byte() == ',' and not rows.is_exact() }

spec fn unread(rows: csv.Reader) -> List<Record> { csv.table_of(rows.remaining(), ',') }

spec fn are_same(cells: [Text], record: Record) -> Bool {
  cells.size == record.size
    and every column in 0..cells.size { cells[column].bytes == record[column] }
}
