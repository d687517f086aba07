// Finds a file's columns, and reads the numbers in its cells. Every number's range is checked here.
import csv
import ../catalog { max_whole_number }
import ../sheet { cell }
import ./errors { InputError }

// The refusal cites `line`, if there is one. Only those about the shelves' columns do.
pub fn find_column(rows: csv.Reader, name: Str, line: Size? = none) -> Size {
  rows.names.find_where(header => header == name) else fail InputError.missing_column(name, line)
}

pub fn whole_number(rows: csv.Reader, column: Size, low: Size) -> Size {
  claim succeeds == is_whole(cell(rows, column).bytes, low)
  claim if succeeds { whole_value(cell(rows, column).bytes) == result }

  text = cell(rows, column)
  if text.parse_digits(10) is some(value) and low <= value <= max_whole_number { return value }
  fail InputError.bad_row(rows.line, :bad_whole_number(rows.names[column], text, low))
}

pub fn number(rows: csv.Reader, column: Size, low: F64, high: F64) -> F64 {
  claim succeeds == (cell(rows, column).to_float() is some(value) and low <= value <= high)
  claim if succeeds { cell(rows, column).to_float() == result }

  text = cell(rows, column)
  if text.to_float() is some(value) and low <= value <= high { return value }
  fail InputError.bad_row(rows.line, :bad_number(rows.names[column], text, low, high))
}

pub spec fn whole_value(digits: [u8]) -> Int? {
  if digits.size <= Size.max_items() { digits.parse_digits(10) } else { none }
}

pub spec fn is_whole(digits: [u8], low: Int) -> Bool {
  whole_value(digits) is some(value) and low <= value <= 1_000_000_000
}
