// Reads the usual rows of the substitutes file, several times faster than the CSV library does.
// It declines anything else, valid or not.
import masks
import ./chances { Pair }
import ./fraction
import ./input/substitutes_file { Columns }
import ./names { Guess, Names }

// Separators are found a block at a time, so a text needs this many more bytes after its rows.
pub const padding = 64

const quote_or_line_break = ascii_set("\"\r\n")

// Where each cell ends, and how many of them end a line.
data Cells { ends: List<u32>, lines: Int }

// Reads `text[start..end]`, which is whole lines.
pub simd fn read(text: [u8], start: u32, end: u32, columns: Columns, known: Names) -> List<Pair>? {
  require 0 < start <= end, Int(end) + padding <= text.size

  cells = try find_cells(text, start, end)
  if cells.ends.size != 1 + cells.lines * columns.count { return none }

  var pairs = List<Pair>(), from_guess = Guess {}, to_guess = Guess {}
  pairs.reserve(cells.lines)
  for line in 0..cells.lines {
    ends = cells.ends[line * columns.count..][..columns.count + 1]
    line_end = Int(ends[columns.count])
    if text[line_end] != '\n' { return none }
    last = line_end - Int(text[line_end - 1] == '\r')
    (from_start, from_end) = cell_span(ends, columns.from, last)
    (to_start, to_end) = cell_span(ends, columns.to, last)
    (chance_start, chance_end) = cell_span(ends, columns.chance, last)
    from = try known.find(text, from_start, from_end, edit from_guess)
    to = try known.find(text, to_start, to_end, edit to_guess)
    chance = try fraction.parse(text, chance_start, chance_end)
    if from == to or not (0.0 <= chance <= 1.0) { return none }
    for column in columns.ignored {
      (cell_start, cell_end) = cell_span(ends, column, last)
      if not is_simple_cell(text[cell_start..cell_end]) { return none }
    }

    pairs.push(Pair { from, to, chance })
  }

  pairs
}

inline fn cell_span(ends: [u32], column: Size, line_end: Int) -> (Int, Int) {
  (Int(ends[column]) + 1, min(Int(ends[column + 1]), line_end))
}

// Finds the commas and line feeds outside quotes, after the one that comes before `start`.
inline fn find_cells(text: [u8], start: u32, end: u32) -> Cells? {
  var ends: List<u32> = [start - 1], count = 1, lines = 0, quoted: u64 = 0
  for at in Int(start)..Int(end) by 64 {
    block = text[at..][..64]
    wanted = u64.max_value() >> max(at + 64 - end, 0)
    quotes = masks.bitmask_x64(k => block[k] == '"') & wanted
    if (quotes | quoted) != 0 { quoted = running_parity(quotes) ^ (0 -% (quoted >> 63)) }
    feeds = masks.bitmask_x64(k => block[k] == '\n') & wanted & ~quoted
    var found = (masks.bitmask_x64(k => block[k] == ',') & wanted & ~quoted) | feeds
    lines += feeds.count_ones()

    // Writing eight at a time, even past the last, makes the branch predictable.
    if ends.size < count + 64 { ends.grow_by(ends.size + 4096, 0) }
    var next = count
    count += found.count_ones()
    while next < count {
      edit slots = ends[next..][..8]
      for k in 0..8 {
        slots[k] = u32(at + masks.first_set_bit(found))
        found = masks.clear_first_set_bit(found)
      }

      next += 8
    }
  }

  if (quoted >> 63) != 0 { return none }
  ends.truncate(count)
  Cells { ends, lines }
}

// Sets each bit that has an odd number of set bits at or below it.
inline fn running_parity(bits: u64) -> u64 {
  var parity = bits
  for level in 0..6 { parity ^= parity <<% (1 << level) }
  parity
}

fn is_simple_cell(cell: [u8]) -> Bool {
  inner = cell.strip_prefix("\"")?.strip_suffix("\"") else cell
  inner.find_in(quote_or_line_break) is none and inner.utf8() is not none
}
