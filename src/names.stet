// Finds the product that a CSV cell names, straight from the file's bytes.
import ./catalog { Product }

// A cell is read a word at a time, so a text needs this many more bytes after its last cell.
pub const padding = 8

const needs_quotes = ascii_set(",\"")
const line_breaks = ascii_set("\r\n")
const golden_ratio: u64 = 0x9e37_79b9_7f4a_7c15

// Few enough slots are filled that a search seldom looks at a second one.
const slots_per_product = 8

// A spelling's first and last eight bytes, which are all of it if it's short.
data Ends { head: u64, tail: u64, size: Size }

// An empty slot has a size of 0. `start` is where the spelling is in `spellings`.
data Slot { ends: Ends, product: Size, start: Size }

// A hash table of each name with quotes, and without them if it can do without.
pub type Names { slots: List<Slot>, shift: Int where 0 < it < 64, spellings: List<u8> }

pub fn Names.new(products: [Product]) -> Names {
  bits = u64(products.size * slots_per_product + 1).bit_width()
  empty = Slot { ends: Ends { head: 0, tail: 0, size: 0 }, product: 0, start: 0 }
  var names = Names { slots: List.filled(1 << bits, empty), shift: 64 - bits, spellings: [] }
  for at, product in products {
    if product.name.find_in(line_breaks) is none and product.name.find_in(needs_quotes) is none {
      names.add(product.name, at)
    }
  }

  for at, product in products {
    if product.name.find_in(line_breaks) is none {
      names.add("\"{product.name.replace("\"", "\"\"")}\"", at)
    }
  }

  names
}

// Returns none for any other spelling, even one that's valid, such as a name with spaces around it.
pub inline fn Names.find(self, text: [u8], start: Size, end: Size) -> Size? {
  if start == end { return none }
  ends = ends_of(text, start, end)
  var at = @first_slot(text, start, ends)
  loop {
    slot = @slots[at]
    is_match =
      (slot.ends.head == ends.head) & (slot.ends.tail == ends.tail) & (slot.ends.size == ends.size)
    if is_match and (ends.size <= 16 or @spellings[slot.start..][..ends.size] == text[start..end]) {
      return slot.product
    }

    if slot.ends.size == 0 { return none }
    at = (at + 1) & (@slots.size - 1)
  }
}

fn Names.add(edit self, spelling: Str, product: Size) {
  text = concat([spelling, " ".repeat(padding)])
  ends = ends_of(text, 0, spelling.size)
  var at = @first_slot(text, 0, ends)
  while @slots[at].ends.size != 0 { at = (at + 1) & (@slots.size - 1) }
  @slots[at] = Slot { ends, product, start: @spellings.size }
  @spellings.extend(spelling)
}

inline fn ends_of(text: [u8], start: Size, end: Size) -> Ends {
  require start < end

  size = end - start
  mask = u64.max_value() >> (8 * max(8 - size, 0))
  tail = text.load_le64(max(end - 8, start)) & mask
  Ends { head: text.load_le64(start) & mask, tail, size }
}

inline fn Names.first_slot(self, text: [u8], start: Size, ends: Ends) -> Int {
  var hash = mix(ends.head)
  for at in 8..ends.size - 8 by 8 { hash = mix(hash ^ text.load_le64(start + at)) }
  Int((mix(hash +% ends.tail) *% golden_ratio) >> @shift)
}

inline fn mix(word: u64) -> u64 { (word *% golden_ratio) ^ word.mul_high(golden_ratio) }
