// Finds the product that a CSV cell names, straight from the file's bytes.
import ./catalog { Product, have_unbroken_names }

// A cell is read a word at a time, so a text needs this many more bytes after its last cell.
const padding = 8

const needs_quotes = ascii_set(",\"")
const golden_ratio: u64 = 0x9e37_79b9_7f4a_7c15

// Few enough slots are filled that a search seldom looks at a second one.
const slots_per_product = 8

// A spelling's first and last eight bytes, which are all of it if it's short.
data Ends { head: u64, tail: u64, size: Size }

// `start` is where the spelling is in `letters`.
data Spelling { ends: Ends, product: Size, start: Size }

// Each name without quotes, if it can do without, and then each with them, in the catalog's order.
// The hash table's slots hold a spelling's place plus one, or zero.
pub type Names {
  spellings: List<Spelling> = [],
  letters: List<u8> = [],
  slots: List<u32>,
  shift: Int where 0 < it < 64,
}

// Where one column's next name is likely to be. A sorted file's is the same as the last, or the one
// after it.
pub data Guess { last: Size = 0, step: Size = 0 }

pub fn Names.new(products: [Product]) -> Names {
  // So a cell that has a line break is never found, and is left to be refused.
  proved require have_unbroken_names(products)

  bits = u64(products.size * slots_per_product + 1).bit_width()
  var names = Names { slots: List.filled(1 << bits, u32(0)), shift: 64 - bits }
  for at, product in products {
    if product.name.find_in(needs_quotes) is none { names.add(product.name, at) }
  }

  for at, product in products { names.add("\"{product.name.replace("\"", "\"\"")}\"", at) }
  names
}

// Returns none for any other spelling, even one that's valid, such as a name with spaces around it.
pub inline fn Names.find(self, text: [u8], start: Size, end: Size, edit guess: Guess) -> Size? {
  if start >= end { return none }
  ends = ends_of(text, start, end)
  var place = guess.last + guess.step
  if place >= @spellings.size or not @is_spelled(@spellings[place], text, start, ends) {
    place = try @search(text, start, ends)
    guess.step = Size(Int(place != guess.last))
  }

  guess.last = place
  @spellings[place].product
}

inline fn Names.search(self, text: [u8], start: Size, ends: Ends) -> Size? {
  var at = @first_slot(text, start, ends)
  while @slots[at] != 0 {
    place = Size(@slots[at] - 1)
    if @is_spelled(@spellings[place], text, start, ends) { return place }
    at = (at + 1) & (@slots.size - 1)
  }

  none
}

inline fn Names.is_spelled(self, spelling: Spelling, text: [u8], start: Size, ends: Ends) -> Bool {
  if spelling.ends != ends { return false }
  ends.size <= 16 or @letters[spelling.start..][..ends.size] == text[start..][..ends.size]
}

fn Names.add(edit self, spelling: Str, product: Size) {
  text = concat([spelling, " ".repeat(padding)])
  ends = ends_of(text, 0, spelling.size)
  var at = @first_slot(text, 0, ends)
  while @slots[at] != 0 { at = (at + 1) & (@slots.size - 1) }
  @spellings.push(Spelling { ends, product, start: @letters.size })
  @letters.extend(spelling)
  @slots[at] = u32(@spellings.size)
}

inline fn ends_of(text: [u8], start: Size, end: Size) -> Ends {
  require start < end

  size = end - start
  head = text.load_le64(start)
  if size >= 8 { return Ends { head, tail: text.load_le64(end - 8), size } }
  Ends { head: head <<% (64 - 8 * size), tail: 0, size }
}

inline fn Names.first_slot(self, text: [u8], start: Size, ends: Ends) -> Int {
  var hash = mix(ends.head)
  for at in 8..ends.size - 8 by 8 { hash = mix(hash ^ text.load_le64(start + at)) }
  Int((mix(hash +% ends.tail) *% golden_ratio) >> @shift)
}

inline fn mix(word: u64) -> u64 { (word *% golden_ratio) ^ word.mul_high(golden_ratio) }
