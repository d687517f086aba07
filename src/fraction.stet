// Reads the usual spellings of a chance, such as 0.25 and 1.5e-05, with almost no branches.

// Three words of eight digits are read, back from the last digit.
const max_places = 24
const max_exponent = 99
const zeros: u64 = 0x3030_3030_3030_3030

// A power of ten is a little over `bits` times `scale`, and the top one of those bits is set.
data Power { bits: u64, scale: F64 }

const powers_of_a_tenth: [Power; max_places + max_exponent + 1] = tabulate_tenths()
const powers_of_ten: [u64; 19] = tabulate_tens()

// For each number of places, which bytes of each of the three words are digits, from the last word.
const digit_masks: [[u64; 3]; max_places + 1] = tabulate_masks()

// Returns what `text[start..end].to_float()` does.
pub inline fn parse(text: [u8], start: Size, end: Size) -> F64? {
  if end - start >= 3 and end >= max_places + 4 and usual_float(text, start, end) is some(value) {
    return value
  }

  text[start..end].to_float()
}

// Reads one digit, a point, some more digits, and perhaps an exponent like e-05.
inline fn usual_float(text: [u8], start: Size, end: Size) -> F64? {
  require start + 3 <= end, max_places + 4 <= end <= text.size

  // Each exclusive or leaves a digit's value, and zero for the expected letter or mark.
  last = text.load_le32(end - 4) ^ 0x3030_2d45  // "E-00"
  has_exponent = Int((last & 0xffdf) == 0)
  written = (last >> 16) * u32(has_exponent)
  digits_end = end - 4 * has_exponent
  places = digits_end - start - 2
  whole = u64(text.load_le16(start) ^ 0x2e30)  // "0."
  if not (0 < places <= max_places) or whole > 9 { return none }

  window = text[digits_end - max_places..digits_end]
  masks = digit_masks[places]
  low = (window.load_le64(16) ^ zeros) & masks[0]
  middle = (window.load_le64(8) ^ zeros) & masks[1]
  if (non_digits(low) | non_digits(middle) | non_digits(u64(written))) != 0 { return none }
  var digits = value_of(middle) * 100_000_000 + value_of(low)
  if places > 16 {
    high = (window.load_le64(0) ^ zeros) & masks[2]
    if non_digits(high) != 0 or value_of(high) >= 1000 { return none }
    digits += value_of(high) * 10_000_000_000_000_000
  }

  if places <= 18 { digits += whole * powers_of_ten[places] } else if whole != 0 { return none }

  exponent = places + 10 * Int(written & 0xf) + Int(written >> 8)
  nearest_float(digits, powers_of_a_tenth[exponent])
}

inline fn non_digits(word: u64) -> u64 {
  (word | (word +% 0x0606_0606_0606_0606)) & 0xf0f0_f0f0_f0f0_f0f0
}

// Joins eight digits into pairs, then fours, and then one number. What's carried out isn't wanted.
inline fn value_of(word: u64) -> u64 {
  pairs = ((word *% (10 * 0x100 + 1)) >> 8) & 0x00ff_00ff_00ff_00ff
  fours = ((pairs *% (100 * 0x1_0000 + 1)) >> 16) & 0x0000_ffff_0000_ffff
  (fours *% (10_000 * 0x1_0000_0000 + 1)) >> 32
}

// Multiplies in 64 bits, as Eisel and Lemire do. The product falls short by less than 2 in the last
// place, so it rounds as the true one does, unless it's that close to halfway between two floats.
inline fn nearest_float(digits: u64, power: Power) -> F64? {
  if digits == 0 { return 0.0 }
  shift = digits.leading_zeros()
  product = Int((digits <<% shift).mul_high(power.bits) >> 2)
  if F64(product - 1) != F64(product + 2) { return none }
  F64(product) * F64.from_bits(u64(1023 + 66 - shift) << 52) * power.scale
}

// Works in 120 bits, so that the divisions' errors stay far below the 64 that are kept.
fn tabulate_tenths() -> [Power; max_places + max_exponent + 1] {
  least: i128 = 1 << 119
  var bits = least
  var scale = 0.5.powi(63)
  var powers = [Power { bits: 0, scale: 0.0 }; max_places + max_exponent + 1]
  for edit power in powers {
    power = Power { bits: u64(bits >> 56), scale }
    (bits, scale) = (bits * 8 / 10, scale / 8.0)
    if bits < least { (bits, scale) = (bits * 2, scale / 2.0) }
  }

  powers
}

fn tabulate_tens() -> [u64; 19] {
  var powers = [u64(1); 19]
  for at in 1..19 { powers[at] = 10 * powers[at - 1] }
  powers
}

fn tabulate_masks() -> [[u64; 3]; max_places + 1] {
  var masks = [[u64(0); 3]; max_places + 1]
  for places, edit words in masks {
    for back in 0..places { words[back / 8] |= u64(0xff) << (8 * (7 - back % 8)) }
  }

  masks
}
