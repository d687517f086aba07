// Reads the usual spellings of a chance, such as 0.25 and 1.5e-05, with almost no branches.

import hint

// Three words of eight digits are read, back from the last digit.
const max_places = 24
const max_exponent = 99
const zeros: u64 = 0x3030_3030_3030_3030

// A power of ten is a little over `bits` times `scale`, and the top one of those bits is set.
data Power { bits: u64, scale: F64 }

const powers_of_a_tenth: List<Power> = tabulate_tenths()
const powers_of_ten: List<u64> = List.filled_by(19, n => u64(10).pow(n))

// Returns what `text[start..end].to_float()` does.
pub inline fn parse(text: [u8], start: Size, end: Size) -> F64? {
  if end - start < 3 or end < max_places + 4 or text[start + 1] != '.' {
    return text[start..end].to_float()
  }

  last = text.load_le32(end - 4)
  has_exponent = ((last & 0xffdf) == 0x2d45) & (end - start > 6)  // "e-" or "E-"
  (tens, ones) = (Int((last >> 16) & 0xff) - 0x30, Int(last >> 24) - 0x30)
  digits_end = end - 4 * Int(has_exponent)
  places = digits_end - start - 2
  whole = Int(text[start]) - 0x30
  low = last_digits(text, digits_end, places)
  middle = last_digits(text, digits_end - 8, places - 8)
  high = last_digits(text, digits_end - 16, places - 16)

  is_decimal = (0 <= whole)
    & (whole <= 9)
    & (0 <= tens)
    & (tens <= 9)
    & (0 <= ones)
    & (ones <= 9)
    & ((non_digits(low) | non_digits(middle) | non_digits(high)) == 0)
  top = value_of(high)
  fits = (places <= 18) | ((whole == 0) & (top < 1000) & (places <= max_places))
  if is_decimal & fits {
    digits = u64(whole) * powers_of_ten[min(places, 18)]
      + top * 10_000_000_000_000_000
      + value_of(middle) * 100_000_000
      + value_of(low)
    exponent = places + Int(has_exponent) * (10 * tens + ones)
    if nearest_float(digits, powers_of_a_tenth[exponent]) is some(value) { return value }
  }

  hint.cold_path()
  text[start..end].to_float()
}

// The eight bytes before `end`, less '0' each, with zeros in place of all but the last `count`.
inline fn last_digits(text: [u8], end: Int, count: Int) -> u64 {
  half_shift = 4 * (8 - count.clamp(0, 8))
  (text.load_le64(end - 8) ^ zeros) & ((u64.max_value() <<% half_shift) <<% half_shift)
}

inline fn non_digits(word: u64) -> u64 {
  (word | (word +% 0x0606_0606_0606_0606)) & 0xf0f0_f0f0_f0f0_f0f0
}

// Joins eight digits into pairs, then fours, and then one number. What's carried out isn't wanted.
inline fn value_of(word: u64) -> u64 {
  pairs = ((word *% (10 * 0x100 + 1)) >> 8) & 0x00ff_00ff_00ff_00ff
  fours = ((pairs *% (100 * 0x1_0000 + 1)) >> 16) & 0x0000_ffff_0000_ffff
  (fours *% (10_000 * 0x1_0000_0000 + 1)) >> 32
}

// Multiplies in 64 bits, as Eisel and Lemire do. The product falls short by less than 2 in the last
// place, so it rounds as the true one does, unless it's that close to halfway between two floats.
inline fn nearest_float(digits: u64, power: Power) -> F64? {
  if digits == 0 { return 0.0 }
  shift = digits.leading_zeros()
  product = Int((digits <<% shift).mul_high(power.bits) >> 2)
  if F64(product - 1) != F64(product + 2) { return none }
  F64(product) * F64.from_bits(u64(1023 + 66 - shift) << 52) * power.scale
}

// Works in 120 bits, so that the divisions' errors stay far below the 64 that are kept.
fn tabulate_tenths() -> List<Power> {
  least: i128 = 1 << 119
  var bits = least, scale = 0.5.powi(63), powers = List<Power>()
  for _ in 0..=max_places + max_exponent {
    powers.push(Power { bits: u64(bits >> 56), scale })
    (bits, scale) = (bits * 8 / 10, scale / 8.0)
    if bits < least { (bits, scale) = (bits * 2, scale / 2.0) }
  }

  powers
}
