import random

fn check(spelling: Str) {
  for before in ["", "0.12345678,0.12345678,0.12345678,"] {
    text = "{before}{spelling},1"
    expect parse(text, before.size, before.size + spelling.size) == spelling.to_float()
  }
}

test "odd spellings are read as the library reads them" {
  for spelling in [
    "", "1", "1.", ".5", "0.0", "0.5", "1.0", "-0.0", "0.e-05", "1e-05", "1.5E-05", "1.5e-5",
    "1.5e+05", "1.5e-005", "9.999999999999999999e-99", "0.5 ", "0,25", "0.2x", "x.25", "0.1:5",
    "0.25e-0x", "1..25", "9.007199254740993", "0.000009999999999999999999",
    "0.99999999999999999999", "0.5000000000000000555111512312578270211815834045410156251",
  ] {
    check(spelling)
  }
}

test "generated numbers are read as the library reads them, with or without a stray byte" (
  seed: Int,
) {
  var rng = random.new(seed)
  for _ in 0..100 {
    var bytes = concat([if rng.chance(0.5) { "0." } else { "{rng.below(10)}." }])
    bytes.grow_by(rng.below(8), '0')
    for _ in 0..rng.below(22) { bytes.push(u8(0x30 + rng.below(10))) }
    if rng.chance(0.5) { bytes.extend("e-{rng.below(100).zero_pad(2)}") }
    if rng.chance(0.2) { bytes[rng.below(bytes.size)] = u8(rng.below(128)) }
    check(bytes.utf8_lossy())
  }
}

test "numbers next to halfway between two floats are read as the library reads them" (seed: Int) {
  var rng = random.new(seed)
  below = 0.5 + rng.float() / 2.0
  digits = below.to_fixed(19)[2..].to_u64() else panic("those are digits")
  for step in 550..560 { check("0.{digits + u64(step)}") }  // The floats are 1,110 apart.
}
