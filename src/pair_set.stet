// A set of pairs of products. Pairs with the same first product and nearby second ones are bits of
// one word, which is far smaller than a Set once most pairs are listed.
pub type PairSet { words: Map<(Size, Int), u64> }

pub fn PairSet.new() -> PairSet {
  claim every from: Size {
    every to: Size { not result.has(from, to) }
  }

  PairSet { words: Map() }
}

// Returns false if the pair was there already.
pub fn PairSet.add(edit self, from: Size, to: Size) -> Bool {
  claim result == not (old self).has(from, to)
  claim every a: Size {
    every b: Size {
      @has(a, b) == ((old self).has(a, b) or (a == from and b == to))
    }
  }

  edit word = @words.get_or_insert((from, to / 64), 0)
  bit = u64(1) << (to % 64)
  is_new = (word & bit) == 0
  word |= bit
  is_new
}

pub spec fn PairSet.has(self, from: Size, to: Size) -> Bool {
  @words.get((from, to / 64)) is some(word) and ((word >> (to % 64)) & 1) == 1
}
