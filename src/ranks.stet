// The order in which products are dropped: the cheapest for the needed space that it frees first,
// and of equals, the first listed. Those that may not be dropped come after all the rest.
must not panic

import ./catalog { max_whole_number }

// The needed space that dropping a product would free. It's 0 if that drop isn't permitted.
pub type Needed = Int where 0 <= it <= max_whole_number

pub data Rank { cost: F64, product: Size, needed: Needed = 1 }

pub inline fn Rank.is_permitted(self) -> Bool { @needed > 0 }

// Multiplying by a reciprocal would be quicker, but would round exact ties apart.
pub inline fn Rank.rate(self) -> F64 {
  claim if @needed > 0 and not @cost.is_nan() { result == @cost / F64(@needed) }

  if @needed == 1 { return @cost }  // With a capacity, this is always so.
  if @is_permitted() { @cost / F64(@needed) } else { F64.infinity() }
}

pub inline fn Rank.is_before(self, other: Rank) -> Bool {
  (rate, other_rate) = (@rate(), other.rate())
  is_cheaper = rate < other_rate or (rate == other_rate and @product < other.product)
  @is_permitted() and (is_cheaper or not other.is_permitted())
}

// Returns the place of the rank that comes first, or none if a rate isn't a number.
pub fn cheapest(ranks: [Rank]) -> Size? {
  claim (result is none) == (ranks.is_empty() or ranks.any(rank => rank.rate().is_nan()))
  claim if result is some(at) { at < ranks.size and comes_first(ranks[at], ranks) }

  var best: Size = 0, least = try ranks.first()
  for at, rank in ranks {
    invariant best < ranks.size and identical(least, ranks[best])
    invariant if at == 0 { best == 0 } else { not least.rate().is_nan() }

    // The order is only transitive because the search stops at a NaN.
    invariant every i in 0..at { least.is_no_later_than(ranks[i]) }

    if rank.rate().is_nan() { return none }
    if rank.is_before(least) { (best, least) = (at, rank) }
  }

  best
}

// Of two permitted ranks, this is false if either rate is NaN.
pub spec fn Rank.is_no_later_than(self, other: Rank) -> Bool {
  if other.needed > 0 {
    @needed > 0
      and @rate() <= other.rate()
      and (@rate() < other.rate() or @product <= other.product)
  }
}

// The rank is one of the rivals, and none of them is earlier.
pub spec fn comes_first(rank: Rank, rivals: [Rank]) -> Bool {
  (any rival in rivals { identical(rival, rank) })
    and every rival in rivals { rank.is_no_later_than(rival) }
}

pub spec fn has_rank(ranks: [Rank], product: Int) -> Bool {
  any rank in ranks { rank.product == product }
}

// The rank comes first among its rivals, and they include every product that `is_left` accepts.
pub spec fn is_cheapest(rank: Rank, rivals: [Rank], is_left: fn(Size) -> Bool) -> Bool {
  comes_first(rank, rivals) and every product: Size {
    if is_left(product) { has_rank(rivals, product) }
  }
}
