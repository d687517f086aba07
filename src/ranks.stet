// The order in which products are dropped: the cheapest first, and of equals, the first listed.
must not panic

pub data Rank { cost: F64, product: Size }

pub inline fn Rank.is_before(self, other: Rank) -> Bool {
  @cost < other.cost or (@cost == other.cost and @product < other.product)
}

// Returns the place of the rank that comes first, or none if a cost isn't a number.
pub fn cheapest(ranks: [Rank]) -> Size? {
  claim (result is none) == (ranks.is_empty() or ranks.any(rank => rank.cost.is_nan()))
  claim if result is some(at) { at < ranks.size and comes_first(ranks[at], ranks) }

  var best: Size = 0, least = try ranks.first()
  for at, rank in ranks {
    invariant best < ranks.size and identical(least, ranks[best])
    invariant at > 0 or best == 0

    // The order is only transitive because the search stops at a NaN.
    invariant every i in 0..at { least.is_no_later_than(ranks[i]) }

    if rank.cost.is_nan() { return none }
    if rank.is_before(least) { (best, least) = (at, rank) }
  }

  best
}

// This is false if either cost is NaN.
pub spec fn Rank.is_no_later_than(self, other: Rank) -> Bool {
  @cost <= other.cost and (@cost < other.cost or @product <= other.product)
}

// The rank is one of the rivals, and none of them is earlier.
pub spec fn comes_first(rank: Rank, rivals: [Rank]) -> Bool {
  (any rival in rivals { identical(rival, rank) })
    and every rival in rivals { rank.is_no_later_than(rival) }
}

pub spec fn has_rank(ranks: [Rank], product: Int) -> Bool {
  any rank in ranks { rank.product == product }
}
