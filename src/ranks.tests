fn cheapest_of(costs: [F64]) -> Size? {
  cheapest(List.filled_by(costs.size, product => Rank { cost: costs[product], product }))
}

test cheapest_of {
  []                    => none
  [2.0, -1.0, -1.0]     => 1
  [0.0, -0.0]           => 0
  [1.0, 2.0, F64.nan()] => none
  [F64.nan(), 1.0]      => none
}

// Takes each product's cost and the needed space that it frees.
fn cheapest_for_space(drops: [(F64, Needed)]) -> Size? {
  cheapest(List.filled_by(drops.size, product => {
    Rank { cost: drops[product].0, product, needed: drops[product].1 }
  }))
}

test cheapest_for_space {
  [(2.0, 1), (3.0, 2)]            => 1
  [(-2.0, 1), (-3.0, 2)]          => 0
  [(1.0, 1), (49.0, 49)]          => 0
  [(-9.0, 0), (0.0, 0), (5.0, 1)] => 2
  [(F64.nan(), 0), (5.0, 1)]      => 1
  [(0.0, 0), (F64.infinity(), 1)] => 1
}
