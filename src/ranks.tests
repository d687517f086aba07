fn cheapest_of(costs: [F64]) -> Size? {
  cheapest(List.filled_by(costs.size, product => Rank { cost: costs[product], product }))
}

test cheapest_of {
  []                    => none
  [2.0, -1.0, -1.0]     => 1
  [0.0, -0.0]           => 0
  [1.0, 2.0, F64.nan()] => none
  [F64.nan(), 1.0]      => none
}
