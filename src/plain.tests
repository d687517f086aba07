// The planner's method with none of its tuning: one drop at a time, each of which updates the whole
// matrix. It's quick enough for larger catalogs than the model is.
import ./model { Item }
import ./samples

// Row i has the chance of each stocked product, and last of leaving, for a shopper who misses i.
pub type PlainChain { rows: List<List<F64>>, shoppers: List<F64>, margins: List<F64> }

pub fn PlainChain.new(items: [Item]) -> PlainChain {
  rows = items.map(item => {
    var row = List.filled(items.size + 1, 0.0)
    for substitute in item.substitutes { row[substitute.product] = substitute.chance }
    rest = 1.0 - row.sum()
    row[items.size] = if rest > 1e-14 { rest } else { 1e-100 }
    row
  })

  PlainChain {
    rows,
    shoppers: items.map(item => item.demand),
    margins: items.map(item => item.margin) + [0.0],
  }
}

pub fn PlainChain.cost(self, product: Size) -> F64 {
  var earned = 0.0
  for state, share in @exits(product) { earned += share * @margins[state] }
  @shoppers[product] * (@margins[product] - earned)
}

// The size of the terms in a product's cost, which its rounding is in proportion to.
pub fn PlainChain.scale(self, product: Size) -> F64 {
  var magnitude = @margins[product].abs()
  for state, share in @exits(product) { magnitude += share * @margins[state].abs() }
  @shoppers[product] * magnitude
}

// Where a product's shoppers go, if it's missing.
pub fn PlainChain.exits(self, product: Size) -> List<F64> {
  var row = @rows[product]
  row[product] = 0.0
  total = row.sum()
  row.map(chance => chance / total)
}

pub fn PlainChain.drop_product(edit self, product: Size) {
  exits = @exits(product)
  for other in 0..@shoppers.size { @shoppers[other] += @shoppers[product] * exits[other] }
  for edit row in @rows {
    arrival = replace(edit row[product], 0.0)
    if arrival == 0.0 { continue }
    for state, share in exits { row[state] += arrival * share }
  }
}

test "the plain chain agrees with the model" (shape: samples.Shape, seed: Int) {
  items = samples.random_products(8, shape, seed)
  var plain = PlainChain(items), is_stocked = List.filled(8, true)
  for next in 0..6 {
    for product, cost in model.drop_costs(items, is_stocked) {
      expect (plain.cost(product) - cost).abs() < 1e-10
    }

    plain.drop_product(next)
    is_stocked[next] = false
  }

  for state, share in model.endings(items, is_stocked)[2] {
    expect (plain.exits(2)[state] - share).abs() < 1e-12
  }
}
