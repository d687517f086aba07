// A slow, plain model of the spec, which solves the whole chain afresh for each range, by
// Gauss-Jordan elimination. It calls none of the planner's code, and takes only two types from it.
import ./catalog { Shelf, Width }

pub data Substitute { product: Size, chance: F64 }

// A product together with its substitutes.
pub data Item {
  name: Text,
  demand: F64,
  margin: F64,
  is_protected: Bool = false,
  substitutes: List<Substitute> = [],
  shelf: Size = 0,
  width: Width = 1,
}

// For each product's shoppers, the share that buys each product, and last the share that leaves.
pub fn endings(products: [Item], is_stocked: [Bool]) -> List<List<F64>> {
  n = products.size
  can_buy = can_reach_stock(products, is_stocked)

  // Each row is an equation: n coefficients, and then n + 1 right-hand sides.
  var rows = List.filled(n, List.filled(2 * n + 1, 0.0))
  for i, edit row in rows {
    row[i] = 1.0
    row[if is_stocked[i] { n + i } else { 2 * n }] = 1.0
    if can_buy[i] and not is_stocked[i] {
      for substitute in products[i].substitutes {
        row[substitute.product] -= substitute.chance
        row[2 * n] -= substitute.chance
      }
    }
  }

  for i in 0..n {
    pivot_row = rows[i].map(cell => cell / rows[i][i])
    for edit row in rows {
      factor = row[i]
      if factor != 0.0 {
        for j, cell in pivot_row { row[j] -= factor * cell }
      }
    }

    rows[i] = pivot_row
  }

  rows.map(row => copy row[n..])
}

fn can_reach_stock(products: [Item], is_stocked: [Bool]) -> List<Bool> {
  var reached = copy is_stocked
  loop {
    next = List.filled_by(products.size, i => {
      reached[i] or products[i].substitutes.any(to => to.chance > 0.0 and reached[to.product])
    })

    if next == reached { return reached }
    reached = next
  }
}

// The purchases of each product, and last the departures.
pub fn outcomes(products: [Item], is_stocked: [Bool]) -> List<F64> {
  var totals = List.filled(products.size + 1, 0.0)
  for from, shares in endings(products, is_stocked) {
    for to, share in shares { totals[to] += products[from].demand * share }
  }

  totals
}

pub fn expected_margin(products: [Item], is_stocked: [Bool]) -> F64 {
  purchases = outcomes(products, is_stocked)
  var total = 0.0
  for i, product in products { total += purchases[i] * product.margin }
  total
}

// What each permitted drop would cost.
pub fn drop_costs(products: [Item], is_stocked: [Bool]) -> Map<Size, F64> {
  before = expected_margin(products, is_stocked)
  var costs = Map<Size, F64>()
  for i, product in products {
    if product.is_protected or not is_stocked[i] { continue }
    var without = copy is_stocked
    without[i] = false
    costs[i] = before - expected_margin(products, without)
  }

  costs
}

// The stocked products on a shelf.
fn on_shelf(products: [Item], is_stocked: [Bool], shelf: Size) -> List<Item> {
  List
    .filled_by(products.size, i => i)
    .filter(i => is_stocked[i] and products[i].shelf == shelf)
    .map(i => products[i])
}

pub fn excess(products: [Item], shelves: [Shelf], is_stocked: [Bool], shelf: Size) -> Int {
  on_shelf(products, is_stocked, shelf).sum(product => product.width) - shelves[shelf].space
}

// Tries every choice of the shelf's stocked products, keeping the narrowest of each number.
pub fn can_be_met(products: [Item], shelves: [Shelf], is_stocked: [Bool], shelf: Size) -> Bool {
  var narrowest = Map.of_pairs([(0, 0)])
  for product in on_shelf(products, is_stocked, shelf) {
    var next = if product.is_protected { Map<Int, Int>() } else { copy narrowest }
    for count, width in narrowest {
      next[count + 1] = min(width + product.width, next.get(count + 1) else Int.max_value())
    }

    narrowest = next
  }

  narrowest.any((count, width) => count >= shelves[shelf].least and width <= shelves[shelf].space)
}

// The stocked products that no choice which meets their shelf includes. Protecting one leaves just
// the choices that include it.
pub fn too_wide(products: [Item], shelves: [Shelf], is_stocked: [Bool]) -> List<Size> {
  all: List<Size> = List.filled_by(products.size, i => i)
  all.filter(i => {
    var insisted = copy products
    insisted[i].is_protected = true
    is_stocked[i] and not can_be_met(insisted, shelves, is_stocked, products[i].shelf)
  })
}

// The needed space that each permitted drop would free.
pub fn needed_spaces(products: [Item], shelves: [Shelf], is_stocked: [Bool]) -> Map<Size, Int> {
  var spaces = Map<Size, Int>()
  for i, product in products {
    over = excess(products, shelves, is_stocked, product.shelf)
    if product.is_protected or not is_stocked[i] or over <= 0 { continue }
    var without = copy is_stocked
    without[i] = false
    if can_be_met(products, shelves, without, product.shelf) {
      spaces[i] = min(product.width, over)
    }
  }

  spaces
}

pub fn without(products: [Item], withdrawn: [Size]) -> List<Bool> {
  List.filled_by(products.size, i => not withdrawn.has(i))
}

pub fn product(demand: F64, margin: F64, substitutes: [(Size, F64)]) -> Item {
  Item {
    name: "unnamed",
    demand,
    margin,
    substitutes: substitutes.map(((to, chance)) => Substitute { product: to, chance }),
  }
}

test "the model agrees with a loop that's worked by hand" {
  // Of a's shoppers, x = 1/4 + 1/2 * 1/2 * x buy c, so x is 1/3.
  products = [
    product(60.0, 1.0, [(1, 0.5), (2, 0.25)]),
    product(30.0, 1.0, [(0, 0.5)]),
    product(5.0, 2.0, []),
  ]
  totals = outcomes(products, [false, false, true])
  expect totals.map(total => total.round_to(9)) == [0.0, 0.0, 30.0, 65.0]
}
