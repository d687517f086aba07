// A slow, plain model of the spec, and catalogs to try it on. It shares no code with the planner,
// and solves the whole chain afresh for each range, by Gauss-Jordan elimination.
import random
import ./catalog { Product, Shelf, Width }
import ./chain { Blocking, Chain }
import ./chances { Chances, Link }
import ./stock { Stock }

pub data Substitute { product: Size, chance: F64 }

// A product together with its substitutes.
pub data Item {
  name: Text,
  demand: F64,
  margin: F64,
  is_protected: Bool = false,
  substitutes: List<Substitute> = [],
  shelf: Size = 0,
  width: Width = 1,
}

pub fn catalog_of(items: [Item]) -> List<Product> {
  items.map(item => Product {
    name: item.name,
    demand: item.demand,
    margin: item.margin,
    is_protected: item.is_protected,
    shelf: item.shelf,
    width: item.width,
  })
}

pub fn chain_of(items: [Item], drops: Size, blocking: Blocking = Blocking {}) -> Chain {
  Chain(stock_of(items, drops), chances_of(items), blocking)
}

// A stock from which `drops` products have to go.
pub fn stock_of(items: [Item], drops: Size) -> Stock {
  Stock(catalog_of(items), [Shelf { name: "only", space: items.size - drops }])
}

// Small enough that a few products take every path.
pub data SmallBlocking {
  batch_size: Int where 1 <= it <= 6,
  block_size: Int where 1 <= it <= 6,
  early_drops: Int where 0 <= it <= 24,
}

pub fn SmallBlocking.blocking(self) -> Blocking {
  Blocking { batch_size: @batch_size, block_size: @block_size, early_drops: Size(@early_drops) }
}

// A product's chance of going to each of the states.
pub fn row_of(table: Chances, product: Size, states: Size) -> List<F64> {
  var row = List.filled(states, 0.0)
  table.each_link(product, link => { row[link.state] = link.chance })
  row
}

pub fn chances_of(items: [Item]) -> Chances {
  Chances.of_lists(items.map(item => {
    item.substitutes.map(to => Link { state: to.product, chance: to.chance })
  }))
}

// For each product's shoppers, the share that buys each product, and last the share that leaves.
pub fn endings(products: [Item], is_stocked: [Bool]) -> List<List<F64>> {
  n = products.size
  can_buy = can_reach_stock(products, is_stocked)

  // Each row is an equation: n coefficients, and then n + 1 right-hand sides.
  var rows = List.filled(n, List.filled(2 * n + 1, 0.0))
  for i, edit row in rows {
    row[i] = 1.0
    row[if is_stocked[i] { n + i } else { 2 * n }] = 1.0
    if can_buy[i] and not is_stocked[i] {
      for substitute in products[i].substitutes {
        row[substitute.product] -= substitute.chance
        row[2 * n] -= substitute.chance
      }
    }
  }

  for i in 0..n {
    pivot_row = rows[i].map(cell => cell / rows[i][i])
    for edit row in rows {
      factor = row[i]
      if factor != 0.0 {
        for j, cell in pivot_row { row[j] -= factor * cell }
      }
    }

    rows[i] = pivot_row
  }

  rows.map(row => copy row[n..])
}

fn can_reach_stock(products: [Item], is_stocked: [Bool]) -> List<Bool> {
  var reached = copy is_stocked
  loop {
    next = List.filled_by(products.size, i => {
      reached[i] or products[i].substitutes.any(to => to.chance > 0.0 and reached[to.product])
    })

    if next == reached { return reached }
    reached = next
  }
}

// The purchases of each product, and last the departures.
pub fn outcomes(products: [Item], is_stocked: [Bool]) -> List<F64> {
  var totals = List.filled(products.size + 1, 0.0)
  for from, shares in endings(products, is_stocked) {
    for to, share in shares { totals[to] += products[from].demand * share }
  }

  totals
}

pub fn expected_margin(products: [Item], is_stocked: [Bool]) -> F64 {
  purchases = outcomes(products, is_stocked)
  var total = 0.0
  for i, product in products { total += purchases[i] * product.margin }
  total
}

// What each permitted drop would cost.
pub fn drop_costs(products: [Item], is_stocked: [Bool]) -> Map<Size, F64> {
  before = expected_margin(products, is_stocked)
  var costs = Map<Size, F64>()
  for i, product in products {
    if product.is_protected or not is_stocked[i] { continue }
    var without = copy is_stocked
    without[i] = false
    costs[i] = before - expected_margin(products, without)
  }

  costs
}

// The stocked products on a shelf.
fn on_shelf(products: [Item], is_stocked: [Bool], shelf: Size) -> List<Item> {
  List
    .filled_by(products.size, i => i)
    .filter(i => is_stocked[i] and products[i].shelf == shelf)
    .map(i => products[i])
}

pub fn excess(products: [Item], shelves: [Shelf], is_stocked: [Bool], shelf: Size) -> Int {
  on_shelf(products, is_stocked, shelf).sum(product => product.width) - shelves[shelf].space
}

// Tries every choice of the shelf's stocked products, keeping the narrowest of each number.
pub fn can_be_met(products: [Item], shelves: [Shelf], is_stocked: [Bool], shelf: Size) -> Bool {
  var narrowest = Map.of_pairs([(0, 0)])
  for product in on_shelf(products, is_stocked, shelf) {
    var next = if product.is_protected { Map<Int, Int>() } else { copy narrowest }
    for count, width in narrowest {
      next[count + 1] = min(width + product.width, next.get(count + 1) else Int.max_value())
    }

    narrowest = next
  }

  narrowest.any((count, width) => count >= shelves[shelf].least and width <= shelves[shelf].space)
}

// The stocked products that no choice which meets their shelf includes. Protecting one leaves just
// the choices that include it.
pub fn too_wide(products: [Item], shelves: [Shelf], is_stocked: [Bool]) -> List<Size> {
  all: List<Size> = List.filled_by(products.size, i => i)
  all.filter(i => {
    var insisted = copy products
    insisted[i].is_protected = true
    is_stocked[i] and not can_be_met(insisted, shelves, is_stocked, products[i].shelf)
  })
}

// The needed space that each permitted drop would free.
pub fn needed_spaces(products: [Item], shelves: [Shelf], is_stocked: [Bool]) -> Map<Size, Int> {
  var spaces = Map<Size, Int>()
  for i, product in products {
    over = excess(products, shelves, is_stocked, product.shelf)
    if product.is_protected or not is_stocked[i] or over <= 0 { continue }
    var without = copy is_stocked
    without[i] = false
    if can_be_met(products, shelves, without, product.shelf) {
      spaces[i] = min(product.width, over)
    }
  }

  spaces
}

// `links` is how many substitutes are drawn for each product, and `loyal` is the share of products
// whose shoppers never leave, which makes for closed loops.
pub table Shape | links: Int | loyal: F64 {
  loops         | 1          | 0.8
  sparse        | 3          | 0.3
  dense         | 200        | 0.3
}

// Small whole numbers give plenty of ties, zero demands, and zero or negative margins.
pub fn random_products(count: Size, shape: Shape, seed: Int) -> List<Item> {
  var rng = random.new(seed), products = List<Item>()
  for i in 0..count {
    switch_chance = if rng.chance(shape.loyal) { 1.0 } else { rng.float() }
    var chances = Map<Size, F64>()
    for _ in 0..shape.links {
      other = rng.below(count)
      if other != i {
        chances.get_or_insert(other, 0.0) += switch_chance / F64(shape.links)
      }
    }

    products.push(Item {
      name: "p{i}",
      demand: F64(rng.below(10)),
      margin: F64(rng.below(8) - 1),
      is_protected: rng.chance(0.15),
      substitutes: chances.map((product, chance) => Substitute { product, chance }),
    })
  }

  products
}

pub fn extreme_products(count: Size, shape: Shape, seed: Int) -> List<Item> {
  var rng = random.new(seed), products = random_products(count, shape, seed)
  amounts = [0.0, 5e-324, 1e-200, 1.0, 1e100]
  scales = [1.0, 1.0, 1.0, 1e-17, 1e-100, 1e-310]
  for edit product in products {
    product.demand = amounts[rng.below(amounts.size)]
    product.margin = product.margin.sign() * amounts[rng.below(amounts.size)]
    for edit substitute in product.substitutes {
      substitute.chance *= scales[rng.below(scales.size)]
    }
  }

  products
}

pub type ShelfCount = Int where 1 <= it <= 4

// Gives each product a shelf and a width, and returns shelves that can be met, often only just.
pub fn shelve(edit products: List<Item>, count: Size, seed: Int) -> List<Shelf> {
  var rng = random.new(seed ^ 1)
  widest = [2, 9, 40, 1_000_000_000][rng.below(4)]
  var shelves = List.filled_by(count, at => Shelf { name: "s{at}", space: rng.below(3) })
  kept_shares = List.filled_by(count, _ => rng.float().powi(2))
  for edit product in products {
    product.shelf = rng.below(count)
    product.width = rng.between(1, widest)
    if product.is_protected or rng.chance(kept_shares[product.shelf]) {
      shelves[product.shelf].space += product.width
      shelves[product.shelf].least += Int(rng.chance(0.9))
    }
  }

  shelves
}

// Some of the unprotected products, in any order. It may be none of them, or all.
pub fn random_withdrawals(products: [Item], seed: Int) -> List<Size> {
  var rng = random.new(seed ^ 2)
  share = [0.1, 0.2, 0.5, 1.0][rng.below(4)]
  all: List<Size> = List.filled_by(products.size, i => i)
  var withdrawn = all.filter(i => not products[i].is_protected and rng.chance(share))
  rng.shuffle(edit withdrawn)
  withdrawn
}

pub fn without(products: [Item], withdrawn: [Size]) -> List<Bool> {
  List.filled_by(products.size, i => not withdrawn.has(i))
}

// Lowers each shelf's least number until it can be met without the withdrawn products.
pub fn allow_for(products: [Item], edit shelves: List<Shelf>, withdrawn: [Size]) {
  is_stocked = without(products, withdrawn)
  for at in 0..shelves.size {
    while not can_be_met(products, shelves, is_stocked, at) { shelves[at].least -= 1 }
  }
}

pub fn product(demand: F64, margin: F64, substitutes: [(Size, F64)]) -> Item {
  Item {
    name: "unnamed",
    demand,
    margin,
    substitutes: substitutes.map(((to, chance)) => Substitute { product: to, chance }),
  }
}

test "the model agrees with a loop that's worked by hand" {
  // Of a's shoppers, x = 1/4 + 1/2 * 1/2 * x buy c, so x is 1/3.
  products = [
    product(60.0, 1.0, [(1, 0.5), (2, 0.25)]),
    product(30.0, 1.0, [(0, 0.5)]),
    product(5.0, 2.0, []),
  ]
  totals = outcomes(products, [false, false, true])
  expect totals.map(total => total.round_to(9)) == [0.0, 0.0, 30.0, 65.0]
}
