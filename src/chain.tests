import random
import ./convert { SmallBlocking }
import ./model { Item }
import ./plain { PlainChain }
import ./samples { Shape, ShelfCount }

type Count = Int where 0 <= it <= 14
type LargerCount = Int where 0 <= it <= 24

fn Chain.place_of(self, product: Int) -> Int {
  @accounts.find_where(account => account.product == product) else panic("it can't be dropped")
}

fn Chain.cost(self, product: Int) -> F64 { @accounts[@place_of(product)].rank().cost }

// Drops a product, whatever it costs.
fn Chain.drop_product(edit self, product: Int) {
  _ = @drop_among([@place_of(product)], 1, (_, _) => true)
}

fn Chain.drop_all_forced(edit self) -> List<Drop> {
  var drops = List<Drop>()
  while not @forced.is_empty() { drops.append(@drop_forced()) }
  drops
}

fn Chain.drop_until_it_fits(edit self) -> List<Drop> {
  var drops = List<Drop>()
  while @stock.is_overfull() { drops.append(@drop_cheapest()) }
  drops
}

// Repeats a chain's drops in the plain chain.
type Follower { plain: PlainChain, is_stocked: List<Bool>, dropped: List<Size> = [] }

fn Follower.new(products: [Item]) -> Follower {
  Follower { plain: PlainChain(products), is_stocked: List.filled(products.size, true) }
}

// `check` is given each drop, and the follower as it stands just before that drop.
fn Follower.follow(edit self, drops: [Drop], check: fn(Drop, Follower)) {
  for next in drops {
    check(next, self)
    @plain.drop_product(next.product)
    @is_stocked[next.product] = false
    @dropped.push(next.product)
  }
}

fn Follower.check_cost(self, next: Drop) {
  expect (@plain.cost(next.product) - next.cost).abs() < 1e-10
}

fn Follower.check_endings(self, take chain: Chain) {
  for i, found in chain.into_destinations().endings(@dropped) {
    expected = @plain.exits(@dropped[i])
    for ending, state in ending_states(@is_stocked) {
      expect (found[ending] - expected[state]).abs() < 1e-12
    }
  }
}

fn shuffled_unprotected(products: [Item], seed: Int) -> List<Int> {
  var order = List.filled_by(products.size, i => i).filter(i => not products[i].is_protected)
  var rng = random.new(seed)
  rng.shuffle(edit order)
  order
}

test "every cost matches the model's, in any order of drops" (
  count: Count,
  shape: Shape,
  seed: Int,
  small: SmallBlocking,
) {
  products = samples.random_products(count, shape, seed)
  order = shuffled_unprotected(products, seed)
  var chain = convert.chain_of(products, order.size, small.blocking())
  var is_stocked = List.filled(count, true)
  for next in order {
    for product, cost in model.drop_costs(products, is_stocked) {
      expect (chain.cost(product) - cost).abs() < 1e-10
    }

    chain.drop_product(next)
    is_stocked[next] = false
  }
}

// Two drops, of which none, one or both are early.
fn short_chain(products: [Item]) -> Chain {
  convert.chain_of(products, 2, Blocking { early_drops: each(0, 1, 2) })
}

test "closing a loop loses all of its shoppers' margin" {
  var chain =
    short_chain([model.product(10.0, 1.0, [(1, 1.0)]), model.product(5.0, 2.0, [(0, 1.0)])])
  chain.drop_product(0)
  expect chain.cost(1) == 30.0
}

test "a loop's only way out is found, however unlikely each try is" {
  leak = each(1e-9, 1e-15, 1e-40)
  products = [
    model.product(10.0, 1.0, [(1, 1.0 - leak), (2, leak)]),
    model.product(5.0, 2.0, [(0, 1.0)]),
    model.product(0.0, 0.7, []),
  ]

  var chain = short_chain(products)
  chain.drop_product(0)
  expect (chain.cost(1) - (15.0 - 10.0 * leak) * 1.3).abs() < 1e-12
}

test "a huge margin leaves no rounding behind once it's dropped" {
  products = [
    model.product(1.0, -1e50, []),
    model.product(10.0, 2.0, [(0, 0.3), (2, 0.5)]),
    model.product(1.0, 3.0, []),
  ]

  var chain = short_chain(products)
  chain.drop_product(0)
  expect (chain.cost(1) - 5.0).abs() < 1e-12
}

fn check_endings(products: [Item], seed: Int, blocking: Blocking) {
  var rng = random.new(seed), is_stocked = List.filled(products.size, true)
  var dropped: List<Size> = shuffled_unprotected(products, seed).map(product => Size(product))
  dropped.truncate(rng.between(dropped.size / 2, dropped.size))
  var chain = convert.chain_of(products, dropped.size, blocking)
  for product in dropped {
    chain.drop_product(product)
    is_stocked[product] = false
  }

  expected = model.endings(products, is_stocked)
  for i, found in chain.into_destinations().endings(dropped) {
    for ending, state in ending_states(is_stocked) {
      expect (found[ending] - expected[dropped[i]][state]).abs() < 1e-12
    }
  }
}

fn ending_states(is_stocked: [Bool]) -> List<Int> {
  List.filled_by(is_stocked.size + 1, i => i).filter(i => i == is_stocked.size or is_stocked[i])
}

test "shoppers end up where the model says" (
  count: LargerCount,
  shape: Shape,
  seed: Int,
  small: SmallBlocking,
) {
  check_endings(samples.random_products(count, shape, seed), seed, small.blocking())
}

test "shoppers end up where the model says, across several full-size blocks, tiles and bands" {
  set_time_limit(120s)
  check_endings(samples.random_products(230, each(Shape.all), 1), 2, Blocking {
    early_drops: each(0, 100),
  })
}

// Lets the chain choose its own drops, and follows them with the plain chain.
fn check_against_plain(products: [Item], drops: Size, blocking: Blocking) {
  var chain = convert.chain_of(products, drops, blocking), follower = Follower(products)
  follower.follow(chain.drop_until_it_fits(), (next, before) => {
    before.check_cost(next)
    for other, product in products {
      expect product.is_protected
        or not before.is_stocked[other]
        or before.plain.cost(other) > next.cost - 1e-10
    }
  })

  expect follower.dropped.size == drops
  follower.check_endings(chain)
}

test "each drop is the plain chain's cheapest, even when it wasn't on the shortlist" (
  shape: Shape,
  seed: Int,
  small: SmallBlocking,
) {
  products = samples.random_products(40, shape, seed)
  drops = products.count(product => not product.is_protected) * 4 / 5
  check_against_plain(products, drops, small.blocking())
}

test "each drop is the plain chain's cheapest, in batches that are wider than a tile" {
  set_time_limit(120s)
  products = samples.random_products(230, each(Shape.all), 3)
  check_against_plain(products, 170, Blocking {
    batch_size: 70,
    block_size: 40,
    early_drops: each(0, 110, 170),
  })
}

// Each product sends 9 shoppers in 10 back and 1 on, so only the last is ever bought. This returns
// the shares of the first one's shoppers who buy it, and who leave.
fn uphill_walk(length: Size, is_forecast: Bool) -> List<F64> {
  var products: List<Item> = [model.product(1.0, 1.0, [(1, 1.0)])]
  for i in 1..length {
    products.push(model.product(1.0, 1.0, [(i - 1, 0.9), (i + 1, 0.1)]))
  }

  products.push(Item { ..model.product(1.0, 1.0, []), is_protected: true })

  var chain =
    convert.chain_of(products, length, Blocking { early_drops: each(0, length / 2, length) })
  var made = 0
  while made < length {
    if is_forecast {
      made += chain.drop_cheapest().size
    } else {
      chain.drop_product(made * 7 % length)
      made += 1
    }
  }

  chain.into_destinations().endings([0])[0]
}

test "shoppers arrive even if it takes them 10^50 tries" {
  expect (uphill_walk(55, each(false, true))[0] - 1.0).abs() < 1e-12
}

test "shoppers whose chance of arriving is too small for a float leave, and aren't lost" {
  set_time_limit(120s)
  expect (uphill_walk(400, each(false, true))[1] - 1.0).abs() < 1e-12
}

fn full_table(products: [Item]) -> Chances {
  Chances.of_rows(products.map(product => {
    var row = matrix.zero_row(products.size + 1)
    for substitute in product.substitutes { row[substitute.product] = substitute.chance }
    row
  }))
}

test "a full table gives the same drops as its lists" (shape: Shape, seed: Int) {
  products = samples.random_products(20, shape, seed)
  drops = products.count(product => not product.is_protected)
  var full = Chain(convert.stock_of(products, drops), full_table(products))
  var follower = Follower(products)
  follower.follow(full.drop_until_it_fits(), (next, before) => before.check_cost(next))
}

test "the most extreme numbers that are allowed lose no shopper in any stage" (
  shape: Shape,
  seed: Int,
  small: SmallBlocking,
) {
  products = samples.extreme_products(24, shape, seed)
  drops = products.count(product => not product.is_protected)
  var chain = convert.chain_of(products, drops, small.blocking())
  made = chain.drop_until_it_fits()
  expect made.all(drop => drop.cost.is_finite())
  dropped = made.map(drop => drop.product)
  for row in chain.into_destinations().endings(dropped) { expect (row.sum() - 1.0).abs() < 1e-12 }
}

test "each drop is the cheapest to nine digits, however far apart the sizes of the numbers are" (
  shape: Shape,
  seed: Int,
  small: SmallBlocking,
) {
  var rng = random.new(seed), products = samples.random_products(40, shape, seed)
  for edit product in products {
    product.demand *= 10.0.powi(rng.between(-20, 20))
    product.margin *= 10.0.powi(rng.between(-20, 20))
  }

  unprotected = List.filled_by(40, at => at).filter(at => not products[at].is_protected)
  var chain = convert.chain_of(products, unprotected.size, small.blocking())
  var follower = Follower(products)
  follower.follow(chain.drop_until_it_fits(), (next, before) => {
    plain = before.plain
    error = 1e-9 * plain.scale(next.product) + 1e-40
    expect (plain.cost(next.product) - next.cost).abs() <= error
    for other in unprotected.filter(at => before.is_stocked[at]) {
      expect plain.cost(other) + 1e-9 * plain.scale(other) >= next.cost - error
    }
  })
}

// How many batches it takes to drop four fifths of the products.
fn batches_for(items: [Item], take table: Chances) -> Int {
  var chain = Chain(convert.stock_of(items, items.size * 4 / 5), table, Blocking { batch_size: 32 })
  var batches = 0
  while chain.stock.is_overfull() {
    _ = chain.drop_cheapest()
    batches += 1
  }

  batches
}

test "batches stay large when each drop closes a loop" {
  var rng = random.new(1)
  items = List.filled_by(300, i => {
    others = [(Size(i / 3 * 3 + (i + 1) % 3), 0.5), (Size(i / 3 * 3 + (i + 2) % 3), 0.5)]
    model.product(100.0 * rng.float(), 3.0 * rng.float(), others)
  })

  expect batches_for(items, convert.chances_of(items)) < 30
}

test "batches stay large when each drop makes the next, in a full table" {
  items = List.filled_by(200, i => model.product(if i == 0 { 1000.0 } else { 1.0 }, F64(i), []))
  var rows = matrix.zeros(200, 201)
  for i in 0..199 { rows[i][i + 1] = 1.0 }
  expect batches_for(items, Chances.of_rows(rows)) == 5
}

// Puts the products on shelves, and follows the chain's drops with the model and the plain chain.
fn check_shelved(
  take products: List<Item>,
  shelf_count: Size,
  seed: Int,
  blocking: Blocking,
  withdrawn: [Size] = [],
) {
  var shelves = samples.shelve(edit products, shelf_count, seed)
  samples.allow_for(products, edit shelves, withdrawn)
  table = if each(false, true) { full_table(products) } else { convert.chances_of(products) }
  stock = Stock(convert.catalog_of(products), shelves, withdrawn)
  var chain = Chain(stock, table, blocking, ledger.force(withdrawn, :withdrawn))
  var follower = Follower(products)
  follower.follow(chain.drop_all_forced(), (next, before) => before.check_cost(next))
  expect follower.dropped == withdrawn
  follower.follow(chain.drop_until_it_fits(), (next, before) => {
    spaces = model.needed_spaces(products, shelves, before.is_stocked)
    expect spaces.get(next.product) == next.needed
    before.check_cost(next)
    rate = (next.cost - 1e-10) / F64(next.needed)
    expect spaces.all((other, needed) => (before.plain.cost(other) + 1e-10) / F64(needed) > rate)
  })

  for at in 0..shelf_count {
    expect model.excess(products, shelves, follower.is_stocked, at) <= 0
  }

  follower.check_endings(chain)
}

test "with shelves, each drop is the permitted one that loses least for its needed space" (
  shape: Shape,
  shelf_count: ShelfCount,
  seed: Int,
  small: SmallBlocking,
) {
  set_time_limit(120s)
  check_shelved(samples.random_products(24, shape, seed), shelf_count, seed, small.blocking())
}

test "each drop is the cheapest permitted, as many shelves come to fit partway through wide batches" {
  set_time_limit(120s)
  check_shelved(samples.random_products(100, each(Shape.all), 4), 15, each(1, 2), Blocking {
    batch_size: 40,
    block_size: 20,
    early_drops: each(30, 100),
  })
}

test "withdrawn products go first and in order, in any stage, and planning goes on from there" (
  shape: Shape,
  shelf_count: ShelfCount,
  seed: Int,
  small: SmallBlocking,
) {
  set_time_limit(120s)
  products = samples.random_products(24, shape, seed)
  withdrawn = samples.random_withdrawals(products, seed)
  check_shelved(products, shelf_count, seed, small.blocking(), withdrawn)
}

test "withdrawn products go first and in order, in batches that are wider than a tile" {
  set_time_limit(120s)
  products = samples.random_products(130, each(Shape.all), 5)
  withdrawn = shuffled_unprotected(products, 6)[..90].map(product => Size(product))
  blocking = Blocking { batch_size: 70, block_size: 20, early_drops: each(10, 100) }
  check_shelved(products, 15, 1, blocking, withdrawn)
}

// A chain with room for every product.
fn roomy_chain(products: [Item], withdrawn: [Size], blocking: Blocking) -> Chain {
  shelves = [Shelf { name: "only", space: products.size }]
  stock = Stock(convert.catalog_of(products), shelves, withdrawn)
  Chain(stock, convert.chances_of(products), blocking, ledger.force(withdrawn, :withdrawn))
}

test "cheaper products don't cut a batch of withdrawals short" {
  products = List.filled_by(50, i => model.product(1.0, F64(i), []))
  var chain = roomy_chain(products, [49, 20, 30], Blocking { early_drops: each(0, 3) })
  expect chain.drop_forced().map(drop => drop.cost) == [49.0, 20.0, 30.0]
}

test "a withdrawn product's huge margin leaves no rounding in the next one's loss" {
  products = [
    model.product(1.0, -1e50, []),
    model.product(10.0, 2.0, [(0, 0.3), (2, 0.5)]),
    model.product(1.0, 3.0, []),
  ]

  blocking = Blocking { batch_size: each(1, 2), early_drops: each(0, 1, 2) }
  var chain = roomy_chain(products, [0, 1], blocking)
  expect (chain.drop_all_forced()[1].cost - 5.0).abs() < 1e-12
}

test "the most extreme numbers that are allowed lose none of a withdrawn product's shoppers" (
  shape: Shape,
  seed: Int,
  small: SmallBlocking,
) {
  products = samples.extreme_products(24, shape, seed)
  withdrawn = samples.random_withdrawals(products, seed)
  var chain = roomy_chain(products, withdrawn, small.blocking())
  expect chain.drop_all_forced().all(drop => drop.cost.is_finite())
  for row in chain.into_destinations().endings(withdrawn) { expect (row.sum() - 1.0).abs() < 1e-12 }
}

// A row for every product would take 720 GB.
test "protected products need no rows, so they don't stop a plan for lack of memory" {
  set_time_limit(120s)
  products =
    List.filled_by(300_000, i => Item { ..model.product(1.0, 1.0, []), is_protected: i >= 3 })
  var chain = convert.chain_of(products, 2, Blocking { early_drops: 1 })
  expect chain.drop_until_it_fits().map(drop => drop.product) == [0, 1]
}

// Makes every drop, and returns how many that was, and the most cells that were held at once. Rows
// keep the room that they had in the inverse, which was square.
fn watch_matrices(take chain: Chain) -> (Size, Int) {
  var drops: Size = 0, factored = 0
  while chain.has_drops_left() {
    if chain.stage is :late(_) {
      factored = max(factored, chain.accounts.size * chain.early.states.size)
    }

    drops += if chain.forced.is_empty() {
      chain.drop_cheapest().size
    } else {
      chain.drop_forced().size
    }
  }

  solved = chain.into_destinations()
  (height, width) = (solved.early.exits.size, solved.early.states.size)
  solving = solved.late.size * width + solved.shares.size * solved.late.size
  (drops, height * max(height, width) + max(factored, solving))
}

test "the memory check counts the matrices that a plan makes, and never more" (
  shelf_count: ShelfCount,
  seed: Int,
  small: SmallBlocking,
) {
  var products = samples.random_products(24, :sparse, seed), rng = random.new(seed)
  share = rng.float()
  for edit product in products { product.is_protected = rng.chance(share) }
  var shelves = samples.shelve(edit products, shelf_count, seed)
  withdrawn = if each(false, true) { samples.random_withdrawals(products, seed) } else { [] }
  samples.allow_for(products, edit shelves, withdrawn)
  stock = Stock(convert.catalog_of(products), shelves, withdrawn)
  forced = ledger.force(withdrawn, :withdrawn)
  (drops, held) =
    watch_matrices(Chain(stock, convert.chances_of(products), small.blocking(), forced))
  expect cells_needed(stock.products, small.early_drops, drops) == held

  // With shelves, the check only knows the fewest drops that there could be.
  for fewer in 0..drops {
    expect cells_needed(stock.products, small.early_drops, fewer) <= held
  }
}
