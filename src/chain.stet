// The absorbing Markov chain of shoppers, as products are dropped from it one at a time.
//
// Each drop is a step of factoring I - P, with the cheapest product as the pivot. To block that,
// the next drops are forecast from a shortlist of cheap products, and their rows and columns are
// worked out together. Those give every other product's cost at each drop, and the batch is cut
// short at the first drop that wasn't the cheapest after all.
//
// An early drop is cheaper to make in the dropped products' matrix, which grows, and a late one in
// the stocked products', which shrinks. So if products have few links, the chain starts as the one
// and becomes the other.
//
// Forced drops, such as withdrawals, come first. Their order is given, so they need no forecast.
part proofs/chain

import parallel
import ./catalog { Product, Shelf, are_distinct, are_unprotected }
import ./chances { Chances, Graph, Link }
import ./destinations { Destinations, EarlyDrops }
import ./estimates { cells_needed, early_drops }
import ./factors { Factors }
import ./inverse { Inverse }
import ./ledger {
  Account, Drop, ForcedDrop, Step, are_cheapest_drops, are_current, have_same_products, is_settled,
  products_of, ranks_of, times_dropped, times_held,
}
import ./least
import ./matrix { Matrix }
import ./onward { Onward, Sums }
import ./ranks { Rank, cheapest, comes_first }
import ./rules { are_permitted, available, is_permitted, left_after, needed_space }
import ./scout
import ./shortlist { Batch, Shortlist }
import ./stock { Stock, needs_as_the_rules_say, some_drop_is_permitted }

// No product has more than a few dozen links as strong as this.
const strong_chance = 1.0 / 64.0

// How the work is divided, which changes nothing but the time and the rounding.
pub data Blocking {
  batch_size: Size where it > 0 = 160,  // the most drops that are forecast together
  block_size: Size where it > 0 = 96,   // the fewest that update the whole matrix together
  early_drops: Size? = none,            // how many are made early, if that isn't left to the chain
}

type Stage = early(Inverse) | late(Factors)

pub type Chain {
  pub readonly accounts: List<Account>,  // of the unprotected products that haven't been dropped
  pub readonly stock: Stock,

  // These are out of the stock, but not yet dropped from the chain.
  pub readonly forced: List<ForcedDrop>,

  margins: List<F64>,    // by state
  graph: Frozen<Graph>,  // for the scout, so a full table's has only the strong links
  stage: Stage,
  early: EarlyDrops = EarlyDrops {},
  fixed: List<Size>,  // leaving and the protected products
  blocking: Blocking,
  batch_size: Size,  // It shrinks while forecasts are failing.
}
  claim every product: Size {
    times_held(@accounts, product)
        == Int(@stock.is_optional(product)) + products_of(@forced).count(each => each == product)
      and times_held(@accounts, product) <= Int(product < @stock.products.size)
  }

  claim @margins.size > @stock.products.size and are_current(@accounts, @stock)

// There's an account for each product that isn't protected, and no other.
spec fn are_droppable(accounts: [Account], products: [Product]) -> Bool {
  every product: Size {
    times_held(accounts, product)
      == Int(product < products.size and not products[product].is_protected)
  }
}

pub spec fn has_lost(before: Stock, after: Stock, drops: [Drop]) -> Bool {
  after.is_same_store(before) and after.is_stocked == left_after(before.is_stocked, drops)
}

// Starts with every product. The `forced` ones will go, and then enough for the shelves to fit.
pub fn Chain.new(
  take stock: Stock,
  take table: Chances,
  blocking: Blocking = Blocking {},
  forced: [ForcedDrop] = [],
) -> Chain {
  spec gone = products_of(forced)

  proved require are_distinct(gone, stock.products), are_unprotected(gone, stock.products)
  proved require stock.is_stocked == available(stock.products, gone)
  claim identical(result.stock, old stock) and result.forced == forced

  products = stock.products
  var margins = products.map(product => product.margin)
  margins.push(0.0)
  var fixed: List<Size> = [products.size]
  for at, product in products {
    if product.is_protected { fixed.push(at) }
  }

  accounts = open_accounts(stock, table, margins)
  (graph, stage) = match take table {
    :listed(links) => {
      drops = most_drops(stock, forced)
      count = min(blocking.early_drops else early_drops(links, drops), drops)
      matrix.check_memory(cells_needed(products, count, forced.size + stock.fewest_drops()))
      all = Frozen.of(Graph(links))
      (all, Stage.early(Inverse(all, count)))
    }
    :full(rows) => {
      strong = Frozen.of(Graph(parallel.map(rows, row => matrix.links_from(row, strong_chance))))
      var by_product = rows, chosen = Matrix()
      for account in accounts { chosen.push(replace(edit by_product[account.product], [])) }
      states = List.filled_by(margins.size, state => state)
      (strong, Stage.late(sorted_factors(chosen, accounts, fixed, states)))
    }
  }

  var chain = Chain {
    accounts,
    stock,
    forced,
    margins,
    graph,
    stage,
    fixed,
    blocking,
    batch_size: blocking.batch_size,
  }

  chain.leave_early_stage_if_done()
  chain
}

// Opens an account for each product that isn't protected.
fn open_accounts(stock: Stock, table: Chances, margins: [F64]) -> List<Account> {
  claim are_droppable(result, stock.products) and are_current(result, stock)

  products = stock.products
  var droppable = List<Size>()
  for at, product in products {
    invariant every other: Size {
      droppable.count(each => each == other) == Int(other < at and not products[other].is_protected)
    }

    if not product.is_protected { droppable.push(at) }
  }

  onwards = parallel.map(droppable, product => {
    var sums = Sums {}
    table.each_link(product, link => sums.add(link.chance, Sums.of_margin(margins[link.state])))
    Onward.of(sums)
  })

  var accounts = List<Account>()
  for at, product in droppable {
    invariant accounts.size == at and every other: Size {
      times_held(accounts, other) == droppable[..at].count(each => each == other)
    }

    accounts.push(Account {
      product,
      shoppers: products[product].demand,
      margin: margins[product],
      onward: onwards[at],
      spot: stock.spot(product),
    })
  }

  accounts
}

// Makes at least one of the forced drops that are left, in order, whatever they cost.
pub fn Chain.drop_forced(edit self) -> List<Drop> {
  proved require @forced.size > 0
  claim result.size > 0
  claim result.map(drop => drop.product) + products_of(@forced) == products_of(old @forced)
  claim identical(@stock, old @stock)

  products = @forced.first_items(@batch_limit()).map(each => each.product)
  if products.is_empty() { panic("the early stage is left once it's full") }
  batch = @shortlist(accounts_of(@accounts, products)).drop_all(@stock)
  proof forced_drops_are_forecast(batch.steps, products_of(@forced))

  // No product may object to a forced drop, however much cheaper it is.
  var drops =
    @stage.drop_batch(batch, edit @accounts, may_object: List.filled(@margins.size, false))
  proof forced_drops_are_made(drops, batch.steps, old @accounts, products_of(@forced))
  give_causes(edit drops, @forced)
  @forced.remove_range(0, drops.size)
  update_spots(edit @accounts, @stock)
  @end_batch()
  drops
}

// Drops the cheapest permitted product, at least once, and returns each drop's product and cost.
pub fn Chain.drop_cheapest(edit self) -> List<Drop> {
  proved require @stock.is_overfull() and @forced.is_empty()
  claim @forced.is_empty()
  claim is_settled(old @accounts, @accounts, result)
  claim has_lost(old @stock, @stock, result)
  claim are_permitted(result, @stock.products, @stock.shelves, (old @stock).is_stocked)
  claim are_cheapest_drops(result, old @accounts)

  limit = @batch_limit()
  (places, unlisted) = @guess_drops(shortlist_size(limit))
  objectors = @take_objectors(places)
  proof ledger.same_products_held(old @accounts, @accounts)

  // The guess is unproved, so this search is what makes sure that the cheapest is listed.
  first =
    cheapest(@accounts.map(account => account.rank())) else panic("a product's cost isn't a number")
  proof some_account_is_permitted(@accounts, @stock)
  (drops, forecast) = @drop_among([first] + places + objectors, limit, (made, rank) => {
    is_worth_forecasting(rank, unlisted, made, limit)
  })

  @batch_size = @next_batch_size(limit, forecast, drops.size, not objectors.is_empty())
  drops
}

// Ends the dropping, and follows every dropped product's shoppers through the final range.
pub fn Chain.into_destinations(take self) -> Destinations {
  :late(factors) = take @stage else panic("the chain has drops left to make")
  (state_at, upper) = factors.into_upper()
  Destinations.solve(take @early, state_at, upper)
}

fn Chain.has_drops_left(self) -> Bool { not @forced.is_empty() or @stock.is_overfull() }

fn most_drops(stock: Stock, forced: [ForcedDrop]) -> Size { forced.size + stock.most_drops() }

// The most drops that the next batch may make.
fn Chain.batch_limit(self) -> Size {
  min(
    @batch_size,
    if @stage is :early(inverse) { inverse.drops_left() } else { most_drops(@stock, @forced) },
  )
}

// The guess is rough, so a shortlist has more products than its batch can drop. Spare ones make the
// batch less likely to be cut short, but slow its forecast. Three eighths was only found by timing.
fn shortlist_size(limit: Size) -> Size { limit + (3 * limit).ceil_div(8) }

// Says whether a forecast that has `made` drops goes on to one of this rank. A drop that ranks
// after the cheapest unlisted product is seldom right. But a batch has a fixed cost, so the first
// half of one is tried anyway. That share was only found by timing.
fn is_worth_forecasting(rank: Rank, unlisted: Rank?, made: Size, limit: Size) -> Bool {
  made <= limit / 2 or not (unlisted is some(next) and next.is_before(rank))
}

// Sizes the next batch by how the last one went. It could have had `limit` drops, and `made` of its
// `forecast` ones stood. Sizes are whole tiles, since a part of a tile takes as long as all of it.
fn Chain.next_batch_size(
  self,
  limit: Size,
  forecast: Size,
  made: Size,
  had_objectors: Bool,
) -> Size {
  wanted = if made == forecast {
    max(@batch_size, matrix.padded(2 * forecast))
  } else if had_objectors {
    // Listing the objectors didn't mend the forecast, so go halfway to the number that stood.
    matrix.padded((limit + made) / 2)
  } else {
    @batch_size  // The next shortlist has this one's objectors, which usually mends the forecast.
  }

  min(wanted, @blocking.batch_size)
}

// Returns the places of up to `count` accounts that are likely to go next, including the cheapest.
// While drops lose margin, costs only rise, so it also returns the rank of the cheapest that's left
// out.
fn Chain.guess_drops(self, count: Size) -> (List<Int>, Rank?) {
  ranks = List.filled_by(@accounts.size, at => (@accounts[at].rank(), at))
  ranked =
    least.of(ranks, count + 1, (a, b) => a.0.is_before(b.0)).filter(each => each.0.is_permitted())
  places = ranked.first_items(count).map(each => each.1)
  if ranked[0].0.cost < 0.0 { return (scout.next_drops(@graph, @accounts, places), none) }
  (places, ranked.get(count)?.0)
}

// The places of the accounts that objected to the last batch, up to as many as `listed` has, and
// apart from those.
fn Chain.take_objectors(edit self, listed: [Int]) -> List<Int> {
  claim ledger.have_same_figures(old @accounts, @accounts) and identical(@stock, old @stock)
  claim @forced == old @forced

  for at in listed { @accounts[at].has_objected = false }
  var places = List<Int>()
  for at, edit account in @accounts {
    if replace(edit account.has_objected, false) and places.size < listed.size { places.push(at) }
  }

  places
}

// Forecasts up to `limit` drops among the accounts at `places`. Returns those that were made, and
// how many were forecast. They're the cheapest of all if the first place is the cheapest account's.
fn Chain.drop_among(
  edit self,
  places: [Int],
  limit: Size,
  goes_on: fn(Size, Rank) -> Bool,
) -> (List<Drop>, Size) {
  proved require @stock.is_overfull() and places.size > 0 and ledger.have_costs(@accounts)
  proved require @forced.is_empty()
  proved require 0 <= places[0] < @accounts.size and @accounts[places[0]].rank().is_permitted()
  claim if comes_first((old @accounts)[places[0]].rank(), ranks_of(old @accounts)) {
    are_cheapest_drops(result.0, old @accounts)
  }

  claim is_settled(old @accounts, @accounts, result.0) and @forced.is_empty()
  claim has_lost(old @stock, @stock, result.0)
  claim are_permitted(result.0, @stock.products, @stock.shelves, (old @stock).is_stocked)

  (listed, is_listed) = list_once(@accounts, places, @margins.size)
  spec shortlisted = listed
  batch = @shortlist(listed).forecast(@stock, limit, goes_on)
  prove if comes_first(@accounts[places[0]].rank(), ranks_of(@accounts)) {
    comes_first(batch.steps[0].rank, ranks_of(@accounts))
  } by {
    first_of_the_listed(batch.steps[0].rank, shortlisted, @accounts)
  }

  // The forecast has already weighed the listed products, so only the others may object to it.
  drops = @stage.drop_batch(batch, edit @accounts, may_object: is_listed.map(flag => not flag))
  proof permitted_steps_are_permitted_drops(drops, batch.steps, old @accounts, @stock)
  take_from(edit @stock, drops)
  update_spots(edit @accounts, @stock)
  @end_batch()
  (drops, batch.steps.size)
}

fn Stage.drop_batch(
  edit self,
  batch: Batch,
  edit accounts: List<Account>,
  may_object: [Bool],
) -> List<Drop> {
  proved require ledger.is_forecast(batch.steps, accounts, may_object.size)

  match edit self {
    :early(inverse) => inverse.drop_batch(batch, edit accounts, may_object)
    :late(factors) => factors.drop_batch(batch, edit accounts, may_object)
  }
}

// Gets the matrix and the accounts ready for the next batch.
fn Chain.end_batch(edit self) {
  claim have_same_products(old @accounts, @accounts) and identical(@stock, old @stock)
  claim @forced == old @forced

  match edit @stage {
    :early(inverse) => inverse.consider_update(@blocking.block_size)
    :late(factors) => factors.consider_update(@blocking.block_size, most_drops(@stock, @forced))
  }

  @leave_early_stage_if_done()
  if @has_drops_left() { @restore_precision() }
}

// The drops are the first of the forced ones.
fn give_causes(edit drops: List<Drop>, forced: [ForcedDrop]) {
  claim drops.map(drop => drop.product) == (old drops).map(drop => drop.product)

  for turn, edit drop in drops { drop.cause = forced[turn].cause }
}

fn take_from(edit stock: Stock, drops: [Drop]) {
  proved require are_permitted(drops, stock.products, stock.shelves, stock.is_stocked)
  claim has_lost(old stock, stock, drops)

  for turn, drop in drops {
    invariant has_lost(old stock, stock, drops[..turn])

    prove is_permitted(drop, stock.products, stock.shelves, stock.is_stocked)
    proof needs_as_the_rules_say(stock, drop.product)
    _ = stock.remove(drop.product)
  }
}

fn update_spots(edit accounts: List<Account>, stock: Stock) {
  claim are_current(accounts, stock) and have_same_products(old accounts, accounts)

  for edit account in accounts { account.spot = stock.spot(account.product) }
}

fn accounts_of(accounts: [Account], products: [Size]) -> List<Account> {
  claim result.size == products.size
  claim every at in 0..products.size { result[at].product == products[at] }

  products.map(product => {
    accounts.first_where(account => account.product == product) else panic("it has an account")
  })
}

// Returns the accounts at `places`, each once however bad the guess was, and which states they are.
fn list_once(accounts: [Account], places: [Int], states: Size) -> (List<Account>, List<Bool>) {
  claim if places.size > 0 {
    result.0.size > 0 and identical(accounts.get(places[0]), result.0[0])
  }

  claim every each in result.0 {
    any account in accounts { identical(account, each) }
  }

  claim result.1.size == states
  claim every product, is_listed in result.1 {
    if is_listed { times_held(result.0, product) > 0 }
  }

  claim every product: Size {
    times_held(result.0, product) <= times_held(accounts, product)
  }

  var listed = List<Account>(), is_listed = List.filled(states, false)
  for at in places {
    invariant every product: Size {
      times_held(listed, product) == Int(product < states and is_listed[product])
        and times_held(listed, product) <= times_held(accounts, product)
    }

    account = accounts[at]
    if not replace(edit is_listed[account.product], true) { listed.push(account) }
  }

  (listed, is_listed)
}

fn Chain.shortlist(edit self, take listed: List<Account>) -> Shortlist {
  claim identical(@accounts, old @accounts) and identical(@stock, old @stock)
  claim result.is_new() and identical(result.accounts, old listed)

  products = listed.map(account => account.product)
  block = match edit @stage {
    :early(inverse) => inverse.block(products, @margins)
    :late(factors) => factors.block(products, @margins)
  }

  Shortlist(listed, block)
}

fn Chain.leave_early_stage_if_done(edit self) {
  claim identical(@accounts, old @accounts) and identical(@stock, old @stock)

  goes_on = @has_drops_left()
  if not (@stage is :early(inverse) and (inverse.drops_left() == 0 or not goes_on)) { return }
  :early(finished) = replace(edit @stage, :late(Factors([], [], 0))) else return
  droppable = @accounts.map(account => account.product)
  order = @fixed + droppable
  reduced = finished.reduce(if goes_on { droppable } else { [] }, order)
  var column_of = List.filled(@margins.size, 0)
  for column, state in order { column_of[state] = column }
  @stage = :late(
    if goes_on {
      sorted_factors(take reduced.rows, @accounts, @fixed, column_of)
    } else {
      Factors(order, [], @margins.size)
    }
  )

  @early = EarlyDrops { dropped: take reduced.dropped, exits: take reduced.exits, states: order }
}

// Takes a row for each account, in which each state has the column that `column_of` says. With the
// cheapest products last, the columns that a batch reads and swaps are close together.
fn sorted_factors(
  take by_account: Matrix,
  accounts: [Account],
  fixed: [Size],
  column_of: [Int],
) -> Factors {
  rates = accounts.map(account => account.rank().rate())
  var order = copy fixed, rows = Matrix()
  for at in List.filled_by(accounts.size, at => at).sorted_by(at => -rates[at]) {
    order.push(accounts[at].product)
    rows.push(replace(edit by_account[at], []))
  }

  columns = order.map(state => column_of[state])
  rows.parallel_each((_, edit row) => {
    before = copy row
    for position, edit cell in row[..columns.size] { cell = before[columns[position]] }
  })

  Factors(order, rows, column_of.size)
}

fn Chain.restore_precision(edit self) {
  claim have_same_products(old @accounts, @accounts) and identical(@stock, old @stock)

  var doubtful = List<Int>()
  for at, account in @accounts {
    if account.onward.has_lost_precision() { doubtful.push(at) }
  }

  for places in doubtful.chunks(@blocking.batch_size) {
    listed = @shortlist(places.map(at => @accounts[at]))
    for place, at in places { @accounts[at].onward = listed.fresh_onward(place) }
  }
}
