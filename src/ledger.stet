// What dropping each stocked, unprotected product would cost.
must only panic explicitly

part proofs/ledger

import ./matrix { lanes }
import ./onward { Onward, Sums }
import ./ranks { Needed, Rank, comes_first, has_rank, is_cheapest }
import ./replay { Loader, Replayed }
import ./stock { Crowding, Spot, Stock }

// One core takes this many groups of accounts at a time.
const groups_per_pass = 32

pub data Account {
  product: Size,
  shoppers: F64,
  margin: F64,
  onward: Onward,
  spot: Spot = Spot {},
  has_objected: Bool = false,  // to a step of the latest batch, which should have listed it
}

// The cost is the expected margin that dropping the product now would lose.
pub fn Account.rank(self) -> Rank {
  Rank { cost: @shoppers * @loss(), product: @product, needed: @spot.needed }
}

// The same, unless the account has lost precision, and then it's the earliest that the rank can be.
pub inline fn Account.earliest_rank(self) -> Rank {
  cost = @shoppers * (@margin - @onward.highest_mean())
  Rank { cost, product: @product, needed: @spot.needed }
}

// How much less each of the product's shoppers would earn without it.
pub fn Account.loss(self) -> F64 { @margin - @onward.mean_margin() }

// One drop. `gain` is how much more each of its shoppers earns afterward, and `growth` is the same
// for margins without their signs. The rivals are the shortlist's ranks that it was chosen from.
pub data Step {
  rank: Rank,
  shoppers: F64,
  gain: F64,
  growth: F64,
  crowding: Crowding,       // of its shelf, afterward
  stock: ProofOnly<Stock>,  // as it was before
  rivals: ProofOnly<List<Rank>> = proof_only([]),
}

// Allows for another product's drop. A share `arrival` of this product's shoppers would have bought
// that one, and a share `exit` of that one's shoppers now come here.
pub inline fn Account.bypass(edit self, step: Step, arrival: F64, exit: F64) {
  @shoppers += step.shoppers * exit
  @spot = @spot.after(step.crowding)
  @onward.add(arrival, Sums {
    chance: -exit,  // Those shoppers now only come back to this product.
    margin: step.gain - exit * @margin,
    magnitude: step.growth - exit * @margin.abs(),
  })
}

// Why a product is dropped.
pub type Cause = withdrawn | too_wide | cheapest

// A drop that has to be made, whatever it costs.
pub data ForcedDrop { product: Size, cause: Cause }

pub fn force(products: [Size], cause: Cause) -> List<ForcedDrop> {
  claim products_of(result) == products

  products.map(product => ForcedDrop { product, cause })
}

pub spec fn products_of(forced: [ForcedDrop]) -> [Size] { forced.map(each => each.product) }

// The rivals are the ranks that were computed for all the accounts, just before the drop.
pub data Drop {
  product: Size,
  cost: F64,
  needed: Needed,
  cause: Cause = :cheapest,
  rivals: ProofOnly<List<Rank>> = proof_only([]),
}

// Makes the steps, up to the first one that a product objects to, because it might have been
// cheaper. `may_object` is by state. The first step is always made.
//
// `flows` is given a product and two rows of zeros, for that product's arrival and exit in each
// step, as `bypass` takes them.
pub fn settle(
  edit accounts: List<Account>,
  steps: [Step],
  may_object: [Bool],
  flows: pure fn(Size, edit [F64], edit [F64]),
) -> List<Drop> {
  proved require is_forecast(steps, accounts, may_object.size)
  claim are_made_from(result, steps, old accounts)
  claim is_settled(old accounts, accounts, result)
  claim if is_well_chosen(steps, old accounts, may_object) {
    are_cheapest_drops(result, old accounts)
  }

  var count = steps.size
  loop {
    // A round that's cut short changes nothing but the objections.
    invariant 0 < count <= steps.size and have_same_figures(old accounts, accounts)
    decreases count

    groups = replay_all(accounts, steps[..count], flows)
    sure = hear_objections(edit accounts, groups, may_object, count)
    if sure == count {
      drops = confirm(steps[..count], accounts, groups, may_object)
      proof same_products_held(old accounts, accounts)
      prove identical(ranks_of(accounts), ranks_of(old accounts))
      prove are_made_from(drops, steps, old accounts) by {
        first_steps_will_do(drops, steps, count, old accounts, accounts)
      }

      carry_forward(edit accounts, groups)
      close(edit accounts, drops, may_object.size)
      return drops
    }

    count = sure
  }
}

fn replay_all(
  accounts: [Account],
  steps: [Step],
  flows: pure fn(Size, edit [F64], edit [F64]),
) -> List<Replayed> {
  claim are_replayed(result, accounts, steps)

  var groups = List.filled(accounts.size.ceil_div(lanes), Replayed {})
  groups.parallel_chunks(groups_per_pass, (first, edit part) => {
    var loader = Loader(steps.size)
    for at, edit group in part {
      invariant every done in first * lanes..min((first + at) * lanes, accounts.size) {
        part[done / lanes - first].has_followed(done % lanes, accounts[done], steps)
      }

      members = accounts[(first + at) * lanes..min((first + at + 1) * lanes, accounts.size)]
      loader.load(members, flows)
      group = replay.follow(members, steps, loader.flows)
    }
  })

  groups
}

// Marks the accounts that object to one of `count` steps, and returns how many
// steps come before the first objection.
fn hear_objections(
  edit accounts: List<Account>,
  groups: [Replayed],
  may_object: [Bool],
  count: Size,
) -> Size {
  proved require groups.size == accounts.size.ceil_div(lanes)
  proved require every account in accounts { account.product < may_object.size }
  claim min(count, 1) <= result <= count
  claim have_same_figures(old accounts, accounts)
  claim are_unopposed(groups, accounts, may_object, result)

  var sure = count
  for at, edit account in accounts {
    unopposed = max(groups[at / lanes].sure_steps[at % lanes], 1)
    if unopposed < count and may_object[account.product] {
      sure = min(sure, unopposed)
      account.has_objected = true
    }
  }

  sure
}

// Turns steps that nobody objects to into drops.
fn confirm(
  steps: [Step],
  accounts: [Account],
  groups: [Replayed],
  may_object: [Bool],
) -> List<Drop> {
  proved require are_replayed(groups, accounts, steps)
  proved require are_unopposed(groups, accounts, may_object, steps.size)
  claim result.size == steps.size and are_made_from(result, steps, accounts)
  claim every product: Size {
    times_dropped(result, product) == times_forecast(steps, product)
  }

  claim if is_well_chosen(steps, accounts, may_object) { are_cheapest_drops(result, accounts) }

  var drops = List<Drop>()
  for turn, step in steps {
    invariant drops.size == turn and every done in 0..turn {
      identical(drops[done].rank(), steps[done].rank)
        and identical(drops[done].rivals, rivals_at(done, steps, accounts, groups, may_object))
    }

    spec rivals = rivals_at(turn, steps, accounts, groups, may_object)
    drops.push(Drop {
      product: step.rank.product,
      cost: step.rank.cost,
      needed: step.rank.needed,
      rivals: proof_only(rivals),
    })
  }

  prove every turn in 0..steps.size {
    every product: Size {
      times_dropped(drops[..turn], product) == times_forecast(steps[..turn], product)
    }
  }

  prove every turn in 0..steps.size {
    if is_well_chosen(steps, accounts, may_object) {
      is_cheapest(
        drops[turn].rank(),
        drops[turn].rivals,
        product => is_open(accounts, steps[..turn], product),
      )
    }
  } by {
    beats_every_account(turn, steps, accounts, groups, may_object)
  }

  prove every turn in 0..steps.size {
    if are_in_turn(steps, accounts) { are_weighed(drops[turn].rivals, steps[turn].stock) }
  } by {
    rivals_are_weighed(turn, steps, accounts, groups, may_object)
  }

  drops
}

// Gives each account the figures that it has after the replayed steps.
fn carry_forward(edit accounts: List<Account>, groups: [Replayed]) {
  proved require groups.size == accounts.size.ceil_div(lanes)
  claim have_same_products(old accounts, accounts)

  for at, edit account in accounts {
    after = groups[at / lanes].account(at % lanes)
    (account.shoppers, account.onward) = (after.shoppers, after.onward)
  }
}

// Removes the dropped products' accounts.
fn close(edit accounts: List<Account>, drops: [Drop], states: Size) {
  proved require drops.size > 0
  proved require every product: Size {
    times_dropped(drops, product) <= times_held(accounts, product) <= Int(product < states)
  }

  claim is_settled(old accounts, accounts, drops)

  var is_dropped = List.filled(states, false)
  for at, drop in drops {
    invariant every product in 0..states {
      is_dropped[product] == (times_dropped(drops[..at], product) > 0)
    }

    is_dropped[drop.product] = true
  }

  accounts.retain(account => not is_dropped[account.product])
  prove identical(accounts, still_open(old accounts, drops))
  proof each_drop_closes_one(old accounts, drops)
}

// How many times a product appears.
pub spec fn times_held(accounts: [Account], product: Int) -> Int {
  accounts.count(account => account.product == product)
}

pub spec fn times_forecast(steps: [Step], product: Int) -> Int {
  steps.count(step => step.rank.product == product)
}

pub spec fn times_dropped(drops: [Drop], product: Int) -> Int {
  drops.count(drop => drop.product == product)
}

// There's at least one step, and each is of a different one of the accounts.
pub spec fn is_forecast(steps: [Step], accounts: [Account], states: Int) -> Bool {
  steps.size > 0 and every product: Size {
    times_forecast(steps, product) <= times_held(accounts, product) <= Int(product < states)
  }
}

// There's at least one drop, and the accounts that have gone are exactly those of the drops.
pub spec fn is_settled(before: [Account], after: [Account], drops: [Drop]) -> Bool {
  drops.size > 0 and after.size + drops.size == before.size and every product: Size {
    times_held(after, product) + times_dropped(drops, product) == times_held(before, product)
  }
}

pub spec fn ranks_of(accounts: [Account]) -> [Rank] { accounts.map(account => account.rank()) }

pub spec fn have_costs(accounts: [Account]) -> Bool {
  every account in accounts { not account.rank().rate().is_nan() }
}

// The first step is the cheapest of all, and each is the cheapest of those that may not object.
pub spec fn is_well_chosen(steps: [Step], accounts: [Account], may_object: [Bool]) -> Bool {
  steps.size > 0
    and comes_first(steps[0].rank, ranks_of(accounts))
    and are_cheapest_steps(steps, product => may_object.get(product) == false)
}

// The product has an account, and none of the steps drops it.
pub spec fn is_open(accounts: [Account], steps: [Step], product: Int) -> Bool {
  times_held(accounts, product) > 0 and times_forecast(steps, product) == 0
}

// Each step is the cheapest of the listed products that the earlier steps left.
pub spec fn are_cheapest_steps(steps: [Step], is_listed: fn(Size) -> Bool) -> Bool {
  every turn in 0..steps.size {
    is_cheapest(steps[turn].rank, steps[turn].rivals, product => {
      is_listed(product) and times_forecast(steps[..turn], product) == 0
    })
  }
}

pub spec fn Drop.rank(self) -> Rank { Rank { cost: @cost, product: @product, needed: @needed } }

// Each drop is the cheapest of the accounts that the earlier drops left open. The first also ranks
// first among the accounts as they stand.
pub spec fn are_cheapest_drops(drops: [Drop], accounts: [Account]) -> Bool {
  drops.size > 0
    and comes_first(drops[0].rank(), ranks_of(accounts))
    and every turn in 0..drops.size {
      is_cheapest(drops[turn].rank(), drops[turn].rivals, product => {
        times_held(accounts, product) > 0 and times_dropped(drops[..turn], product) == 0
      })
    }
}

pub spec fn Account.is_current(self, stock: Stock) -> Bool {
  @product < stock.products.size and @spot == stock.spot_of(@product)
}

pub spec fn are_current(accounts: [Account], stock: Stock) -> Bool {
  every account in accounts { account.is_current(stock) }
}

// Each rank has the needed space that its product has in the stock.
pub spec fn are_weighed(ranks: [Rank], stock: Stock) -> Bool {
  every rank in ranks { rank.needed == stock.spot_of(rank.product).needed }
}

// Each step's stock is what the one before it left, and its rivals are weighed by that.
pub spec fn are_chained(steps: [Step]) -> Bool {
  (every step in steps { are_weighed(step.rivals, step.stock) }) and every turn in 1..steps.size {
    steps[turn].stock.follows(
      steps[turn - 1].stock,
      steps[turn - 1].rank.product,
      steps[turn - 1].crowding,
    )
  }
}

pub spec fn are_in_turn(steps: [Step], accounts: [Account]) -> Bool {
  opaque
  steps.size > 0 and are_current(accounts, steps[0].stock) and are_chained(steps)
}

// The drops are the first of the steps, and all their rivals are weighed as the steps' own are.
pub spec fn are_made_from(drops: [Drop], steps: [Step], accounts: [Account]) -> Bool {
  opaque
  drops.size <= steps.size and every turn in 0..drops.size {
    identical(drops[turn].rank(), steps[turn].rank)
      and if are_in_turn(steps, accounts) { are_weighed(drops[turn].rivals, steps[turn].stock) }
  }
}

pub spec fn have_same_products(before: [Account], after: [Account]) -> Bool {
  after.size == before.size
    and every at in 0..before.size { after[at].product == before[at].product }
}

pub spec fn have_same_figures(before: [Account], after: [Account]) -> Bool {
  after.size == before.size and every at in 0..before.size {
    identical(after[at], Account { ..before[at], has_objected: after[at].has_objected })
  }
}

// Where each computed rank comes from. Before the first step they're the accounts' own. After it
// they're the shortlist's, and the replay's for the accounts that may object.
spec fn rivals_at(
  turn: Int,
  steps: [Step],
  accounts: [Account],
  groups: [Replayed],
  may_object: [Bool],
) -> [Rank] {
  require 0 <= turn < steps.size, are_replayed(groups, accounts, steps)

  if turn == 0 { return ranks_of(accounts) }
  others = range_list(0, accounts.size).filter(at => may_object.get(accounts[at].product) != false)
  steps[turn].rivals + others.map(
    at => replay.account_at(turn, accounts[at], steps, groups[at / lanes].flows, at % lanes)
      .earliest_rank()
  )
}
