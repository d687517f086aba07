// What dropping each stocked, unprotected product would cost.
import ./matrix { lanes }
import ./onward { Onward, Sums }
import ./replay { Flows, Replayed }

// One core takes this many groups of accounts at a time.
const groups_per_pass = 32

pub data Account {
  product: Size,
  shoppers: F64,
  margin: F64,
  onward: Onward,
  has_objected: Bool = false,  // to a step of the latest batch, which should have listed it
}

// Drops are made in the order of their ranks.
pub data Rank { cost: F64, product: Size }

pub inline fn Rank.is_before(self, other: Rank) -> Bool {
  @cost < other.cost or (@cost == other.cost and @product < other.product)
}

// The cost is the expected margin that dropping the product now would lose.
pub fn Account.rank(self) -> Rank { Rank { cost: @shoppers * @loss(), product: @product } }

// The same, unless the account has lost precision, and then it's the earliest that the rank can be.
pub inline fn Account.earliest_rank(self) -> Rank {
  Rank { cost: @shoppers * (@margin - @onward.highest_mean()), product: @product }
}

// How much less each of the product's shoppers would earn without it.
pub fn Account.loss(self) -> F64 { @margin - @onward.mean_margin() }

// One drop. `gain` is how much more each of its shoppers earns afterward, and `growth` is the same
// for margins without their signs.
pub data Step { rank: Rank, shoppers: F64, gain: F64, growth: F64 }

// Allows for another product's drop. A share `arrival` of this product's shoppers would have bought
// that one, and a share `exit` of that one's shoppers now come here.
pub inline fn Account.bypass(edit self, step: Step, arrival: F64, exit: F64) {
  @shoppers += step.shoppers * exit
  @onward.add(arrival, Sums {
    chance: -exit,  // Those shoppers now only come back to this product.
    margin: step.gain - exit * @margin,
    magnitude: step.growth - exit * @margin.abs(),
  })
}

pub data Drop { product: Size, cost: F64 }

// How many times a product appears.
pub spec fn times_held(accounts: [Account], product: Int) -> Int {
  accounts.count(account => account.product == product)
}

pub spec fn times_forecast(steps: [Step], product: Int) -> Int {
  steps.count(step => step.rank.product == product)
}

pub spec fn times_dropped(drops: [Drop], product: Int) -> Int {
  drops.count(drop => drop.product == product)
}

// There's at least one step, and each is of a different one of the accounts.
pub spec fn is_forecast(steps: [Step], accounts: [Account]) -> Bool {
  steps.size > 0 and every product: Size {
    times_forecast(steps, product) <= times_held(accounts, product) <= 1
  }
}

// There's at least one drop, and the accounts that have gone are exactly those of the drops.
pub spec fn is_settled(before: [Account], after: [Account], drops: [Drop]) -> Bool {
  drops.size > 0 and after.size + drops.size == before.size and every product: Size {
    times_held(after, product) + times_dropped(drops, product) == times_held(before, product)
  }
}

pub spec fn have_same_products(before: [Account], after: [Account]) -> Bool {
  after.size == before.size
    and every at in 0..before.size { after[at].product == before[at].product }
}

pub proof fn same_products_held(before: [Account], after: [Account]) {
  require have_same_products(before, after)
  claim every product: Size { times_held(after, product) == times_held(before, product) }
}

// Makes the steps, up to the first one that a product off the shortlist might have been cheaper
// than. The first step is always made.
//
// `flows` is given a product and two rows of zeros, for that product's arrival and exit in each
// step, as `bypass` takes them.
pub fn settle(
  edit accounts: List<Account>,
  steps: [Step],
  is_shortlisted: [Bool],
  flows: pure fn(Size, edit [F64], edit [F64]),
) -> List<Drop> {
  proved require is_forecast(steps, accounts)
  claim result.size <= steps.size
  claim is_settled(old accounts, accounts, result)

  var count = steps.size
  loop {
    invariant 0 < count <= steps.size and have_same_products(old accounts, accounts)
    decreases count

    groups = replay_all(accounts, steps[..count], flows)
    sure = hear_objections(edit accounts, groups, is_shortlisted, count)
    if sure == count {
      drops = steps[..count].map(step => Drop { product: step.rank.product, cost: step.rank.cost })
      carry_forward(edit accounts, groups)
      proof same_products_held(old accounts, accounts)
      prove every product: Size {
        times_dropped(drops, product) <= times_forecast(steps, product)
      }

      close(edit accounts, drops, is_shortlisted.size)
      return drops
    }

    count = sure
  }
}

fn carry_forward(edit accounts: List<Account>, groups: [Replayed]) {
  claim have_same_products(old accounts, accounts)

  for at, edit account in accounts {
    after = groups[at / lanes].account(at % lanes)
    (account.shoppers, account.onward) = (after.shoppers, after.onward)
  }
}

fn close(edit accounts: List<Account>, drops: [Drop], states: Size) {
  proved require drops.size > 0
  proved require every product: Size {
    times_dropped(drops, product) <= times_held(accounts, product) <= 1
  }

  claim is_settled(old accounts, accounts, drops)

  var is_dropped = List.filled(states, false)
  for at, drop in drops {
    invariant every product in 0..states {
      is_dropped[product] == (times_dropped(drops[..at], product) > 0)
    }

    is_dropped[drop.product] = true
  }

  accounts.retain(account => not is_dropped[account.product])
  prove identical(accounts, undropped(old accounts, drops))
  proof each_drop_closes_one(old accounts, drops)
}

spec fn undropped(accounts: [Account], drops: [Drop]) -> [Account] {
  accounts.filter(account => times_dropped(drops, account.product) == 0)
}

proof fn each_drop_closes_one(accounts: [Account], drops: [Drop]) {
  require every product: Size {
    times_dropped(drops, product) <= times_held(accounts, product) <= 1
  }

  claim undropped(accounts, drops).size + drops.size == accounts.size
  claim every product: Size {
    times_held(undropped(accounts, drops), product) + times_dropped(drops, product)
      == times_held(accounts, product)
  }

  if drops.last() is some(last) {
    earlier = drops[..drops.size - 1]
    each_drop_closes_one(accounts, earlier)
    prove undropped(accounts, drops).size + times_held(accounts, last.product)
      == undropped(accounts, earlier).size
  }
}

fn replay_all(
  accounts: [Account],
  steps: [Step],
  flows: pure fn(Size, edit [F64], edit [F64]),
) -> List<Replayed> {
  var groups = List.filled(accounts.size.ceil_div(lanes), Replayed {})
  groups.parallel_chunks(groups_per_pass, (first, edit part) => {
    var loaded = Flows(steps.size)
    for at, edit group in part {
      members = accounts[(first + at) * lanes..min((first + at + 1) * lanes, accounts.size)]
      loaded.load(members, flows)
      group = replay.follow(members, steps, loaded)
    }
  })

  groups
}

// Marks the accounts off the shortlist that object to one of `count` steps, and returns how many
// steps come before the first objection.
fn hear_objections(
  edit accounts: List<Account>,
  groups: [Replayed],
  is_shortlisted: [Bool],
  count: Size,
) -> Size {
  claim min(count, 1) <= result <= count
  claim have_same_products(old accounts, accounts)

  var sure = count
  for at, edit account in accounts {
    unopposed = max(groups[at / lanes].sure_steps[at % lanes], 1)
    if unopposed < count and not is_shortlisted[account.product] {
      sure = min(sure, unopposed)
      account.has_objected = true
    }
  }

  sure
}
