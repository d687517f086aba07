// What dropping each stocked, unprotected product would cost.
import parallel
import ./matrix { lanes }
import ./onward { Change, Onward }

// One core takes this many accounts at a time.
const accounts_per_pass = 256

pub data Account {
  product: Size,
  shoppers: F64,
  margin: F64,
  onward: Onward,
  has_objected: Bool = false,  // to a step of the latest batch, which should have listed it
}

// Drops are made in the order of their ranks.
pub data Rank { cost: F64, product: Size }

pub inline fn Rank.is_before(self, other: Rank) -> Bool {
  @cost < other.cost or (@cost == other.cost and @product < other.product)
}

// The cost is the expected margin that dropping the product now would lose.
pub fn Account.rank(self) -> Rank { Rank { cost: @shoppers * @loss(), product: @product } }

// How much less each of the product's shoppers would earn without it.
pub fn Account.loss(self) -> F64 { @margin - @onward.mean_margin() }

// One drop. `gain` is how much more each of its shoppers earns afterward, and `growth` is the same
// for margins without their signs.
pub data Step { rank: Rank, shoppers: F64, gain: F64, growth: F64 }

// Allows for another product's drop. A share `arrival` of this product's shoppers would have bought
// that one, and a share `exit` of that one's shoppers now come here.
pub inline fn Account.bypass(edit self, step: Step, arrival: F64, exit: F64) {
  margin = arrival * (step.gain - exit * @margin)
  magnitude = arrival * (step.growth - exit * @margin.abs())
  @shoppers += step.shoppers * exit
  @onward.apply(Change {
    returning: arrival * exit,
    margin_rise: positive_part(margin),
    margin_fall: positive_part(-margin),
    magnitude_rise: positive_part(magnitude),
    magnitude_fall: positive_part(-magnitude),
  })
}

inline fn positive_part(x: F64) -> F64 {
  if x > 0.0 { x } else { 0.0 }
}

// Makes the steps, up to the first one that a product off the shortlist might have been cheaper
// than, and returns how many it made. The first step is always made.
//
// `flows` is given a product and two rows of zeros, for that product's arrival and exit in each
// step, as `bypass` takes them.
pub fn settle(
  edit accounts: List<Account>,
  steps: [Step],
  is_shortlisted: [Bool],
  flows: pure fn(Size, edit [F64], edit [F64]),
) -> Size {
  var count = steps.size
  loop {
    run = Run(steps[..count])
    parts = parallel.map(accounts.chunks(accounts_per_pass).list(), part => {
      run.replay(part, is_shortlisted, flows)
    })

    sure = parts.map(part => part.sure_steps).min() else count
    if sure == count {
      var is_dropped = List.filled(is_shortlisted.size, false)
      for step in run.steps { is_dropped[step.rank.product] = true }
      accounts.clear()
      for part in parts { accounts.extend(part.accounts) }
      accounts.retain(account => not is_dropped[account.product])
      return count
    }

    count = sure
    for i, part in parts {
      for at, account in part.accounts {
        accounts[i * accounts_per_pass + at].has_objected = account.has_objected
      }
    }
  }
}

// Some steps, and their numbers again as padded rows.
type Run {
  steps: [Step],
  highest_cost: F64,
  shoppers: List<F64>,
  gain: List<F64>,
  growth: List<F64>,
}

data Replayed { accounts: List<Account>, sure_steps: Size }

fn Run.new(steps: [Step]) -> Run {
  zeros = matrix.zero_row(steps.size)
  var run = Run {
    steps,
    highest_cost: -F64.infinity(),
    shoppers: zeros,
    gain: zeros,
    growth: zeros,
  }

  for at, step in steps {
    run.highest_cost = max(run.highest_cost, step.rank.cost)
    (run.shoppers[at], run.gain[at], run.growth[at]) = (step.shoppers, step.gain, step.growth)
  }

  run
}

fn Run.replay(
  self,
  accounts: [Account],
  is_shortlisted: [Bool],
  flows: pure fn(Size, edit [F64], edit [F64]),
) -> Replayed {
  var replayed = Replayed { accounts: copy accounts, sure_steps: @steps.size }
  var arrivals = matrix.zero_row(@steps.size), exits = matrix.zero_row(@steps.size)
  for at, before in accounts {
    arrivals.fill(0.0)
    exits.fill(0.0)
    flows(before.product, edit arrivals, edit exits)
    arrivals[@steps.size..].fill(0.0)
    (newcomers, change) = @totals(before.margin, arrivals, exits)
    replayed.accounts[at].shoppers += newcomers
    replayed.accounts[at].onward.apply(change)
    if is_shortlisted[before.product] { continue }

    // Most products never come near the steps' costs, and needn't be followed step by step.
    least_loss = before.margin - before.onward.highest_mean_during(change)
    shoppers = if least_loss < 0.0 { before.shoppers + newcomers } else { before.shoppers }
    if not (shoppers * least_loss > @highest_cost) {
      sure = sure_steps(before, @steps, arrivals, exits)
      replayed.sure_steps = min(replayed.sure_steps, sure)
      if sure < @steps.size { replayed.accounts[at].has_objected = true }
    }
  }

  replayed
}

// What `bypass` would add to a product's shoppers and do to its sums, over all the steps.
simd fn Run.totals(self, own_margin: F64, arrivals: [F64], exits: [F64]) -> (F64, Change) {
  size = arrivals.size
  (backs, shoppers, gain, growth) =
    (exits[..size], @shoppers[..size], @gain[..size], @growth[..size])
  var sums = [[0.0; lanes]; 6]
  for at in 0..size - (lanes - 1) by lanes {
    for k in 0..lanes {
      (arrival, exit) = (arrivals[at + k], backs[at + k])
      margin = arrival * (gain[at + k] - exit * own_margin)
      magnitude = arrival * (growth[at + k] - exit * own_margin.abs())
      sums[0][k] += shoppers[at + k] * exit
      sums[1][k] += arrival * exit
      sums[2][k] += positive_part(margin)
      sums[3][k] += positive_part(-margin)
      sums[4][k] += positive_part(magnitude)
      sums[5][k] += positive_part(-magnitude)
    }
  }

  change = Change {
    returning: total(sums[1]),
    margin_rise: total(sums[2]),
    margin_fall: total(sums[3]),
    magnitude_rise: total(sums[4]),
    magnitude_fall: total(sums[5]),
  }

  (total(sums[0]), change)
}

inline fn total(x: [F64; lanes]) -> F64 {
  ((x[0] + x[4]) + (x[2] + x[6])) + ((x[1] + x[5]) + (x[3] + x[7]))
}

// How many of the steps are sure to rank before this account's drop, at the time that they're made.
fn sure_steps(before: Account, steps: [Step], arrivals: [F64], exits: [F64]) -> Size {
  var account = before
  for at in 1..steps.size {
    account.bypass(steps[at - 1], arrivals[at - 1], exits[at - 1])
    least_cost = account.shoppers * (account.margin - account.onward.highest_mean())
    if not steps[at].rank.is_before(Rank { cost: least_cost, product: account.product }) {
      return at
    }
  }

  steps.size
}
