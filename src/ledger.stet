// What dropping each stocked, unprotected product would cost.
import ./matrix { lanes }
import ./onward { Onward, Sums }
import ./replay { Flows, Replayed }

// One core takes this many groups of accounts at a time.
const groups_per_pass = 32

pub data Account {
  product: Size,
  shoppers: F64,
  margin: F64,
  onward: Onward,
  has_objected: Bool = false,  // to a step of the latest batch, which should have listed it
}

// Drops are made in the order of their ranks.
pub data Rank { cost: F64, product: Size }

pub inline fn Rank.is_before(self, other: Rank) -> Bool {
  @cost < other.cost or (@cost == other.cost and @product < other.product)
}

// The cost is the expected margin that dropping the product now would lose.
pub fn Account.rank(self) -> Rank { Rank { cost: @shoppers * @loss(), product: @product } }

// The same, unless the account has lost precision, and then it's the earliest that the rank can be.
pub inline fn Account.earliest_rank(self) -> Rank {
  Rank { cost: @shoppers * (@margin - @onward.highest_mean()), product: @product }
}

// How much less each of the product's shoppers would earn without it.
pub fn Account.loss(self) -> F64 { @margin - @onward.mean_margin() }

// One drop. `gain` is how much more each of its shoppers earns afterward, and `growth` is the same
// for margins without their signs.
pub data Step { rank: Rank, shoppers: F64, gain: F64, growth: F64 }

// Allows for another product's drop. A share `arrival` of this product's shoppers would have bought
// that one, and a share `exit` of that one's shoppers now come here.
pub inline fn Account.bypass(edit self, step: Step, arrival: F64, exit: F64) {
  @shoppers += step.shoppers * exit
  @onward.add(arrival, Sums {
    chance: -exit,  // Those shoppers now only come back to this product.
    margin: step.gain - exit * @margin,
    magnitude: step.growth - exit * @margin.abs(),
  })
}

// Makes the steps, up to the first one that a product off the shortlist might have been cheaper
// than, and returns how many it made. The first step is always made.
//
// `flows` is given a product and two rows of zeros, for that product's arrival and exit in each
// step, as `bypass` takes them.
pub fn settle(
  edit accounts: List<Account>,
  steps: [Step],
  is_shortlisted: [Bool],
  flows: pure fn(Size, edit [F64], edit [F64]),
) -> Size {
  var count = steps.size
  loop {
    groups = replay_all(accounts, steps[..count], flows)
    sure = hear_objections(edit accounts, groups, is_shortlisted, count)
    if sure == count {
      for at, edit account in accounts {
        after = groups[at / lanes].account(at % lanes)
        (account.shoppers, account.onward) = (after.shoppers, after.onward)
      }

      var is_dropped = List.filled(is_shortlisted.size, false)
      for step in steps[..count] { is_dropped[step.rank.product] = true }
      accounts.retain(account => not is_dropped[account.product])
      return count
    }

    count = sure
  }
}

fn replay_all(
  accounts: [Account],
  steps: [Step],
  flows: pure fn(Size, edit [F64], edit [F64]),
) -> List<Replayed> {
  var groups = List.filled(accounts.size.ceil_div(lanes), Replayed {})
  groups.parallel_chunks(groups_per_pass, (first, edit part) => {
    var loaded = Flows(steps.size)
    for at, edit group in part {
      members = accounts[(first + at) * lanes..min((first + at + 1) * lanes, accounts.size)]
      loaded.load(members, flows)
      group = replay.follow(members, steps, loaded)
    }
  })

  groups
}

// Marks the accounts off the shortlist that object to one of `count` steps, and returns how many
// steps come before the first objection.
fn hear_objections(
  edit accounts: List<Account>,
  groups: [Replayed],
  is_shortlisted: [Bool],
  count: Size,
) -> Size {
  var sure = count
  for at, edit account in accounts {
    unopposed = max(groups[at / lanes].sure_steps[at % lanes], 1)
    if unopposed < count and not is_shortlisted[account.product] {
      sure = min(sure, unopposed)
      account.has_objected = true
    }
  }

  sure
}
