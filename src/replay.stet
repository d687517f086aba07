// Follows a group of accounts through a batch of drops, side by side in vectors, to find what each
// would have cost at every step.
must only panic explicitly

import cpu/simd512
import ./catalog { Width }
import ./ledger { Account, Step }
import ./matrix { Matrix, lanes }
import ./onward { Onward, Sums }
import ./ranks { Needed, Rank }
import ./stock { Spot }
import ./strips

// A number for each account in a group.
type Lanes = [F64; lanes]
const zeros: Lanes = [0.0; lanes]
const ones: [Needed; lanes] = [1; lanes]

// An account's place in its group.
pub type Lane = Int where 0 <= it < lanes

// By step, each account's arrival and exit, as `Account.bypass` takes them.
pub data Flows { arrivals: List<Lanes> = [], exits: List<Lanes> = [] }

pub spec fn Flows.has_steps(self, count: Int) -> Bool {
  @arrivals.size == count and @exits.size == count
}

// Makes each group's flows in the same memory, since allocating it would take as long as the
// replay.
pub type Loader { pub readonly flows: Flows, arrival_rows: Matrix, exit_rows: Matrix }
  claim @arrival_rows.size == lanes and @exit_rows.size == lanes

pub fn Loader.new(steps: Size) -> Loader {
  claim result.flows.has_steps(steps)

  (strip, rows) = (List.filled(steps, zeros), matrix.zeros(lanes, steps))
  Loader { flows: Flows { arrivals: strip, exits: strip }, arrival_rows: rows, exit_rows: rows }
}

// `fill` is given a product and two rows of zeros, for its arrivals and its exits.
pub fn Loader.load(edit self, accounts: [Account], fill: pure fn(Size, edit [F64], edit [F64])) {
  proved require accounts.size <= lanes

  for lane, account in accounts {
    @arrival_rows[lane].fill(0.0)
    @exit_rows[lane].fill(0.0)
    fill(account.product, edit @arrival_rows[lane], edit @exit_rows[lane])
  }

  strips.join(@arrival_rows[..accounts.size], edit @flows.arrivals)
  strips.join(@exit_rows[..accounts.size], edit @flows.exits)
}

// The accounts after the steps, and how many of the steps were sure to rank before each account.
pub data Replayed {
  group: Group = Group {},
  sure_steps: [Size; lanes] = [0; lanes],
  flows: ProofOnly<Flows> = proof_only(Flows {}),
}

pub inline fn Replayed.account(self, lane: Lane) -> Account { @group.get(lane) }

pub simd fn follow(accounts: [Account], steps: [Step], flows: Flows) -> Replayed {
  proved require accounts.size <= lanes and flows.has_steps(steps.size)
  claim every lane, account in accounts { result.has_followed(lane, account, steps) }
  claim every lane, account in accounts {
    identical(result.account(lane), account_at(steps.size, account, steps, flows, lane))
  }

  simd512.enable()
  var group = Group {}, sure_steps: [Size; lanes] = [steps.size; lanes]
  for lane, account in accounts { group.set(lane, account) }
  for at, step in steps {
    invariant every lane, account in accounts {
      identical(group.get(lane), account_at(at, account, steps, flows, lane))
    }

    invariant every lane, account in accounts {
      sure_steps[lane] <= steps.size and every turn in 0..min(at, sure_steps[lane]) {
        steps[turn].rank.is_no_later_than(
          account_at(turn, account, steps, flows, lane).earliest_rank()
        )
      }
    }

    // The constant saves a division, which would slow every plan for a capacity.
    if group.needed == ones {
      group.object(step.rank, at, ones, edit sure_steps)
    } else {
      group.object(step.rank, at, group.needed, edit sure_steps)
    }

    (arrivals, exits) = (flows.arrivals[at], flows.exits[at])
    for lane in 0..lanes {
      var account = group.get(lane)
      account.bypass(step, arrivals[lane], exits[lane])
      group.set(lane, account)
    }
  }

  Replayed { group, sure_steps, flows: proof_only(flows) }
}

// An account after `turn` steps, one at a time.
pub spec fn account_at(
  turn: Int,
  account: Account,
  steps: [Step],
  flows: Flows,
  lane: Int,
) -> Account {
  claim result.product == account.product

  if not (0 < turn <= steps.size and flows.has_steps(steps.size) and 0 <= lane < lanes) {
    return Account { ..account, has_objected: false }
  }

  var next = account_at(turn - 1, account, steps, flows, lane)
  next.bypass(steps[turn - 1], flows.arrivals[turn - 1][lane], flows.exits[turn - 1][lane])
  next
}

// Each step that's counted as sure did rank before the account, as it stood at that step.
pub spec fn Replayed.has_followed(self, lane: Int, account: Account, steps: [Step]) -> Bool {
  @flows.has_steps(steps.size)
    and 0 <= lane < lanes
    and @sure_steps[lane] <= steps.size
    and every turn in 0..@sure_steps[lane] {
      steps[turn].rank.is_no_later_than(
        account_at(turn, account, steps, @flows, lane).earliest_rank()
      )
    }
}

// Some accounts, with a vector for each of their numbers.
pub type Group {
  product: [Size; lanes] = [0; lanes],
  shoppers: Lanes = zeros,
  margin: Lanes = zeros,
  onward_chance: Lanes = zeros,
  onward_margin: Lanes = zeros,
  onward_magnitude: Lanes = zeros,
  peak_chance: Lanes = zeros,
  peak_magnitude: Lanes = zeros,
  shelf: [Size; lanes] = [0; lanes],
  width: [Width; lanes] = [1; lanes],
  needed: [Needed; lanes] = ones,
}

// Ends the sure steps at `turn` for each account that might rank before that turn's drop.
inline fn Group.object(
  self,
  drop: Rank,
  turn: Size,
  needed: [Needed; lanes],
  edit sure_steps: [Size; lanes],
) {
  for lane in 0..lanes {
    is_sure = drop.is_before(Rank { ..@get(lane).earliest_rank(), needed: needed[lane] })
    sure_steps[lane] = if is_sure { sure_steps[lane] } else { min(sure_steps[lane], turn) }
  }
}

inline fn Group.get(self, lane: Lane) -> Account {
  Account {
    product: @product[lane],
    shoppers: @shoppers[lane],
    margin: @margin[lane],
    onward: Onward {
      sums: Sums {
        chance: @onward_chance[lane],
        margin: @onward_margin[lane],
        magnitude: @onward_magnitude[lane],
      },
      peak_chance: @peak_chance[lane],
      peak_magnitude: @peak_magnitude[lane],
    },
    spot: Spot { shelf: @shelf[lane], width: @width[lane], needed: @needed[lane] },
  }
}

inline fn Group.set(edit self, lane: Lane, account: Account) {
  @product[lane] = account.product
  @shoppers[lane] = account.shoppers
  @margin[lane] = account.margin
  @onward_chance[lane] = account.onward.sums.chance
  @onward_margin[lane] = account.onward.sums.margin
  @onward_magnitude[lane] = account.onward.sums.magnitude
  @peak_chance[lane] = account.onward.peak_chance
  @peak_magnitude[lane] = account.onward.peak_magnitude
  @shelf[lane] = account.spot.shelf
  @width[lane] = account.spot.width
  @needed[lane] = account.spot.needed
}
