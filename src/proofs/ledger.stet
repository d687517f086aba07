// Lemmas for the ledger's claims.
part of ledger

spec fn are_replayed(groups: [Replayed], accounts: [Account], steps: [Step]) -> Bool {
  groups.size == accounts.size.ceil_div(lanes) and every at in 0..accounts.size {
    groups[at / lanes].has_followed(at % lanes, accounts[at], steps)
  }
}

// Each account that may object is sure of `count` steps, unless that's just the first.
spec fn are_unopposed(
  groups: [Replayed],
  accounts: [Account],
  may_object: [Bool],
  count: Int,
) -> Bool {
  groups.size == accounts.size.ceil_div(lanes) and every at in 0..accounts.size {
    count <= 1
      or may_object.get(accounts[at].product) == false
      or groups[at / lanes].sure_steps[at % lanes] >= count
  }
}

proof fn beats_every_account(
  turn: Int,
  steps: [Step],
  accounts: [Account],
  groups: [Replayed],
  may_object: [Bool],
) {
  require 0 <= turn < steps.size, are_replayed(groups, accounts, steps)
  require are_unopposed(groups, accounts, may_object, steps.size),
    is_well_chosen(steps, accounts, may_object)

  spec rivals = rivals_at(turn, steps, accounts, groups, may_object)
  claim is_cheapest(steps[turn].rank, rivals, product => is_open(accounts, steps[..turn], product))

  // Without this step, the search takes several times as long.
  prove every at in 0..accounts.size {
    if times_forecast(steps[..turn], accounts[at].product) == 0 {
      has_rank(rivals, accounts[at].product)
    }
  }
}

// The replay keeps an account's spot as the stock has it.
proof fn stays_current(turn: Int, account: Account, steps: [Step], flows: replay.Flows, lane: Int) {
  require 0 <= turn < steps.size, flows.has_steps(steps.size), 0 <= lane < lanes
  require account.is_current(steps[0].stock), are_chained(steps)
  claim replay.account_at(turn, account, steps, flows, lane).is_current(steps[turn].stock)

  if turn > 0 { stays_current(turn - 1, account, steps, flows, lane) }
}

proof fn rivals_are_weighed(
  turn: Int,
  steps: [Step],
  accounts: [Account],
  groups: [Replayed],
  may_object: [Bool],
) {
  require 0 <= turn < steps.size,
    are_replayed(groups, accounts, steps),
    are_in_turn(steps, accounts)
  claim are_weighed(rivals_at(turn, steps, accounts, groups, may_object), steps[turn].stock)

  prove every at in 0..accounts.size {
    replay.account_at(turn, accounts[at], steps, groups[at / lanes].flows, at % lanes)
      .is_current(steps[turn].stock)
  } by {
    stays_current(turn, accounts[at], steps, groups[at / lanes].flows, at % lanes)
  }
}

proof fn first_steps_will_do(
  drops: [Drop],
  steps: [Step],
  count: Int,
  before: [Account],
  after: [Account],
) {
  require 0 < count <= steps.size,
    have_same_figures(before, after),
    are_made_from(drops, steps[..count], after)
  claim are_made_from(drops, steps, before)
}

pub proof fn same_products_held(before: [Account], after: [Account]) {
  require have_same_products(before, after)
  claim every product: Size { times_held(after, product) == times_held(before, product) }
}

spec fn still_open(accounts: [Account], drops: [Drop]) -> [Account] {
  accounts.filter(account => times_dropped(drops, account.product) == 0)
}

proof fn each_drop_closes_one(accounts: [Account], drops: [Drop]) {
  require every product: Size {
    times_dropped(drops, product) <= times_held(accounts, product) <= 1
  }

  claim still_open(accounts, drops).size + drops.size == accounts.size
  claim every product: Size {
    times_held(still_open(accounts, drops), product) + times_dropped(drops, product)
      == times_held(accounts, product)
  }

  if drops.last() is some(last) {
    earlier = drops[..drops.size - 1]
    each_drop_closes_one(accounts, earlier)
    prove still_open(accounts, drops).size + times_held(accounts, last.product)
      == still_open(accounts, earlier).size
  }
}
