// Lemmas for the chain's claims.
part of chain

proof fn some_account_is_permitted(accounts: [Account], stock: Stock) {
  require stock.is_overfull(), are_current(accounts, stock)
  require every product: Size {
    times_held(accounts, product) == Int(stock.is_optional(product))
  }

  claim any account in accounts { account.spot.needed > 0 }

  some_drop_is_permitted(stock)
}

proof fn permitted_step_is_a_permitted_drop(drop: Drop, stock: Stock) {
  require stock.is_optional(drop.product), ledger.are_weighed(drop.rivals, stock)
  require drop.needed == stock.spot_of(drop.product).needed, drop.needed > 0
  claim is_permitted(drop, stock.products, stock.shelves, stock.is_stocked)

  prove every product: Size {
    if stock.is_optional(product) {
      stock.spot_of(product).needed
        == needed_space(stock.products, stock.shelves, stock.is_stocked, product)
    }
  } by {
    needs_as_the_rules_say(stock, product)
  }
}

proof fn permitted_steps_are_permitted_drops(
  drops: [Drop],
  steps: [Step],
  accounts: [Account],
  stock: Stock,
) {
  require ledger.are_made_from(drops, steps, accounts), are_current(accounts, stock)
  require steps.size > 0, shortlist.are_permitted_steps(steps, stock)
  claim are_permitted(drops, stock.products, stock.shelves, stock.is_stocked)

  prove every turn in 0..drops.size { drops[turn].product == steps[turn].rank.product }
  prove every turn in 0..drops.size {
    is_permitted(
      drops[turn],
      stock.products,
      stock.shelves,
      left_after(stock.is_stocked, drops[..turn]),
    )
  } by {
    prove steps[turn].stock.is_stocked == left_after(stock.is_stocked, drops[..turn])
    permitted_step_is_a_permitted_drop(drops[turn], steps[turn].stock)
  }
}

// If the first listed account is the cheapest of all, so is the cheapest that's listed.
proof fn first_of_the_listed(rank: Rank, listed: [Account], accounts: [Account]) {
  require listed.size > 0, comes_first(listed[0].rank(), ranks_of(accounts))
  require comes_first(rank, ranks_of(listed))
  require every each in listed {
    any account in accounts { identical(account, each) }
  }

  claim comes_first(rank, ranks_of(accounts))
}

spec fn are_first_of(steps: [Step], products: [Size]) -> Bool {
  steps.size <= products.size
    and every at in 0..steps.size { steps[at].rank.product == products[at] }
}

proof fn forced_drops_are_forecast(steps: [Step], forced: [Size]) {
  require are_first_of(steps, forced)
  claim every product: Size {
    ledger.times_forecast(steps, product) <= forced.count(each => each == product)
  }
}

proof fn forced_drops_are_made(drops: [Drop], steps: [Step], accounts: [Account], forced: [Size]) {
  require are_first_of(steps, forced), ledger.are_made_from(drops, steps, accounts)
  claim drops.size <= forced.size
  claim drops.map(drop => drop.product) + forced[drops.size..] == forced
  claim every product: Size {
    times_dropped(drops, product) + forced[drops.size..].count(each => each == product)
      == forced.count(each => each == product)
  }
}
