// Lemmas for the shortlist's claims.
part of shortlist

proof fn one_more_cheapest(earlier: [Step], steps: [Step], accounts: [Account]) {
  require are_cheapest(earlier, accounts)
  require steps.size == earlier.size + 1, identical(steps[..earlier.size], earlier)

  spec step = steps[earlier.size]

  require comes_first(step.rank, step.rivals),
    every product: Size {
      if times_held(accounts, product) > 0 and times_forecast(earlier, product) == 0 {
        has_rank(step.rivals, product)
      }
    }

  claim are_cheapest(steps, accounts)
}

proof fn one_more_step(earlier: [Step], steps: [Step], first: Stock, before: Stock, after: Stock) {
  require are_permitted(earlier, first), is_left_by(before, earlier, first)
  require steps.size == earlier.size + 1, identical(steps[..earlier.size], earlier)

  spec step = steps[earlier.size]

  require identical(step.stock, before), after.follows(before, step.rank.product, step.crowding)
  require ledger.are_weighed(step.rivals, before),
    step.rank.needed == before.spot_of(step.rank.product).needed,
    step.rank.needed > 0

  claim are_permitted(steps, first) and is_left_by(after, steps, first)
}
