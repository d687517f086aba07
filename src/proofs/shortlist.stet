// Lemmas for the shortlist's claims.
part of shortlist

proof fn one_more_cheapest(earlier: [Step], steps: [Step], accounts: [Account]) {
  require are_cheapest(earlier, accounts)
  require steps.size == earlier.size + 1, identical(steps[..earlier.size], earlier)

  spec step = steps[earlier.size]

  require comes_first(step.rank, step.rivals),
    every product: Size {
      if times_held(accounts, product) > 0 and times_forecast(earlier, product) == 0 {
        has_rank(step.rivals, product)
      }
    }

  claim are_cheapest(steps, accounts)
}
