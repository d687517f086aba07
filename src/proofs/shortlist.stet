// Lemmas for the shortlist's claims.
part of shortlist

proof fn one_more_cheapest(earlier: [Step], steps: [Step], accounts: [Account]) {
  require are_cheapest_among(earlier, accounts)
  require steps.size == earlier.size + 1, identical(steps[..earlier.size], earlier)

  spec step = steps[earlier.size]

  require is_cheapest(step.rank, step.rivals, product => is_open(accounts, earlier, product))

  claim are_cheapest_among(steps, accounts)
}
