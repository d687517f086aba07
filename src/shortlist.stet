// Works out the next drops among a shortlist of the cheapest products, on a matrix that's small
// enough for the cache. The whole chain can then take those drops together, as matrix products.
//
// The matrix is called a block. Each shortlisted product has a row in it, with its chance of
// leading to each of the others, and then its three sums over all the states that aren't listed.
part proofs/shortlist

import ./chances { Link }
import ./ledger { Account, Step, have_same_products, is_open, ranks_of, times_forecast, times_held }
import ./matrix { Matrix, Packed }
import ./onward { Onward, Sums, Weights }
import ./ranks { Rank, cheapest, comes_first, has_rank, is_cheapest }
import ./stock { Crowding, Stock }

// The block is updated once it has this many pending drops.
const max_pending = 24

pub fn block_width(count: Size) -> Size { count + 3 }

pub fn set_outside(edit row: [F64], count: Size, outside: Sums) {
  row[count..][..3].copy_from([outside.chance, outside.margin, outside.magnitude])
}

// Some drops, and the place in the shortlist of each.
//
// Take the dropped products' rows of the chain as they were before any of these drops, and stand
// them side by side as columns. Multiplying by `to_exits` then gives each drop's row of the upper
// factor. Their columns, times `to_arrivals`, give each drop's column of the lower factor.
pub data Batch { steps: List<Step>, places: List<Size>, to_exits: Packed, to_arrivals: Packed }

pub type Shortlist {
  pub readonly accounts: List<Account>,
  stocked: List<Size>,  // the places of those that haven't been dropped
  block: Matrix,
  weights: Weights,

  // By drop: each listed product's chance of following it and of leading to it, and how those are
  // made from the block's rows and columns.
  steps: List<Step> = [],
  places: List<Size> = [],
  exits: Matrix = [],
  arrivals: Matrix = [],
  exit_mixes: Matrix = [],
  arrival_mixes: Matrix = [],
  applied: Size = 0,  // how many of the drops the block has been updated for
}

pub fn Shortlist.new(take accounts: List<Account>, take block: Matrix) -> Shortlist {
  claim result.is_new() and identical(result.accounts, old accounts)

  count = accounts.size
  var weights = Weights(block_width(count))
  for place, account in accounts { weights.set(place, Sums.of_margin(account.margin)) }
  weights.set(count, Sums { chance: 1.0 })
  weights.set(count + 1, Sums { margin: 1.0 })
  weights.set(count + 2, Sums { magnitude: 1.0 })
  Shortlist { accounts, stocked: List.filled_by(count, place => place), block, weights }
}

pub spec fn Shortlist.is_new(self) -> Bool {
  @steps.size == 0 and @stocked == range_list(0, @accounts.size)
}

// Drops the cheapest permitted product, and then again up to `limit` times in all, while `goes_on`
// accepts the number of drops so far and the next one's rank.
pub fn Shortlist.forecast(
  take self,
  take stock: Stock,
  limit: Size,
  goes_on: fn(Size, Rank) -> Bool,
) -> Batch {
  proved require @is_new() and ledger.are_current(@accounts, stock)
  proved require every product: Size {
    times_held(@accounts, product) <= Int(stock.is_optional(product))
  }

  claim are_permitted_steps(result.steps, old stock)
  claim result.steps.size <= max(limit, 1)
  claim if (old @accounts).size > 0
      and ledger.have_costs(old @accounts)
      and (old @accounts)[0].rank().is_permitted() {
    result.steps.size > 0
  }

  claim if result.steps.size > 0 { comes_first(result.steps[0].rank, ranks_of(old @accounts)) }
  claim are_cheapest_among(result.steps, old @accounts)
  claim every product: Size {
    times_forecast(result.steps, product) <= times_held(old @accounts, product)
  }

  spec listed = @accounts
  loop {
    invariant have_same_products(listed, @accounts)
    invariant every product: Size {
      times_forecast(@steps, product)
          + @stocked.count(place => listed.get(place)?.product == product)
        == times_held(listed, product)
    }

    invariant if @steps.size == 0 {
      @is_new() and identical(@accounts, listed)
    } else {
      comes_first(@steps[0].rank, ranks_of(listed))
    }

    // Each step so far was the cheapest, and the stock is what those steps left.
    invariant are_cheapest_among(@steps, listed)
    invariant every place in @stocked { place < listed.size and @accounts[place].is_current(stock) }
    invariant are_permitted_steps(@steps, old stock) and is_left_by(stock, @steps, old stock)
    decreases @stocked.size

    ranks = @stocked.map(place => @accounts[place].rank())
    prove if @steps.size == 0 { identical(ranks, ranks_of(listed)) }
    prove every product: Size {
      if is_open(listed, @steps, product) { has_rank(ranks, product) }
    }

    at = cheapest(ranks) else break
    if not ranks[at].is_permitted() { break }
    if @steps.size > 0 and not (@steps.size < limit and goes_on(@steps.size, ranks[at])) { break }
    place = @stocked.remove(at)
    spec before = stock
    spec earlier = @steps
    prove ledger.are_weighed(ranks, stock)
    crowding = stock.remove(ranks[at].product)
    @drop_product(place, crowding, proof_only(before), proof_only(ranks))
    proof one_more_cheapest(earlier, @steps, listed)
  }

  @into_batch()
}

// Drops every listed product in turn. They're already out of the stock, so no shelf changes.
pub fn Shortlist.drop_all(take self, stock: Stock) -> Batch {
  proved require @is_new()
  claim result.steps.size == (old @accounts).size
  claim every at, step in result.steps { step.rank.product == (old @accounts)[at].product }

  for place in 0..@accounts.size {
    _ = @stocked.remove(0)
    crowding = stock.crowding[@accounts[place].spot.shelf]
    @drop_product(place, crowding, proof_only(stock), proof_only([]))
  }

  @into_batch()
}

fn Shortlist.into_batch(take self) -> Batch {
  to_exits = triangle(@exit_mixes)
  to_arrivals = triangle(@arrival_mixes)
  Batch { steps: take @steps, places: take @places, to_exits, to_arrivals }
}

// Each step is the cheapest of the accounts that the earlier steps left open.
pub spec fn are_cheapest_among(steps: [Step], accounts: [Account]) -> Bool {
  ledger.are_cheapest_steps(steps, product => times_held(accounts, product) > 0)
}

// Each step is permitted by the stock that the earlier ones left of `first`.
pub spec fn are_permitted_steps(steps: [Step], first: Stock) -> Bool {
  opaque
  ledger.are_chained(steps) and every turn, step in steps {
    is_left_by(step.stock, steps[..turn], first)
      and step.stock.is_optional(step.rank.product)
      and step.rank.needed == step.stock.spot_of(step.rank.product).needed
      and step.rank.needed > 0
  }
}

pub spec fn is_left_by(stock: Stock, steps: [Step], first: Stock) -> Bool {
  (if steps.last() is some(last) {
    stock.follows(last.stock, last.rank.product, last.crowding)
  } else {
    identical(stock, first)
  })
    and stock.is_same_store(first)
    and stock.is_stocked.size == first.is_stocked.size
    and every product in 0..first.is_stocked.size {
      stock.is_stocked[product]
        == (first.is_stocked[product] and times_forecast(steps, product) == 0)
    }
}

// Takes a product's sums from its row.
pub fn Shortlist.fresh_onward(self, place: Size) -> Onward {
  Onward.of(@weights.sums(@current_row(place, weights_in(@arrivals, place))))
}

// A pivot is the sum of the rest of its row, and never 1 minus the diagonal (the method of
// Grassmann, Taksar and Heyman). So the factors involve no subtraction, and stay accurate in any
// pivot order, even when shoppers go round a loop a billion times.
simd fn Shortlist.drop_product(
  edit self,
  place: Size,
  crowding: Crowding,
  stock: ProofOnly<Stock>,
  rivals: ProofOnly<List<Rank>>,
) {
  claim identical(@steps.last()?.rivals, rivals)
  claim identical(@steps.last()?.stock, stock) and @steps.last()?.crowding == crowding
  claim every other in @stocked {
    other < @accounts.size and @accounts[other].spot == (old @accounts)[other].spot.after(crowding)
  }

  claim have_same_products(old @accounts, @accounts) and @stocked == old @stocked
  claim @steps.size == (old @steps).size + 1 and identical(@steps[..@steps.size - 1], old @steps)
  claim place < @accounts.size
    and identical(@steps[@steps.size - 1].rank, (old @accounts)[place].rank())

  count = @accounts.size
  leading = weights_in(@arrivals, place)
  following = weights_in(@exits, place)

  var exits = @current_row(place, leading)
  pivot = @weights.sums(exits).chance
  for edit cell in exits { cell /= pivot }
  for earlier in @places { exits[earlier] = 0.0 }
  matrix.clear_negligible(edit exits[..=count])
  var arrivals = matrix.zero_row(count)
  for other in @stocked { arrivals[other] = @block[other][place] }
  matrix.add_rows(edit arrivals, @arrivals, 0, @pending(following))
  matrix.clear_negligible(edit arrivals)

  dropped = @accounts[place]
  beyond = @weights.sums(exits)
  step = Step {
    rank: dropped.rank(),
    shoppers: dropped.shoppers,
    gain: beyond.margin - dropped.margin,
    growth: beyond.magnitude - dropped.margin.abs(),
    crowding,
    stock,
    rivals,
  }

  @weights.set(place, Sums {})
  for at, other in @stocked {
    invariant have_same_products(old @accounts, @accounts)
    invariant every each in 0..count {
      @accounts[each].spot.after(crowding) == (old @accounts)[each].spot.after(crowding)
    }

    invariant every done in @stocked[..at] {
      done < count and @accounts[done].spot == (old @accounts)[done].spot.after(crowding)
    }

    @accounts[other].bypass(step, arrivals[other], exits[other])
  }

  @exit_mixes.push(next_mix(@exit_mixes, leading, pivot, count))
  @arrival_mixes.push(next_mix(@arrival_mixes, following, 1.0, count))
  @exits.push(exits)
  @arrivals.push(arrivals)
  @steps.push(step)
  @places.push(place)
  if @steps.size - @applied == max_pending { @apply_pending() }
  for other in @stocked {
    if @accounts[other].onward.has_lost_precision() {
      @accounts[other].onward = @fresh_onward(other)
    }
  }
}

fn Shortlist.pending(self, links: [Link]) -> [Link] {
  from links

  links[links.partition_point(link => link.state < @applied)..]
}

fn Shortlist.apply_pending(edit self) {
  leading = matrix.transposed(@arrivals[@applied..], @accounts.size)
  var exits = Packed.empty(block_width(@accounts.size), max_pending)
  exits.push_rows(@exits[@applied..], 0)
  var rows = Matrix(), left = List<[F64]>()
  for place in @stocked {
    rows.push(replace(edit @block[place], []))
    left.push(leading[place])
  }

  matrix.add_product(edit rows, left, exits)
  for at, place in @stocked { @block[place] = replace(edit rows[at], []) }
  @applied = @steps.size
}

// A row of the block, with the drops so far added.
fn Shortlist.current_row(self, place: Size, leading: [Link]) -> List<F64> {
  var row = @block[place]
  matrix.add_rows(edit row, @exits, 0, @pending(leading))
  row[place] = 0.0  // A shopper who comes back to the missing product just sets out again.
  row
}

fn weights_in(rows: Matrix, column: Size) -> List<Link> {
  matrix.links_of(rows.size, step => rows[step][column])
}

fn next_mix(earlier: Matrix, weights: [Link], divisor: F64, max_steps: Size) -> List<F64> {
  var mix = matrix.zero_row(max_steps)
  mix[earlier.size] = 1.0
  edit used = mix[..matrix.padded(earlier.size + 1)]
  matrix.add_rows(edit used, earlier, 0, weights)
  for edit cell in used { cell /= divisor }
  matrix.clear_negligible(edit used)
  mix
}

fn triangle(mixes: Matrix) -> Packed { matrix.pack_columns(mixes, end => end) }
