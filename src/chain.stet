// The absorbing Markov chain of shoppers, as products are dropped from it one at a time.
//
// Each drop is a step of factoring I - P, with the cheapest product as the pivot. To block that,
// the next drops are forecast from a shortlist of cheap products, and their rows and columns are
// worked out together. Those give every other product's cost at each drop, and the batch is cut
// short at the first drop that wasn't the cheapest after all.
import parallel
import ./catalog { Product }
import ./chances { Chances }
import ./destinations { Destinations }
import ./factors { Factors }
import ./ledger { Account, Rank }
import ./least
import ./onward { Onward, Sums }
import ./shortlist { Shortlist }

// How the work is divided, which changes nothing but the time and the rounding.
pub data Blocking {
  batch_size: Size where it > 0 = 128,  // the most drops that are forecast together
  block_size: Size where it > 0 = 96,   // the fewest that update the whole matrix together
}

pub type Chain {
  accounts: List<Account>,  // of the products that can still be dropped
  margins: List<F64>,       // by state
  factors: Factors,
  blocking: Blocking,
  batch_size: Size,  // It shrinks while forecasts are failing.
  drops_left: Size,
}

// Starts with every product in stock, of which `drops` will go.
pub fn Chain.new(
  products: [Product],
  take table: Chances,
  drops: Size,
  blocking: Blocking = Blocking {},
) -> Chain {
  var margins = products.map(product => product.margin)
  margins.push(0.0)
  var fixed: List<Size> = [products.size], droppable = List<Size>()
  for at, product in products {
    if product.is_protected { fixed.push(at) } else { droppable.push(at) }
  }

  accounts = parallel.map(droppable, product => {
    var sums = Sums {}
    table.each_link(product, link => sums.add(link.chance, Sums.of_margin(margins[link.state])))
    Account {
      product,
      shoppers: products[product].demand,
      margin: margins[product],
      onward: Onward.of(sums),
    }
  })

  order = fixed + droppable
  factors = Factors(order, table.into_rows(droppable, order), margins.size)
  Chain { accounts, margins, factors, blocking, batch_size: blocking.batch_size, drops_left: drops }
}

// Drops the cheapest unprotected product, at least once, and returns each drop's product and cost.
pub fn Chain.drop_cheapest(edit self) -> List<Rank> {
  require @drops_left > 0

  limit = min(@batch_size, @drops_left)
  count = min(limit + limit / 2 + 8, @accounts.size)
  ranks = List.filled_by(@accounts.size, at => (@accounts[at].rank(), at))
  cheapest = least.of(ranks, count + 1, (a, b) => a.0.is_before(b.0))
  places = cheapest[..count].map(ranked => ranked.1)

  // A drop that costs more than an unlisted product does now is seldom the cheapest.
  unlisted = cheapest.get(count)?.0
  (drops, forecast) = @drop_among(places, (made, rank) => {
    made < limit and (made <= limit / 4 or not (unlisted is some(next) and next.is_before(rank)))
  })

  wanted = if drops.size < forecast { (limit + 2 * drops.size) / 3 } else { 2 * drops.size }
  @batch_size = wanted.clamp(1, @blocking.batch_size)
  drops
}

// Ends the dropping, and follows every dropped product's shoppers through the final range.
pub fn Chain.into_destinations(take self) -> Destinations {
  (state_at, upper) = (take @factors).into_upper()
  Destinations.solve(state_at, upper)
}

// Forecasts drops among the accounts at `places`. Returns those that were made, and how many were
// forecast.
fn Chain.drop_among(
  edit self,
  places: [Int],
  goes_on: fn(Size, Rank) -> Bool,
) -> (List<Rank>, Size) {
  var is_shortlisted = List.filled(@margins.size, false)
  for at in places { is_shortlisted[@accounts[at].product] = true }
  batch = @shortlist(places).forecast(goes_on)
  count = @factors.drop_batch(batch, edit @accounts, is_shortlisted)
  @drops_left -= count
  @factors.consider_update(@blocking.block_size, @drops_left)
  @restore_precision()
  (batch.steps[..count].map(step => step.rank), batch.steps.size)
}

fn Chain.shortlist(edit self, places: [Int]) -> Shortlist {
  listed = places.map(at => @accounts[at])
  block = @factors.block(listed.map(account => account.product), @margins)
  Shortlist(listed, block)
}

fn Chain.restore_precision(edit self) {
  var doubtful = List<Int>()
  for at, account in @accounts {
    if account.onward.has_lost_precision() { doubtful.push(at) }
  }

  for places in doubtful.chunks(@blocking.batch_size) {
    listed = @shortlist(places)
    for place, at in places { @accounts[at].onward = listed.fresh_onward(place) }
  }
}
