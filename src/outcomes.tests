import random
import ./chain { Blocking }
import ./model { Item, Shape }

type Small = Int where 0 <= it <= 6

test "the largest shares are those that a stable sort puts first" (
  sizes: List<Small>,
  repeats: Small,
  count: Small,
) {
  shares = List.filled(1 + 10 * repeats, sizes).flatten().map(size => F64(size))
  listed = List.filled_by(shares.size, ending => Share { ending, share: shares[ending] })
  sorted = listed.filter(each => each.share > 0.0).sorted_by(each => -each.share)
  expect largest(shares, count) == sorted.first_items(count)

  outcome = Outcome.of(shares + [0.5], count)
  rest = sorted[outcome.named.size..]
  expect outcome.named == sorted.first_items(count) and outcome.leaving == 0.5
  expect outcome.others == rest.size and outcome.others_share == rest.sum(each => each.share)
}

// Compares each outcome with one from all of the shares, and returns how many the bounds found.
fn check_bounds(items: [Item], top: Size) -> Int {
  drops = items.size / 2
  var chain = model.chain_of(items, drops, Blocking { early_drops: drops * 2 / 3 })
  var dropped = List<Size>()
  while dropped.size < drops {
    dropped.extend(chain.drop_cheapest().map(rank => rank.product))
  }

  solved = chain.into_destinations()
  bounds = Bounds(solved)
  found = find(solved, bounds, dropped, top)
  for at, row in solved.endings(dropped) {
    (outcome, expected) = (found[at], Outcome.of(row[..solved.shares.size], top))
    expect outcome.named.map(named => named.ending) == expected.named.map(named => named.ending)
    for named in outcome.named { expect (named.share - row[named.ending]).abs() < 1e-14 }
    expect outcome.others == expected.others
    expect (outcome.others_share - expected.others_share).abs() <= 1e-12 * expected.others_share
    expect (outcome.leaving - expected.leaving).abs() < 1e-14
  }

  dropped.count(
    product => solved.route(product) is some(route)
      and bounds.outcome(solved, route, top) is not none
  )
}

// Chances of very different sizes, so that some count as large and some as small.
fn uneven_products(shape: Shape, seed: Int) -> List<Item> {
  var rng = random.new(seed), items = model.random_products(160, shape, seed)
  for edit item in items {
    for edit substitute in item.substitutes { substitute.chance *= rng.float().powi(4) }
  }

  items
}

test "bounding the shares gives the outcomes that solving them all does" (shape: Shape, seed: Int) {
  set_time_limit(120s)
  _ = check_bounds(uneven_products(shape, seed), Size(seed.floor_mod(5)))
}

// Otherwise the test above could pass without them.
test "the bounds settle some outcomes of each shape" {
  set_time_limit(120s)
  expect check_bounds(uneven_products(each(Shape.all), 1), each(0, 1, 2)) > 0
}
