import random
import ./chain { Blocking }
import ./convert
import ./model { Item }
import ./plain { PlainChain }
import ./samples { Shape }

type Small = Int where 0 <= it <= 6

test "the largest shares are those that a stable sort puts first" (
  sizes: List<Small>,
  repeats: Small,
  count: Small,
) {
  shares = List.filled(1 + 10 * repeats, sizes).flatten().map(size => F64(size))
  listed = List.filled_by(shares.size, ending => Share { ending, share: shares[ending] })
  sorted = listed.filter(each => each.share > 0.0).sorted_by(each => -each.share)
  expect largest(shares, count) == sorted.first_items(count)

  outcome = Outcome.of(shares + [0.5], count)
  rest = sorted[outcome.named.size..]
  expect outcome.named == sorted.first_items(count) and outcome.leaving == 0.5
  expect outcome.others == rest.size and outcome.others_share == rest.sum(each => each.share)
}

fn balances(named: F64, others_share: F64, leaving: F64) -> Bool {
  Outcome {
    named: [Share { ending: 0, share: named }],
    others: 1,
    others_share,
    leaving,
  }.is_balanced()
}

test balances {
  0.5, 0.25, 0.25         => true
  0.5, 0.25, 0.2500000009 => true
  0.5, 0.25, 0.2500000011 => false
  0.5, 0.25, 0.2499999989 => false
  1.0, -0.25, 0.25        => false
  F64.nan(), 0.25, 0.25   => false
}

// Compares each outcome with one from all of the shares, and returns how many the bounds found.
fn check_bounds(items: [Item], top: Size) -> Int {
  drops = items.size / 2
  var chain = convert.chain_of(items, drops, Blocking { early_drops: drops * 2 / 3 })
  var dropped = List<Size>()
  while dropped.size < drops {
    dropped.extend(chain.drop_cheapest().map(rank => rank.product))
  }

  solved = chain.into_destinations()
  bounds = Bounds(solved)
  found = find(solved, bounds, dropped, top)
  check_against_plain(items, dropped, found, top)
  for at, row in solved.endings(dropped) {
    (outcome, expected) = (found[at], Outcome.of(row[..solved.shares.size], top))
    expect outcome.named.map(named => named.ending) == expected.named.map(named => named.ending)
    for named in outcome.named { expect (named.share - row[named.ending]).abs() < 1e-14 }
    expect outcome.others == expected.others
    expect (outcome.others_share - expected.others_share).abs() <= 1e-12 * expected.others_share
    expect (outcome.leaving - expected.leaving).abs() < 1e-14
  }

  dropped.count(
    product => solved.route(product) is some(route)
      and bounds.outcome(solved, route, top) is not none
  )
}

// The plain chain shares no code with the bounds, or with the back substitution that they rest on.
fn check_against_plain(items: [Item], dropped: [Size], found: [Outcome], top: Size) {
  var plain = PlainChain(items)
  for product in dropped { plain.drop_product(product) }
  kept = List.filled_by(items.size, product => product).filter(product => not dropped.has(product))
  for at, outcome in found {
    exits = plain.exits(dropped[at])
    var unnamed = kept.map(product => exits[product])
    for named in outcome.named {
      expect unnamed.all(share => share < named.share + 1e-12)
      expect (replace(edit unnamed[named.ending], 0.0) - named.share).abs() < 1e-12
    }

    expect outcome.named.size == top or (outcome.named.size < top and outcome.others == 0)
    expect (outcome.others_share - unnamed.sum()).abs() < 1e-12
    expect (outcome.leaving - exits[items.size]).abs() < 1e-12
  }
}

// Chances of very different sizes, so that some count as large and some as small.
fn uneven_products(shape: Shape, seed: Int) -> List<Item> {
  var rng = random.new(seed), items = samples.random_products(160, shape, seed)
  for edit item in items {
    for edit substitute in item.substitutes { substitute.chance *= rng.float().powi(4) }
  }

  items
}

test "bounding the shares gives the outcomes that solving them all does" (shape: Shape, seed: Int) {
  set_time_limit(120s)
  _ = check_bounds(uneven_products(shape, seed), Size(seed.floor_mod(5)))
}

test "bounding the shares gives the same outcomes with the most extreme numbers allowed" (
  shape: Shape,
  seed: Int,
) {
  set_time_limit(120s)
  _ = check_bounds(samples.extreme_products(80, shape, seed), Size(seed.floor_mod(3)))
}

// Otherwise the tests above could pass without them.
test "the bounds settle some outcomes of each shape" {
  set_time_limit(120s)
  expect check_bounds(uneven_products(each(Shape.all), 1), each(0, 1, 2)) > 0
}
