// Sums up where each dropped product's shoppers go, for the report.
//
// Solving for every share of an early drop takes a matrix product, though the report names only a
// few. So the shares are first bounded, and only those that could be among the largest are solved.
import math
import parallel
import ./chances { Link, unless_negligible }
import ./destinations { Destinations, Route }
import ./least
import ./matrix { Matrix, tile_width }
import ./plan { tolerance }

// The bounds follow chances of at least this exactly.
const large_chance = 1.0 / 1024.0

// Far more than rounding can move a bound by.
const bound_slack = 1e-9

// Solving more than one ending in this many by itself is slower than solving them all together.
const endings_per_candidate = 16

// The unnamed shares are found by subtraction only if they're at least this fraction of them all.
const min_fraction_unnamed = 1.0 / 64.0

pub data Share { ending: Size, share: F64 }

// The products that most of a drop's shoppers buy, from the largest share down, then how many
// other products are bought and by what share in all, and the share that leaves.
pub data Outcome { named: List<Share>, others: Size, others_share: F64, leaving: F64 }

// No share is negative or NaN, and together they're all of the drop's shoppers.
pub fn Outcome.is_balanced(self) -> Bool {
  shares = @named.map(named => named.share) + [@others_share, @leaving]
  shares.all(share => share >= 0.0) and (shares.sum() - 1.0).abs() <= tolerance
}

// Takes a share for each ending.
pub simd fn Outcome.of(endings: [F64], top: Size) -> Outcome {
  var buying = copy endings[..endings.size - 1]
  named = largest(buying, top)
  for chosen in named { buying[chosen.ending] = 0.0 }
  others = buying.count(share => share > 0.0)
  Outcome { named, others, others_share: math.sum(buying), leaving: endings[buying.size] }
}

// What's known of the late drops' shares, to bound the early drops' with.
pub type Bounds {
  // By late drop: its large shares, and the total of those who buy.
  large: List<List<Link>> = [],
  buying: List<F64> = [],

  // By product that's kept: the Euclidean norm of its shares, and that of its small ones.
  norms: List<F64> = [],
  small_norms: List<F64> = [],
}

pub fn Bounds.new(destinations: Destinations) -> Bounds {
  if destinations.early.dropped.is_empty() { return Bounds {} }
  count = destinations.late.size
  shares = destinations.shares[..destinations.shares.size - 1]
  columns = parallel.map(shares, row => Parts.of(row[..count]))
  var large = List.filled(count, List<Link>())
  for state, column in columns {
    for link in column.large { large[link.state].push(Link { state, chance: link.chance }) }
  }

  Bounds {
    large,
    buying: matrix.weighted_sum(shares, count, matrix.links_of(shares.size, _ => 1.0)),
    norms: columns.map(column => column.large_norm.hypot(column.small_norm)),
    small_norms: columns.map(column => column.small_norm),
  }
}

// The outcome of each of some dropped products, which names at most `top` products.
pub fn find(
  destinations: Destinations,
  bounds: Bounds,
  products: [Size],
  top: Size,
) -> List<Outcome> {
  claim result.size == products.size and every outcome in result { outcome.is_balanced() }

  var found = parallel.map(products, product => {
    bounds.outcome(destinations, try destinations.route(product), top)
  })

  unsolved = List.filled_by(products.size, at => at).filter(at => found[at] is none)
  count = destinations.shares.size
  groups = unsolved.chunks(tile_width).list()
  solved = parallel.map(groups, group => {
    destinations.endings(group.map(at => products[at])).map(row => Outcome.of(row[..count], top))
  })

  for at, outcome in solved.flatten() { found[unsolved[at]] = outcome }
  outcomes = found.map(outcome => outcome else panic("every outcome has been found"))
  if not outcomes.all(outcome => outcome.is_balanced()) {
    panic("a dropped product's shares don't add up to its shoppers")
  }

  outcomes
}

// Returns none if the bounds leave too much to solve.
simd fn Bounds.outcome(self, destinations: Destinations, route: Route, top: Size) -> Outcome? {
  kept = @norms.size
  max_candidates = kept / endings_per_candidate
  if top > max_candidates { return none }

  // A lower bound follows large chances to large shares. By the Cauchy-Schwarz inequality, the
  // norms bound the rest.
  parts = Parts.of(route.to_late)
  var lower = copy route.direct[..kept]
  for first in parts.large {
    for next in @large[first.state] { lower[next.state] += first.chance * next.chance }
  }

  best = largest(lower, top)
  var needed = if best.size < top { 0.0 } else { best.last()?.share else F64.infinity() }
  needed *= 1.0 - bound_slack
  var candidates = List<Size>(), bought = 0
  for ending, least_share in lower {
    rest = @most_unfollowed(parts, ending)
    is_bought = unless_negligible(least_share / 2.0) > 0.0
    if (least_share + rest >= needed or not is_bought) and least_share + rest > 0.0 {
      if candidates.size == max_candidates { return none }
      candidates.push(ending)
    } else {
      bought += Int(is_bought)
    }
  }

  shares = candidates.map(ending => destinations.share(route, ending))

  // The unnamed shares are what the named ones leave over, so a wrong one would still balance.
  for at, ending in candidates {
    if not (-tolerance
        <= shares[at] - lower[ending]
        <= @most_unfollowed(parts, ending) + tolerance) {
      panic("a share is outside its bounds")
    }
  }

  named = largest(shares, top).map(chosen => Share { ..chosen, ending: candidates[chosen.ending] })
  others = Size(bought + shares.count(share => share > 0.0) - named.size)
  total = math.sum(route.direct[..kept]) + math.dot(route.to_late, @buying)
  others_share = if others == 0 { 0.0 } else { total - named.sum(chosen => chosen.share) }
  if others > 0 and others_share < total * min_fraction_unnamed { return none }
  Outcome { named, others, others_share, leaving: destinations.share(route, kept) }
}

// The most that an ending's share can be above its lower bound.
inline fn Bounds.most_unfollowed(self, parts: Parts, ending: Size) -> F64 {
  parts.small_norm * @norms[ending] + parts.large_norm * @small_norms[ending]
}

// Some chances, parted into the large and the small.
data Parts { large: List<Link>, large_norm: F64, small_norm: F64 }

simd fn Parts.of(row: [F64]) -> Parts {
  large = matrix.links_from(row, large_chance)
  small = math.sum_of(row, chance => if chance < large_chance { chance * chance } else { 0.0 })
  large_norm = large.sum(link => link.chance * link.chance).sqrt()
  Parts { large, large_norm, small_norm: small.sqrt() }
}

// The `count` largest shares that aren't zero, from the largest down.
fn largest(shares: [F64], count: Size) -> List<Share> {
  // At least `count` of the shares are as large as the least of that many parts' largest.
  var floor = 0.0
  if 0 < count <= shares.size / tile_width {
    peaks = shares.chunks(tile_width).map(part => matrix.peak(part))
    floor = least.of(peaks, count, (a, b) => a > b)[count - 1]
  }

  links = matrix.links_from(shares, max(floor, 5e-324))
  least.of(links.map(link => Share { ending: link.state, share: link.chance }), count, (a, b) => {
    a.share > b.share or (a.share == b.share and a.ending < b.ending)
  })
}
