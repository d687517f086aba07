// Where shoppers go next when a product is missing.
//
// They go to a state, which is a product or leaving. Leaving is numbered after the last product,
// and acts like a protected product with no demand and no margin.
import math
import ./matrix { Matrix }

// Chances that were rounded for export may add up to this much over 1.
const max_excess_chance = 1e-6

// Every missing product sends away at least this share of its shoppers. It keeps pivots above zero,
// and turns shoppers who would circle for ever into departures.
const min_leave_chance = 1e-100

// This is nothing beside the least pivot, and two larger chances never multiply to a subnormal
// number, which would slow the kernels many times over.
const negligible_chance = 1e-150

pub data Link { state: Size, chance: F64 }

// For each product, either its links or a chance for every state.
pub type Chances = listed(List<List<Link>>) | full(Matrix)

// Each product's links, and for each state, the links that lead to it, turned round.
pub data Graph { links: List<List<Link>>, sources: List<List<Link>> }

pub fn Graph.new(take links: List<List<Link>>) -> Graph {
  var counts: List<Size> = List.filled(links.size + 1, 0)
  for outgoing in links {
    for link in outgoing { counts[link.state] += 1 }
  }

  var sources = List.filled(counts.size, List<Link>())
  for state, edit incoming in sources { incoming.reserve(counts[state]) }
  for product, outgoing in links {
    for link in outgoing {
      sources[link.state].push(Link { state: product, chance: link.chance })
    }
  }

  Graph { links, sources }
}

pub data OverOne { product: Size, total: F64 }

// Takes each product's substitutes, which are other products that are each listed at most once.
pub fn Chances.of_lists(take lists: List<List<Link>>) -> Chances {
  leaving = lists.size
  lists.parallel_each((product, edit links) => {
    chance = leave_chance(product, links.map(link => link.chance))
    links.retain(link => link.chance >= negligible_chance)
    links.push(Link { state: leaving, chance })
  })

  :listed(lists)
}

// Takes a padded row for each product, with a cell for each state. A negative cell stands for 0.
pub fn Chances.of_rows(take rows: Matrix) -> Chances {
  leaving = rows.size
  rows.parallel_each((product, edit row) => {
    for edit chance in row { chance = max(chance, 0.0) }
    chance_of_leaving = leave_chance(product, row)
    for edit chance in row { chance = unless_negligible(chance) }
    row[leaving] = chance_of_leaving
  })

  :full(rows)
}

pub fn Chances.each_link(self, product: Size, visit: fn(Link)) {
  match self {
    :listed(lists) => for link in lists[product] { visit(link) }
    :full(rows) => for state, chance in rows[product][..=rows.size] {
      visit(Link { state, chance })
    }
  }
}

// Decimals that add up to 1 may fall just short of it as floats, and then nobody chooses to leave.
fn leave_chance(product: Size, switch_chances: [F64]) -> F64 {
  total = math.exact_sum(switch_chances)
  if total > 1.0 + max_excess_chance { fail OverOne { product, total } }
  if 1.0 - total > F64.epsilon() { 1.0 - total } else { min_leave_chance }
}

pub fn unless_negligible(chance: F64) -> F64 {
  if chance < negligible_chance { 0.0 } else { chance }
}
