// Where shoppers go next when a product is missing.
//
// They go to a state, which is a product or leaving. Leaving is numbered after the last product,
// and acts like a protected product with no demand and no margin.
import math
import parallel
import ./matrix { Matrix }

// Chances that were rounded for export may add up to this much over 1.
const max_excess_chance = 1e-6

// Every missing product sends away at least this share of its shoppers. It keeps pivots above zero,
// and turns shoppers who would circle for ever into departures.
const min_leave_chance = 1e-100

// This is nothing beside the least pivot, and two larger chances never multiply to a subnormal
// number, which would slow the kernels many times over.
const negligible_chance = 1e-150

pub data Link { state: Size, chance: F64 }

// A row of the substitutes file.
pub data Pair { from: Size, to: Size, chance: F64 } where from != to and 0.0 <= chance <= 1.0

// For each product, either its links or a chance for every state.
pub type Chances = listed(List<List<Link>>) | full(Matrix)

// Each product's links, and for each state, the links that lead to it, turned round.
pub data Graph { links: List<List<Link>>, sources: List<List<Link>> }

pub fn Graph.new(take links: List<List<Link>>) -> Graph {
  var counts: List<Size> = List.filled(links.size + 1, 0)
  for outgoing in links {
    for link in outgoing { counts[link.state] += 1 }
  }

  var sources = List.filled(counts.size, List<Link>())
  for state, edit incoming in sources { incoming.reserve(counts[state]) }
  for product, outgoing in links {
    for link in outgoing {
      sources[link.state].push(Link { state: product, chance: link.chance })
    }
  }

  Graph { links, sources }
}

pub data OverOne { product: Size, total: F64 }

// Adds a pair to the lists that hold the earlier ones.
pub inline fn add_link(edit lists: [List<Link>], pair: Pair, earlier: ProofOnly<List<Pair>>) {
  proved require pair.to < lists.size and lists_hold(lists, earlier)
  claim lists_hold(lists, earlier + [pair])

  lists[pair.from].push(Link { state: pair.to, chance: pair.chance })
}

// Takes each product's substitutes, which are other products that are each listed at most once.
pub fn Chances.of_lists(take lists: List<List<Link>>) -> Chances {
  proved require every product, links in lists { are_substitutes(links, product, lists.size) }
  claim if succeeds { result.is_valid((old lists).size) }
  claim if succeeds {
    every from, links in old lists {
      every to in 0..(old lists).size { result.chance(from, to) == kept(chance_of(links, to)) }
    }
  }

  count = lists.size
  var totals = List.filled(count, 0.0)
  parallel.each_index(count, product => {
    totals[product] = complete_links(edit lists[product], product, count)
  })

  check_totals(totals)
  :listed(lists)
}

// Clears the negligible chances, adds that of leaving, and returns the total of those it was given.
fn complete_links(edit links: List<Link>, product: Size, count: Size) -> F64 {
  claim if product < count and are_substitutes(old links, product, count) {
    are_valid_links(links, product, count)
      and every to in 0..count { chance_of(links, to) == kept(chance_of(old links, to)) }
  }

  total = math.exact_sum(links.map(link => link.chance))
  links.retain(link => link.chance >= negligible_chance)
  proof clearing_keeps_chances(old links)
  spec cleared = links
  links.push(Link { state: count, chance: leave_chance(total) })
  prove identical(links[..links.size - 1], cleared)
  total
}

// Takes a padded row for each product, with a cell for each state. A negative cell stands for 0.
pub fn Chances.of_rows(take rows: Matrix) -> Chances {
  proved require every product, row in rows { are_chances(row, product, rows.size) }
  claim if succeeds { result.is_valid((old rows).size) }
  claim if succeeds {
    every from, row in old rows {
      every to in 0..(old rows).size { result.chance(from, to) == kept(row[to]) }
    }
  }

  count = rows.size
  var totals = List.filled(count, 0.0)
  parallel.each_index(count, product => {
    totals[product] = complete_row(edit rows[product], product, count)
  })

  check_totals(totals)
  :full(rows)
}

// The same, for a row.
fn complete_row(edit row: [F64], product: Size, count: Size) -> F64 {
  claim if product < count and are_chances(old row, product, count) {
    is_valid_row(row, product, count) and every to in 0..count { row[to] == kept((old row)[to]) }
  }

  for edit chance in row { chance = max(chance, 0.0) }
  total = math.exact_sum(row)
  for edit chance in row { chance = unless_negligible(chance) }
  row[count] = leave_chance(total)
  total
}

pub fn Chances.each_link(self, product: Size, visit: fn(Link)) {
  match self {
    :listed(lists) => for link in lists[product] { visit(link) }
    :full(rows) => for state, chance in rows[product][..=rows.size] {
      visit(Link { state, chance })
    }
  }
}

// Decimals that add up to 1 may fall just short of it as floats, and then nobody chooses to leave.
fn leave_chance(total: F64) -> F64 {
  if 1.0 - total > F64.epsilon() { 1.0 - total } else { min_leave_chance }
}

// Decimals that add up to the limit may go just past it as floats.
fn check_totals(totals: [F64]) {
  for product, total in totals {
    if total - 1.0 > max_excess_chance + 2.0 * F64.epsilon() { fail OverOne { product, total } }
  }
}

pub fn unless_negligible(chance: F64) -> F64 {
  if chance < negligible_chance { 0.0 } else { chance }
}

// The table has the chance of each of the pairs, and 0 for every other. No pair is there twice.
pub spec fn Chances.holds(self, pairs: [Pair], count: Int) -> Bool {
  @is_valid(count) and every from in 0..count {
    every to in 0..count {
      times_paired(pairs, from, to) <= 1
        and @chance(from, to) == kept(chance_among(pairs, from, to))
    }
  }
}

// Each product has at most one chance for each other product, from 0 to 1, and some chance of
// leaving.
pub spec fn Chances.is_valid(self, count: Int) -> Bool {
  match self {
    :listed(lists) => lists.size == count
      and every product, links in lists { are_valid_links(links, product, count) }
    :full(rows) => rows.size == count
      and every product, row in rows { is_valid_row(row, product, count) }
  }
}

spec fn are_valid_links(links: [Link], product: Int, count: Int) -> Bool {
  links.last() is some(leaving)
    and leaving.state == count
    and leaving.chance > 0.0
    and are_substitutes(links[..links.size - 1], product, count)
}

spec fn is_valid_row(row: [F64], product: Int, count: Int) -> Bool {
  0 <= product < count < row.size
    and row[product] == 0.0
    and row[count] > 0.0
    and every to in 0..count { 0.0 <= row[to] <= 1.0 }
}

pub spec fn are_substitutes(links: [Link], product: Int, count: Int) -> Bool {
  (every link in links {
    link.state < count and link.state != product and 0.0 <= link.chance <= 1.0
  }) and every to in 0..count { times_linked(links, to) <= 1 }
}

pub spec fn are_chances(row: [F64], product: Int, count: Int) -> Bool {
  0 <= product < count < row.size
    and row[product] <= 0.0
    and every to in 0..count { row[to] <= 1.0 }
}

pub spec fn Chances.chance(self, from: Int, to: Int) -> F64 {
  match self {
    :listed(lists) => chance_of(lists.get(from) else [], to)
    :full(rows) => rows.get(from)?.get(to) else 0.0
  }
}

// A chance that's too small to matter is kept as 0.
pub spec fn kept(chance: F64) -> F64 {
  if chance >= 1e-150 { chance } else { 0.0 }
}

pub spec fn chance_of(links: [Link], to: Int) -> F64 {
  links.first_where(link => link.state == to)?.chance else 0.0
}

pub spec fn chance_among(pairs: [Pair], from: Int, to: Int) -> F64 {
  pairs.first_where(pair => pair.from == from and pair.to == to)?.chance else 0.0
}

pub spec fn times_linked(links: [Link], to: Int) -> Int { links.count(link => link.state == to) }

pub spec fn times_paired(pairs: [Pair], from: Int, to: Int) -> Int {
  pairs.count(pair => pair.from == from and pair.to == to)
}

// Each product's list has a link for each of the pairs that's from it, and no other.
pub spec fn lists_hold(lists: [List<Link>], pairs: [Pair]) -> Bool {
  every from, links in lists {
    (every link in links {
      link.state < lists.size and link.state != from and 0.0 <= link.chance <= 1.0
    })
      and every to in 0..lists.size {
        times_linked(links, to) == times_paired(pairs, from, to)
          and identical(chance_of(links, to), chance_among(pairs, from, to))
      }
  }
}

proof fn clearing_keeps_chances(links: [Link]) {
  spec cleared = links.filter(link => link.chance >= negligible_chance)
  claim every to: Size {
    times_linked(cleared, to) <= times_linked(links, to)
      and if times_linked(links, to) <= 1 { chance_of(cleared, to) == kept(chance_of(links, to)) }
  }
}
