// Where shoppers go next when a product is missing.
//
// They go to a state, which is a product or leaving. Leaving is numbered after the last product,
// and acts like a protected product with no demand and no margin.
import math
import parallel
import ./matrix { Matrix }

// Chances that were rounded for export may add up to this much over 1.
const max_excess_chance = 1e-6

// Every missing product sends away at least this share of its shoppers. It keeps pivots above zero,
// and turns shoppers who would circle for ever into departures.
const min_leave_chance = 1e-100

// This is nothing beside the least pivot, and two larger chances never multiply to a subnormal
// number, which would slow the kernels many times over.
const negligible_chance = 1e-150

pub data Link { state: Size, chance: F64 }

// For each product, either its links or a chance for every state.
pub type Chances = listed(List<List<Link>>) | full(Matrix)

pub data OverOne { product: Size, total: F64 }

// Takes each product's substitutes, which are other products that are each listed at most once.
pub fn Chances.of_lists(take lists: List<List<Link>>) -> Chances {
  leaving = lists.size
  lists.parallel_each((product, edit links) => {
    chance = leave_chance(product, links.map(link => link.chance))
    links.retain(link => link.chance >= negligible_chance)
    links.push(Link { state: leaving, chance })
  })

  :listed(lists)
}

// Takes a padded row for each product, with a cell for each state. A negative cell stands for 0.
pub fn Chances.of_rows(take rows: Matrix) -> Chances {
  leaving = rows.size
  rows.parallel_each((product, edit row) => {
    for edit chance in row { chance = max(chance, 0.0) }
    chance_of_leaving = leave_chance(product, row)
    for edit chance in row { chance = unless_negligible(chance) }
    row[leaving] = chance_of_leaving
  })

  :full(rows)
}

pub fn Chances.each_link(self, product: Size, visit: fn(Link)) {
  match self {
    :listed(lists) => for link in lists[product] { visit(link) }
    :full(rows) => for state, chance in rows[product][..=rows.size] {
      visit(Link { state, chance })
    }
  }
}

// A padded row for each of some products, with its chance of going to each state in `order`.
pub fn Chances.into_rows(take self, products: [Size], order: [Size]) -> Matrix {
  match take self {
    :listed(lists) => {
      var position_of = List.filled(order.size, 0)
      for position, state in order { position_of[state] = position }
      parallel.map(products, product => {
        var row = matrix.zero_row(order.size)
        for link in lists[product] { row[position_of[link.state]] = link.chance }
        row
      })
    }
    :full(table) => {
      var by_product = table, rows = Matrix()
      for product in products { rows.push(replace(edit by_product[product], [])) }
      rows.parallel_each((_, edit row) => {
        by_state = copy row
        for position, state in order { row[position] = by_state[state] }
      })

      rows
    }
  }
}

// Decimals that add up to 1 may fall just short of it as floats, and then nobody chooses to leave.
fn leave_chance(product: Size, switch_chances: [F64]) -> F64 {
  total = math.exact_sum(switch_chances)
  if total > 1.0 + max_excess_chance { fail OverOne { product, total } }
  if 1.0 - total > F64.epsilon() { 1.0 - total } else { min_leave_chance }
}

pub fn unless_negligible(chance: F64) -> F64 {
  if chance < negligible_chance { 0.0 } else { chance }
}
