// A whole plan: the range, and what the store can expect from it.
import math
import parallel
import ./catalog { Product }
import ./chain { Chain }
import ./chances { Chances }
import ./destinations { Destinations }
import ./range { Range }

// Purchases plus departures may differ from the demand by this fraction of it, or of one shopper if
// the demand is less than that.
const tolerance = 1e-9

// It's fixed, so that totals are rounded the same way on any number of cores.
const summing_parts = 16

pub data Plan { range: Range, destinations: Destinations, sales: Sales }

// The purchases are in the same order as the kept products.
pub data Sales { purchases: List<F64>, departures: F64 }

pub fn make(products: [Product], take table: Chances, capacity: Size) -> Plan {
  claim fails == (products.count(product => product.is_protected) > capacity)
  claim if succeeds { range.is_valid(result.range, products, capacity) }
  claim if succeeds { result.sales.is_balanced(products) }

  var chain = Chain(products, table)
  chosen = range.choose(products, capacity, edit chain)
  destinations = chain.into_destinations()
  sales = expected_sales(products, chosen, destinations)
  if not sales.is_balanced(products) {
    panic("purchases and departures don't add up to the demand")
  }

  Plan { range: chosen, destinations, sales }
}

fn expected_sales(products: [Product], chosen: Range, destinations: Destinations) -> Sales {
  var sales = parallel.fold(
    chosen.drops.size,
    summing_parts,
    Sales { purchases: List.filled(chosen.kept.size, 0.0), departures: 0.0 },
    (edit part, step) => {
      dropped = chosen.drops[step].product
      demand = products[dropped].demand
      part.departures += demand * destinations.leaving(dropped)
      for at, kept in chosen.kept {
        part.purchases[at] += demand * destinations.buying(dropped, kept)
      }
    },
    (edit total, take part) => {
      total.departures += part.departures
      for at, bought in part.purchases { total.purchases[at] += bought }
    },
  )

  for at, kept in chosen.kept { sales.purchases[at] += products[kept].demand }
  sales
}

pub fn Sales.total_purchases(self) -> F64 { math.exact_sum(@purchases) }

pub fn Sales.is_balanced(self, products: [Product]) -> Bool {
  demand = total_demand(products)
  (@total_purchases() + @departures - demand).abs() <= tolerance * max(demand, 1.0)
}

pub fn Plan.margin(self, products: [Product]) -> F64 {
  math.exact_dot(@sales.purchases, @range.kept.map(kept => products[kept].margin))
}

pub fn total_demand(products: [Product]) -> F64 {
  math.exact_sum(products.map(product => product.demand))
}

pub fn full_range_margin(products: [Product]) -> F64 {
  math.exact_dot(products.map(product => product.demand), products.map(product => product.margin))
}
