// A whole plan: the range, and what the store can expect from it.
import math
import ./catalog { Limit, Product }
import ./chain { Chain }
import ./chances { Chances }
import ./destinations { Destinations }
import ./range { Range }
import ./rules

// Purchases plus departures may differ from the demand by this fraction of it, or of one shopper if
// the demand is less than that.
pub const tolerance = 1e-9

pub data Plan { limit: Limit, range: Range, destinations: Destinations, sales: Sales }

// The purchases are in the same order as the kept products.
pub data Sales { purchases: List<F64>, departures: F64 }

pub fn make(
  products: [Product],
  take table: Chances,
  limit: Limit,
  withdrawn: [Size] = [],
) -> Plan {
  proved require catalog.are_valid(products) and table.is_valid(products.size)
  proved require limit.suits(products) and catalog.are_distinct(withdrawn, products)
  claim fails == not rules.can_all_be_met(products, limit.as_shelves(), withdrawn)
  claim if limit is :capacity(capacity) {
    fails
      == (products.count(product => product.is_protected) > capacity
        or not catalog.are_unprotected(withdrawn, products))
  }

  spec forced = rules.forced_by(products, limit, withdrawn)
  claim if succeeds { rules.is_valid(result.range, products, limit, forced) }
  claim if succeeds {
    rules.follows_the_rules(result.range, products, limit.as_shelves(), forced)
  }

  // Whatever the rules say, the store is never told to stock something that it can't get.
  claim if succeeds {
    every product in withdrawn { not result.range.kept.has(product) }
  }

  // Nor does it lose products for the sake of one that it could never keep.
  claim if succeeds and limit is :shelves(shelves) {
    rules.wastes_no_shelf(result.range.kept, products, shelves, withdrawn)
  }

  claim if succeeds and limit is :shelves(shelves) {
    rules.makes_no_room_in_vain(result.range.drops, products, shelves, withdrawn)
  }

  claim if succeeds { result.sales.is_balanced(products) }

  start = range.start(products, limit, withdrawn)
  var chain = Chain(take start.stock, table, forced: start.forced)
  chosen = range.choose(products, limit, edit chain)
  prove every product in withdrawn { product < products.size and forced.has(product) }
  if limit is :shelves(shelves) {
    proof range.no_shelf_is_wasted(chosen, products, shelves, withdrawn, forced)
    proof range.no_room_is_made_in_vain(chosen, products, shelves, withdrawn, forced)
  }

  destinations = chain.into_destinations()
  sales = expected_sales(products, chosen, destinations)
  if not sales.is_balanced(products) {
    panic("purchases and departures don't add up to the demand")
  }

  Plan { limit, range: chosen, destinations, sales }
}

fn expected_sales(products: [Product], chosen: Range, destinations: Destinations) -> Sales {
  var purchases = destinations.totals(products.map(product => product.demand))
  departures = purchases.pop() else panic("leaving is always an ending")
  for at, kept in chosen.kept { purchases[at] += products[kept].demand }
  Sales { purchases, departures }
}

pub fn Sales.total_purchases(self) -> F64 { math.exact_sum(@purchases) }

pub fn Sales.is_balanced(self, products: [Product]) -> Bool {
  demand = total_demand(products)
  (@total_purchases() + @departures - demand).abs() <= tolerance * max(demand, 1.0)
}

pub fn Plan.margin(self, products: [Product]) -> F64 {
  math.exact_dot(@sales.purchases, @range.kept.map(kept => products[kept].margin))
}

pub fn total_demand(products: [Product]) -> F64 {
  math.exact_sum(products.map(product => product.demand))
}

pub fn full_range_margin(products: [Product]) -> F64 {
  math.exact_dot(products.map(product => product.demand), products.map(product => product.margin))
}
