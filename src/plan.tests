import ./convert
import ./model { Item }
import ./range { TooManyProtected }
import ./samples { Shape, ShelfCount }

type Count = Int where 0 <= it <= 20

fn planned(items: [Item], capacity: Size, withdrawn: [Size] = []) -> Plan {
  make(convert.catalog_of(items), convert.chances_of(items), :capacity(capacity), withdrawn)
}

test "sales match the model's, and the drops' costs add up to the lost margin" (
  count: Count,
  spare: Count,
  shape: Shape,
  seed: Int,
) {
  products = samples.random_products(count, shape, seed)
  withdrawn = if each(false, true) { samples.random_withdrawals(products, seed) } else { [] }
  made = planned(products, products.count(product => product.is_protected) + spare / 2, withdrawn)

  is_stocked = List.filled_by(count, product => made.range.kept.has(product))
  expected = model.outcomes(products, is_stocked)
  for at, kept in made.range.kept {
    expect (made.sales.purchases[at] - expected[kept]).abs() < 1e-10
  }

  expect (made.sales.departures - expected[count]).abs() < 1e-10
  expect (
    made.margin(convert.catalog_of(products)) - model.expected_margin(products, is_stocked)
  ).abs() < 1e-10

  lost = full_range_margin(convert.catalog_of(products)) - made.margin(convert.catalog_of(products))
  expect (math.sum_of(made.range.drops, drop => drop.cost) - lost).abs() < 1e-10
}

test "the model's too wide products go after the withdrawals, and then its cheapest" (
  count: Count,
  shelf_count: ShelfCount,
  shape: Shape,
  seed: Int,
) {
  set_time_limit(120s)
  var products = samples.random_products(count, shape, seed)
  var shelves = samples.shelve(edit products, shelf_count, seed)
  withdrawn = if each(false, true) { samples.random_withdrawals(products, seed) } else { [] }
  samples.allow_for(products, edit shelves, withdrawn)
  too_wide = model.too_wide(products, shelves, model.without(products, withdrawn))
  forced = withdrawn[..] + too_wide
  made =
    make(convert.catalog_of(products), convert.chances_of(products), :shelves(shelves), withdrawn)
  expect made.range.drops[..forced.size].map(drop => drop.product) == forced

  var is_stocked = List.filled(count, true)
  for turn, drop in made.range.drops {
    costs = model.drop_costs(products, is_stocked)
    expect costs.get(drop.product) is some(cost) and (drop.cost - cost).abs() < 1e-10
    expect (drop.cause == :withdrawn) == withdrawn.has(drop.product)
    expect (drop.cause == :too_wide) == too_wide.has(drop.product)
    if turn >= forced.size {
      spaces = model.needed_spaces(products, shelves, is_stocked)
      rate = (drop.cost - 1e-10) / F64(spaces.get(drop.product) else panic("it isn't permitted"))
      expect spaces.all(
        (other, needed) => costs.get(other) is some(rival) and (rival + 1e-10) / F64(needed) > rate
      )
    }

    is_stocked[drop.product] = false
  }
}

test "the most extreme numbers that are allowed still give a plan that adds up" (
  shape: Shape,
  seed: Int,
) {
  products = samples.extreme_products(12, shape, seed)
  made = planned(products, products.count(product => product.is_protected) + 1)
  expect made.sales.is_balanced(convert.catalog_of(products))
  expect made.margin(convert.catalog_of(products)).is_finite()
    and made.range.drops.all(drop => drop.cost.is_finite())
}

test "a plan is refused only if the protected products outnumber the capacity" (
  shape: Shape,
  seed: Int,
) {
  products = samples.extreme_products(10, shape, seed)
  protected = products.count(product => product.is_protected)
  for capacity in 0..protected {
    expect planned(products, capacity) fails TooManyProtected { .. }
  }

  for capacity in protected..=11 {
    expect planned(products, capacity).range.kept.size == min(capacity, 10)
  }
}

test "chances that were rounded to just over 1 invent no shoppers, even in a loop" {
  products = [
    model.product(10.0, 1.0, [(1, 1.0), (2, 9e-7)]),
    model.product(5.0, 1.0, [(0, 1.0)]),
    Item { name: "only way out", demand: 0.0, margin: 1.0, is_protected: true },
  ]

  expect (planned(products, 1).sales.purchases[0] - 15.0).abs() < 1e-12
}

fn balances(departures: F64) -> Bool {
  Sales { purchases: [600.0, 300.0], departures }.is_balanced([
    Product { name: "a", demand: 1000.0, margin: 1.0 },
  ])
}

test balances {
  100.0       => true
  100.0000009 => true
  100.0000011 => false
  99.9999989  => false
  F64.nan()   => false
}
