import ./chain { Blocking }
import ./convert { SmallBlocking }
import ./model { Item }
import ./samples { Shape }

type Count = Int where 0 <= it <= 14

fn chosen(
  products: [Item],
  capacity: Size,
  blocking: Blocking = Blocking {},
  withdrawn: [Size] = [],
) -> Range {
  Start { forced, stock } = start(convert.catalog_of(products), :capacity(capacity), withdrawn)
  var chain = Chain(stock, convert.chances_of(products), blocking, forced)
  choose(convert.catalog_of(products), :capacity(capacity), edit chain)
}

test "each drop is the model's cheapest" (
  count: Count,
  spare: Count,
  shape: Shape,
  seed: Int,
  small: SmallBlocking,
) {
  products = samples.random_products(count, shape, seed)
  capacity = products.count(product => product.is_protected) + spare / 2
  var is_stocked = List.filled(count, true)
  for drop in chosen(products, capacity, small.blocking()).drops {
    costs = model.drop_costs(products, is_stocked)
    cost = costs.get(drop.product) else panic("that drop isn't permitted")
    expect (drop.cost - cost).abs() < 1e-10
    expect costs.all((_, other) => cost < other + 1e-10)
    is_stocked[drop.product] = false
  }
}

test "a best seller goes first if it has a good substitute, which then has to stay" {
  products = [
    model.product(100.0, 1.0, [(1, 0.96875)]),
    model.product(5.0, 1.0, []),
    model.product(10.0, 1.0, []),
  ]

  range = chosen(products, 1)
  expect range.kept == [1]
  expect range.drops.map(drop => (drop.product, drop.cost)) == [(0, 3.125), (2, 10.0)]
}

test "of equal costs, the first listed goes" {
  expect chosen(List.filled(5, model.product(1.0, 1.0, [])), 2).kept == [3, 4]
}

test "a product that loses money stays if there's room, or if it's protected" {
  var products = [model.product(1.0, -1.0, []), model.product(1.0, 1.0, [])]
  expect chosen(products, each(2, 3)).kept == [0, 1]
  products[0].is_protected = true
  expect chosen(products, 1).kept == [0]
  expect chosen(products, 0) fails TooManyProtected { protected: 1, capacity: 0 }
}

test "withdrawals come first at the model's costs, and then its cheapest until the rest fit" (
  count: Count,
  spare: Count,
  shape: Shape,
  seed: Int,
  small: SmallBlocking,
) {
  products = samples.random_products(count, shape, seed)
  withdrawn = samples.random_withdrawals(products, seed)
  capacity = products.count(product => product.is_protected) + spare / 2
  range = chosen(products, capacity, small.blocking(), withdrawn)
  expect range.drops[..withdrawn.size].map(drop => drop.product) == withdrawn
  expect range.kept.size == min(capacity, count - withdrawn.size)

  var is_stocked = List.filled(count, true)
  for turn, drop in range.drops {
    costs = model.drop_costs(products, is_stocked)
    cost = costs.get(drop.product) else panic("that drop isn't permitted")
    expect (drop.cost - cost).abs() < 1e-10
    expect drop.cause == if turn < withdrawn.size { :withdrawn } else { :cheapest }
    expect turn < withdrawn.size or costs.all((_, other) => cost < other + 1e-10)
    is_stocked[drop.product] = false
  }
}

test "a protected product can't be withdrawn, whatever the capacity" {
  var products = List.filled(3, model.product(1.0, 1.0, []))
  products[1] = Item { ..products[1], name: "Decaf", is_protected: true }
  expect chosen(products, each(0, 1, 3), withdrawn: [2, 1]) fails ProtectedWithdrawal {
    name: "Decaf",
  }
}
