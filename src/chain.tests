import random
import ./model { Item, Shape }

type Count = Int where 0 <= it <= 14
type BlockSize = Int where 1 <= it <= 6

fn shuffled_unprotected(products: [Item], seed: Int) -> List<Int> {
  var order = List.filled_by(products.size, i => i).filter(i => not products[i].is_protected)
  var rng = random.new(seed)
  rng.shuffle(edit order)
  order
}

test "every cost matches the model's, in any order of drops" (
  count: Count,
  shape: Shape,
  seed: Int,
  block_size: BlockSize,
) {
  products = model.random_products(count, shape, seed)
  var chain = model.chain_of(products, block_size), is_stocked = List.filled(count, true)
  for next in shuffled_unprotected(products, seed) {
    for product, cost in model.drop_costs(products, is_stocked) {
      expect (chain.costs[product] - cost).abs() < 1e-10
    }

    chain.drop_product(next)
    is_stocked[next] = false
  }
}

test "closing a loop loses all of its shoppers' margin" {
  var chain =
    model.chain_of([model.product(10.0, 1.0, [(1, 1.0)]), model.product(5.0, 2.0, [(0, 1.0)])])
  chain.drop_product(0)
  expect chain.costs[1] == 30.0
}

test "a loop's only way out is found, however unlikely each try is" {
  leak = each(1e-9, 1e-15, 1e-40)
  products = [
    model.product(10.0, 1.0, [(1, 1.0 - leak), (2, leak)]),
    model.product(5.0, 2.0, [(0, 1.0)]),
    model.product(0.0, 0.7, []),
  ]

  var chain = model.chain_of(products)
  chain.drop_product(0)
  expect (chain.costs[1] - (15.0 - 10.0 * leak) * 1.3).abs() < 1e-12
}

test "a huge margin leaves no rounding behind once it's dropped" {
  products = [
    model.product(1.0, -1e50, []),
    model.product(10.0, 2.0, [(0, 0.3), (2, 0.5)]),
    model.product(1.0, 3.0, []),
  ]

  var chain = model.chain_of(products)
  chain.drop_product(0)
  expect (chain.costs[1] - 5.0).abs() < 1e-12
}
