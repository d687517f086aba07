import random
import ./chain { Chain }
import ./model { Item, Shape }

type Count = Int where 0 <= it <= 24
type BlockSize = Int where 1 <= it <= 6

fn check_against_model(products: [Item], seed: Int, take dropping: Chain) {
  var rng = random.new(seed), is_stocked = List.filled(products.size, true)
  var dropped = List.filled_by(products.size, i => i).filter(i => not products[i].is_protected)
  rng.shuffle(edit dropped)
  dropped.truncate(rng.between(dropped.size / 2, dropped.size))
  for product in dropped {
    dropping.drop_product(product)
    is_stocked[product] = false
  }

  found = dropping.into_destinations()
  expected = model.endings(products, is_stocked)
  for from in dropped {
    expect (found.leaving(from) - expected[from][products.size]).abs() < 1e-12
    for to in 0..products.size {
      if is_stocked[to] {
        expect (found.buying(from, to) - expected[from][to]).abs() < 1e-12
      }
    }
  }
}

test "shoppers end up where the model says" (
  count: Count,
  shape: Shape,
  seed: Int,
  block_size: BlockSize,
) {
  products = model.random_products(count, shape, seed)
  check_against_model(products, seed, model.chain_of(products, block_size))
}

test "so they do across several full-size blocks, tiles and bands" {
  products = model.random_products(190, each(Shape.all), 1)
  check_against_model(products, 2, model.chain_of(products))
}

// Each product sends 9 shoppers in 10 back and 1 on, so only the last is ever bought.
fn uphill_walk(length: Size) -> Destinations {
  var products: List<Item> = [model.product(1.0, 1.0, [(1, 1.0)])]
  for i in 1..length {
    products.push(model.product(1.0, 1.0, [(i - 1, 0.9), (i + 1, 0.1)]))
  }

  products.push(model.product(1.0, 1.0, []))

  var dropping = model.chain_of(products)
  for i in 0..length { dropping.drop_product(i * 7 % length) }
  dropping.into_destinations()
}

test "shoppers arrive even if it takes them 10^50 tries" {
  expect (uphill_walk(55).buying(0, 55) - 1.0).abs() < 1e-12
}

test "shoppers whose chance of arriving is too small for a float leave, and aren't lost" {
  expect (uphill_walk(400).leaving(0) - 1.0).abs() < 1e-12
}
