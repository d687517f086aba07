// Draws catalogs, shelves and withdrawals, to try on both the planner and the model.
import random
import ./catalog { Shelf }
import ./model { Item, Substitute }

// `links` is how many substitutes are drawn for each product, and `loyal` is the share of products
// whose shoppers never leave, which makes for closed loops.
pub table Shape | links: Int | loyal: F64 {
  loops         | 1          | 0.8
  sparse        | 3          | 0.3
  dense         | 200        | 0.3
}

// Small whole numbers give plenty of ties, zero demands, and zero or negative margins.
pub fn random_products(count: Size, shape: Shape, seed: Int) -> List<Item> {
  var rng = random.new(seed), products = List<Item>()
  for i in 0..count {
    switch_chance = if rng.chance(shape.loyal) { 1.0 } else { rng.float() }
    var chances = Map<Size, F64>()
    for _ in 0..shape.links {
      other = rng.below(count)
      if other != i {
        chances.get_or_insert(other, 0.0) += switch_chance / F64(shape.links)
      }
    }

    products.push(Item {
      name: "p{i}",
      demand: F64(rng.below(10)),
      margin: F64(rng.below(8) - 1),
      is_protected: rng.chance(0.15),
      substitutes: chances.map((product, chance) => Substitute { product, chance }),
    })
  }

  products
}

pub fn extreme_products(count: Size, shape: Shape, seed: Int) -> List<Item> {
  var rng = random.new(seed), products = random_products(count, shape, seed)
  amounts = [0.0, 5e-324, 1e-200, 1.0, 1e100]
  scales = [1.0, 1.0, 1.0, 1e-17, 1e-100, 1e-310]
  for edit product in products {
    product.demand = amounts[rng.below(amounts.size)]
    product.margin = product.margin.sign() * amounts[rng.below(amounts.size)]
    for edit substitute in product.substitutes {
      substitute.chance *= scales[rng.below(scales.size)]
    }
  }

  products
}

pub type ShelfCount = Int where 1 <= it <= 4

// Gives each product a shelf and a width, and returns shelves that can be met, often only just.
pub fn shelve(edit products: List<Item>, count: Size, seed: Int) -> List<Shelf> {
  var rng = random.new(seed ^ 1)
  widest = [2, 9, 40, 1_000_000_000][rng.below(4)]
  var shelves = List.filled_by(count, at => Shelf { name: "s{at}", space: rng.below(3) })
  kept_shares = List.filled_by(count, _ => rng.float().powi(2))
  for edit product in products {
    product.shelf = rng.below(count)
    product.width = rng.between(1, widest)
    if product.is_protected or rng.chance(kept_shares[product.shelf]) {
      shelves[product.shelf].space += product.width
      shelves[product.shelf].least += Int(rng.chance(0.9))
    }
  }

  shelves
}

// Some of the unprotected products, in any order. It may be none of them, or all.
pub fn random_withdrawals(products: [Item], seed: Int) -> List<Size> {
  var rng = random.new(seed ^ 2)
  share = [0.1, 0.2, 0.5, 1.0][rng.below(4)]
  all: List<Size> = List.filled_by(products.size, i => i)
  var withdrawn = all.filter(i => not products[i].is_protected and rng.chance(share))
  rng.shuffle(edit withdrawn)
  withdrawn
}

// Lowers each shelf's least number until it can be met without the withdrawn products.
pub fn allow_for(products: [Item], edit shelves: List<Shelf>, withdrawn: [Size]) {
  is_stocked = model.without(products, withdrawn)
  for at in 0..shelves.size {
    while not model.can_be_met(products, shelves, is_stocked, at) { shelves[at].least -= 1 }
  }
}
