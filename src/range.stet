// Decides which products to drop. The claims here hold whatever costs the chain comes up with.
import ./catalog { Product }
import ./chain { Chain }

pub data Drop { product: Size, cost: F64 }

// The kept products are in the catalog's order, and the drops in the order that they were made.
pub data Range { kept: List<Size>, drops: List<Drop> }

pub data TooManyProtected { protected: Size, capacity: Size }

pub TooManyProtected is Shown {
  fn text(self) -> LogLine {
    "the capacity is {@capacity}, but the protected products need {@protected}"
  }
}

// Drops products from a new chain of `products`, one at a time, until the rest fit the shelf.
pub fn choose(products: [Product], capacity: Size, edit chain: Chain) -> Range {
  claim fails == (products.count(product => product.is_protected) > capacity)
  claim if succeeds { is_valid(result, products, capacity) }

  protected = products.count(product => product.is_protected)
  if protected > capacity { fail TooManyProtected { protected, capacity } }

  var kept: List<Size> = List.filled_by(products.size, product => product), drops = List<Drop>()
  while kept.size > capacity {
    invariant kept.size >= min(capacity, products.size)

    at = cheapest(kept, products, chain.costs) else panic("the protected products alone would fit")
    product = kept.remove(at)
    drops.push(Drop { product, cost: chain.costs[product] })
    chain.drop_product(product)
  }

  Range { kept, drops }
}

// Returns the place in `kept` of the unprotected product that costs least, or the first of several.
fn cheapest(kept: [Size], products: [Product], costs: [F64]) -> Size? {
  require costs.size == products.size
  proved require every product in kept { product < products.size }
  claim (result is none) == every product in kept { products[product].is_protected }
  claim if result is some(at) { at < kept.size and not products[kept[at]].is_protected }
  claim if result is some(at) {
    every other in kept {
      products[other].is_protected or not (costs[other] < costs[kept[at]])
    }
  }

  var best: Size? = none, least = 0.0
  for at, product in kept {
    invariant if best is some(place) { place < at and identical(least, costs[kept[place]]) }

    if (best is none or costs[product] < least) and not products[product].is_protected {
      best = at
      least = costs[product]
    }
  }

  best
}

pub spec fn is_valid(range: Range, products: [Product], capacity: Int) -> Bool {
  range.kept.size == min(capacity, products.size)
    and keeps_protected(range.kept, products)
    and lists_each_once(range.kept, range.drops, products.size)
}

spec fn keeps_protected(kept: [Size], products: [Product]) -> Bool {
  every i in 0..products.size {
    if products[i].is_protected { kept.has(i) }
  }
}

spec fn lists_each_once(kept: [Size], drops: [Drop], count: Int) -> Bool {
  kept.size + drops.size == count and every i in 0..count {
    kept.count(product => product == i) + drops.count(drop => drop.product == i) == 1
  }
}
