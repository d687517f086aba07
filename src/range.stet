// Decides which products to drop. The claims here hold whatever the chain comes up with.
import ./catalog { Product }
import ./chain { Chain }

pub data Drop { product: Size, cost: F64 }

// The kept products are in the catalog's order, and the drops in the order that they were made.
pub data Range { kept: List<Size>, drops: List<Drop> }

pub data TooManyProtected { protected: Size, capacity: Size }

pub TooManyProtected is Shown {
  fn text(self) -> LogLine {
    "the capacity is {@capacity}, but the protected products need {@protected}"
  }
}

// How many products have to go.
pub fn drops_needed(products: [Product], capacity: Size) -> Size {
  claim fails == (products.count(product => product.is_protected) > capacity)
  claim if succeeds { result == products.size - min(capacity, products.size) }

  protected = products.count(product => product.is_protected)
  if protected > capacity { fail TooManyProtected { protected, capacity } }
  max(products.size - capacity, 0)
}

// Drops products from a new chain of `products`, one at a time, until the rest fit the shelf.
pub fn choose(products: [Product], capacity: Size, edit chain: Chain) -> Range {
  claim is_valid(result, products, capacity)

  var kept: List<Size> = List.filled_by(products.size, product => product), drops = List<Drop>()
  while kept.size > capacity {
    for next in chain.drop_cheapest() {
      at = kept.partition_point(product => product < next.product)
      product = kept.remove(at)
      if product != next.product or products[product].is_protected or kept.size < capacity {
        panic("the chain made a drop that isn't permitted")
      }

      drops.push(Drop { product, cost: next.cost })
    }
  }

  Range { kept, drops }
}

pub spec fn is_valid(range: Range, products: [Product], capacity: Int) -> Bool {
  range.kept.size == min(capacity, products.size)
    and keeps_protected(range.kept, products)
    and lists_each_once(range.kept, range.drops, products.size)
}

spec fn keeps_protected(kept: [Size], products: [Product]) -> Bool {
  every i in 0..products.size {
    if products[i].is_protected { kept.has(i) }
  }
}

spec fn lists_each_once(kept: [Size], drops: [Drop], count: Int) -> Bool {
  kept.size + drops.size == count and every i in 0..count {
    kept.count(product => product == i) + drops.count(drop => drop.product == i) == 1
  }
}
