// Decides which products to drop.
must only panic explicitly

import ./catalog { Limit, Product }
import ./chain { Chain, are_droppable, has_lost }
import ./ledger { Drop, times_dropped, times_held }
import ./ranks { comes_first, has_rank }
import ./stock { Stock }

// The kept products are in the catalog's order, and the drops in the order that they were made.
pub data Range { kept: List<Size>, drops: List<Drop> }

pub data TooManyProtected { protected: Size, capacity: Size }

pub TooManyProtected is Shown {
  fn text(self) -> LogLine {
    "the capacity is {@capacity}, but the protected products need {@protected}"
  }
}

// Stocks every product, or fails if no range could meet the limit.
pub fn full_stock(products: [Product], limit: Limit) -> Stock {
  claim if limit is :capacity(capacity) {
    fails == (products.count(product => product.is_protected) > capacity)
  }

  if limit is :capacity(capacity) {
    protected = products.count(product => product.is_protected)
    if protected > capacity { fail TooManyProtected { protected, capacity } }
  }

  Stock(products, limit.as_shelves())
}

// Drops products from a new chain of `products`, one at a time, until the rest fit.
pub fn choose(products: [Product], limit: Limit, edit chain: Chain) -> Range {
  proved require are_droppable(chain.accounts, products)
  proved require identical(chain.stock, full_stock(products, limit))
  claim is_valid(result, products, limit)
  claim drops_the_cheapest(result.drops, products)

  var drops = List<Drop>()
  while chain.stock.is_overfull() {
    invariant has_lost(old chain.stock, chain.stock, drops)
    invariant every product: Size {
      times_held(chain.accounts, product) + times_dropped(drops, product)
        == times_held(old chain.accounts, product)
    }

    invariant drops_the_cheapest(drops, products)
    decreases chain.accounts.size

    drops.append(chain.drop_cheapest())
  }

  Range { kept: undropped(drops, products.size), drops }
}

// Those of the first `count` products that weren't dropped.
fn undropped(drops: [Drop], count: Size) -> List<Size> {
  proved require every product: Size { times_dropped(drops, product) <= Int(product < count) }
  claim lists_each_once(result, drops, count) and is_in_order(result)

  var is_kept = List.filled(count, true)
  for at, drop in drops {
    invariant is_kept.size == count and is_kept.count(flag => flag) == count - at
    invariant every product in 0..count {
      Int(is_kept[product]) + times_dropped(drops[..at], product) == 1
    }

    prove times_dropped(drops[..at], drop.product) < times_dropped(drops, drop.product)
    is_kept[drop.product] = false
  }

  var kept = List<Size>()
  for product, flag in is_kept {
    invariant kept.size == is_kept[..product].count(each => each)
    invariant is_in_order(kept) and every each in kept { each < product }

    // Each product so far is listed once if it's kept, and otherwise not at all.
    invariant every other in 0..count {
      kept.count(each => each == other) == Int(other < product and is_kept[other])
    }

    if flag { kept.push(product) }
  }

  kept
}

pub spec fn is_valid(range: Range, products: [Product], limit: Limit) -> Bool {
  (if limit is :capacity(capacity) { range.kept.size == min(capacity, products.size) })
    and is_in_order(range.kept)
    and keeps_protected(range.kept, products)
    and lists_each_once(range.kept, range.drops, products.size)
}

// Each drop's cost is no more than any of its rivals', and none of them is NaN. A tie goes to the
// product that's listed first. Every unprotected product that's still stocked is one of the rivals.
pub spec fn drops_the_cheapest(drops: [Drop], products: [Product]) -> Bool {
  every turn in 0..drops.size {
    comes_first(drops[turn].rank(), drops[turn].rivals) and every product in 0..products.size {
      if not products[product].is_protected and times_dropped(drops[..turn], product) == 0 {
        has_rank(drops[turn].rivals, product)
      }
    }
  }
}

// Purchases and shares are matched to the kept products by their place in this order.
spec fn is_in_order(kept: [Size]) -> Bool {
  every at in 1..kept.size { kept[at - 1] < kept[at] }
}

spec fn keeps_protected(kept: [Size], products: [Product]) -> Bool {
  every i in 0..products.size {
    if products[i].is_protected { kept.has(i) }
  }
}

spec fn lists_each_once(kept: [Size], drops: [Drop], count: Int) -> Bool {
  kept.size + drops.size == count and every i in 0..count {
    kept.count(product => product == i) + drops.count(drop => drop.product == i) == 1
  }
}
