// Decides which products to drop.
must only panic explicitly

part proofs/range

import ./catalog { Limit, Product, Shelf, are_distinct, are_unprotected }
import ./chain { Chain, has_lost }
import ./ledger { Drop, ForcedDrop, force, products_of, times_dropped, times_held }
import ./rules {
  are_permitted, available, can_all_be_met, can_be_met, drops_the_cheapest, fits, fits_alone,
  follows_the_rules, forced_by, is_in_order, is_too_wide, is_valid, left_after, lists_each_once,
  makes_no_room_in_vain, too_wide, wastes_no_shelf,
}
import ./stock { Stock, UnmetShelf, every_shelf_is_met }

// The kept products are in the catalog's order, and the drops in the order that they were made.
pub data Range { kept: List<Size>, drops: List<Drop> }

pub data ProtectedWithdrawal { name: Text }

pub ProtectedWithdrawal is Shown {
  fn text(self) -> LogLine { "the product {@name} is protected, so it can't be withdrawn" }
}

pub data TooManyProtected { protected: Size, capacity: Size }

pub TooManyProtected is Shown {
  fn text(self) -> LogLine {
    "the capacity is {@capacity}, but the protected products need {@protected}"
  }
}

// The drops that have to come first, in order, and a stock of all the other products.
pub data Start { forced: List<ForcedDrop>, stock: Stock }

// Takes out the withdrawn products, and then those that are too wide for what's left.
pub fn start(products: [Product], limit: Limit, withdrawn: [Size]) -> Start {
  proved require limit.suits(products) and are_distinct(withdrawn, products)
  claim fails == not can_all_be_met(products, limit.as_shelves(), withdrawn)
  claim if limit is :capacity(capacity) {
    fails
      == (products.count(product => product.is_protected) > capacity
        or not are_unprotected(withdrawn, products))
  }

  claim if succeeds {
    products_of(result.forced) == forced_by(products, limit, withdrawn)
  }

  claim if succeeds {
    are_distinct(products_of(result.forced), products)
      and are_unprotected(products_of(result.forced), products)
  }

  claim if succeeds {
    result.stock.has_all_but(products, limit.as_shelves(), products_of(result.forced))
  }

  var stock = available_stock(products, limit, withdrawn)
  if limit is :capacity(_) { return Start { forced: force(withdrawn, :withdrawn), stock } }
  wide = stock.remove_too_wide()
  proof too_wide_are_distinct(products, limit.as_shelves(), available(products, withdrawn), wide)
  proof distinct_lists_join(withdrawn, wide, products)
  forced = force(withdrawn, :withdrawn) + force(wide, :too_wide)
  proof forced_leave_the_rest(products, limit.as_shelves(), withdrawn, products_of(forced))
  Start { forced, stock }
}

// Stocks every product that isn't withdrawn, or fails if no range of those could meet the limit.
fn available_stock(products: [Product], limit: Limit, withdrawn: [Size]) -> Stock {
  proved require limit.suits(products) and are_distinct(withdrawn, products)
  claim fails == not can_all_be_met(products, limit.as_shelves(), withdrawn)
  claim if succeeds { result.has_all_but(products, limit.as_shelves(), withdrawn) }
  claim if succeeds { are_unprotected(withdrawn, products) }
  claim if limit is :capacity(capacity) and are_unprotected(withdrawn, products) {
    fails == (products.count(product => product.is_protected) > capacity)
  }

  if withdrawn.first_where(product => products[product].is_protected) is some(product) {
    proof protected_cant_be_left_out(
      products,
      limit.as_shelves(),
      available(products, withdrawn),
      product,
    )
    fail ProtectedWithdrawal { name: products[product].name }
  }

  if limit is :capacity(capacity) {
    protected = products.count(product => product.is_protected)
    proof capacity_can_be_met(products, limit.as_shelves(), withdrawn)
    if protected > capacity { fail TooManyProtected { protected, capacity } }
  }

  Stock(products, limit.as_shelves(), withdrawn)
}

// Makes the forced drops of a new chain of `products`, and then others until the rest fit.
pub fn choose(products: [Product], limit: Limit, edit chain: Chain) -> Range {
  spec forced = products_of((old chain).forced)

  proved require limit.suits(products)
  proved require chain.stock.has_all_but(products, limit.as_shelves(), forced)
  claim is_valid(result, products, limit, forced)
  claim follows_the_rules(result, products, limit.as_shelves(), forced)
  claim keeps_the_rest(result, products, limit.as_shelves(), forced)

  spec first = chain.stock.is_stocked
  spec shelves = chain.stock.shelves
  var given = List<Drop>()
  while not chain.forced.is_empty() {
    // Each forced drop has either been made or is still to come, and their order is kept.
    invariant given.map(drop => drop.product) + products_of(chain.forced) == forced
    decreases chain.forced.size

    given.append(chain.drop_forced())
  }

  chosen = drop_until_it_fits(edit chain)
  spec later = chosen
  proof undropped_are_left(given, chosen, products, forced)
  drops = given + chosen
  kept = undropped(drops, products.size)
  proof every_shelf_is_met(chain.stock)
  proof flags_give_the_range(kept, chain.stock.is_stocked, products, shelves)
  prove if limit is :capacity(capacity) { kept.size == min(capacity, kept.size + later.size) } by {
    capacity_is_filled(kept, later, products, shelves, first)
  }

  Range { kept, drops }
}

fn drop_until_it_fits(edit chain: Chain) -> List<Drop> {
  spec first = (old chain).stock

  proved require chain.forced.is_empty()
  claim has_lost(first, chain.stock, result) and not chain.stock.is_overfull()
  claim drops_the_cheapest(result, first.products, first.is_stocked)
  claim are_permitted(result, first.products, first.shelves, first.is_stocked)
  claim every product: Size {
    times_dropped(result, product) <= Int(first.is_optional(product))
  }

  var drops = List<Drop>()
  while chain.stock.is_overfull() {
    invariant has_lost(first, chain.stock, drops) and chain.forced.is_empty()
    invariant every product: Size {
      times_held(chain.accounts, product) + times_dropped(drops, product)
        == times_held(old chain.accounts, product)
    }

    invariant drops_the_cheapest(drops, first.products, first.is_stocked)
    invariant are_permitted(drops, first.products, first.shelves, first.is_stocked)
    decreases chain.accounts.size

    batch = chain.drop_cheapest()
    proof batches_join(drops, batch, first.products, first.shelves, first.is_stocked)
    drops.append(batch)
  }

  drops
}

// Those of the first `count` products that weren't dropped.
fn undropped(drops: [Drop], count: Size) -> List<Size> {
  proved require every product: Size { times_dropped(drops, product) <= Int(product < count) }
  claim lists_each_once(result, drops, count) and is_in_order(result)
  claim result == range_list(0, count).filter(product => times_dropped(drops, product) == 0)

  var is_kept = List.filled(count, true)
  for at, drop in drops {
    invariant is_kept.size == count and is_kept.count(flag => flag) == count - at
    invariant every product in 0..count {
      Int(is_kept[product]) + times_dropped(drops[..at], product) == 1
    }

    prove times_dropped(drops[..at], drop.product) < times_dropped(drops, drop.product)
    is_kept[drop.product] = false
  }

  var kept = List<Size>()
  for product, flag in is_kept {
    invariant kept.size == is_kept[..product].count(each => each)

    // Each product so far is listed once if it's kept, and otherwise not at all.
    invariant every other in 0..count {
      kept.count(each => each == other) == Int(other < product and is_kept[other])
    }

    if flag { kept.push(product) }
  }

  kept
}
