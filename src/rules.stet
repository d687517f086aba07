// The rules that every plan follows, in the owner's terms. Only claims use them, and `plan.make`
// has the claims that it follows them. A capacity counts as one shelf of products that are 1 wide.
part proofs/rules

import ./catalog { Limit, Product, Shelf }
import ./ledger { Drop, times_dropped }
import ./range { Range }
import ./ranks { is_cheapest }

// ---- When there's a plan ----

// There's a plan just when every shelf can be met without the withdrawn products.
pub spec fn can_all_be_met(products: [Product], shelves: [Shelf], withdrawn: [Size]) -> Bool {
  every at in 0..shelves.size {
    can_be_met(products, shelves, available(products, withdrawn), at)
  }
}

// ---- The final range ----

// The range is within the limit, has every protected product, and accounts for all the others.
pub spec fn is_valid(range: Range, products: [Product], limit: Limit, forced: [Int]) -> Bool {
  (if limit is :capacity(capacity) {
    range.kept.size == min(capacity, products.size - forced.size)
  })
    and fits(range.kept, products, limit.as_shelves())
    and is_in_order(range.kept)
    and has_every_protected(range.kept, products)
    and lists_each_once(range.kept, range.drops, products.size)
}

// Every shelf is within its space, and has at least its least number.
pub spec fn fits(kept: [Size], products: [Product], shelves: [Shelf]) -> Bool {
  every at in 0..shelves.size {
    on_it = kept.filter(product => products.get(product)?.shelf == at)
    on_it.sum(product => width_of(products, product)) <= shelves[at].space
      and on_it.size >= shelves[at].least
  }
}

// Purchases and shares are matched to the kept products by their place in this order.
pub spec fn is_in_order(kept: [Size]) -> Bool {
  every at in 1..kept.size { kept[at - 1] < kept[at] }
}

spec fn has_every_protected(kept: [Size], products: [Product]) -> Bool {
  every i in 0..products.size {
    if products[i].is_protected { kept.has(i) }
  }
}

// Every product is either kept or dropped, once.
pub spec fn lists_each_once(kept: [Size], drops: [Drop], count: Int) -> Bool {
  kept.size + drops.size == count and every i in 0..count {
    kept.count(product => product == i) + drops.count(drop => drop.product == i) == 1
  }
}

// No shelf is left empty if one of its products that isn't withdrawn would fit on it.
pub spec fn wastes_no_shelf(
  kept: [Size],
  products: [Product],
  shelves: [Shelf],
  withdrawn: [Size],
) -> Bool {
  every at in 0..products.size {
    if available(products, withdrawn)[at] and fits_alone(products, shelves, at) {
      any other in kept { products.get(other)?.shelf == products[at].shelf }
    }
  }
}

// ---- The order of the drops ----

// The products that go whatever they cost: the withdrawn ones, and then those that are too wide.
pub spec fn forced_by(products: [Product], limit: Limit, withdrawn: [Int]) -> [Int] {
  match limit {
    :capacity(_) => withdrawn
    :shelves(shelves) => withdrawn + too_wide(products, shelves, available(products, withdrawn))
  }
}

// The forced products are the first drops, in order, and each later one is the cheapest that's
// permitted.
pub spec fn follows_the_rules(
  range: Range,
  products: [Product],
  shelves: [Shelf],
  forced: [Int],
) -> Bool {
  (count, left) = (forced.size, available(products, forced))
  count <= range.drops.size
    and range.drops[..count].map(drop => drop.product) == forced
    and drops_the_cheapest(range.drops[count..], products, left)
    and are_permitted(range.drops[count..], products, shelves, left)
}

// Any product that's dropped to make room goes after all those that are too wide.
pub spec fn makes_no_room_in_vain(
  drops: [Drop],
  products: [Product],
  shelves: [Shelf],
  withdrawn: [Size],
) -> Bool {
  left = available(products, withdrawn)
  every turn, drop in drops {
    if not withdrawn.has(drop.product) and not is_too_wide(products, shelves, left, drop.product) {
      every wide in 0..products.size {
        if is_too_wide(products, shelves, left, wide) { times_dropped(drops[..turn], wide) > 0 }
      }
    }
  }
}

// Each drop's cost for its needed space is no more than any permitted rival's, and none of those is
// NaN. A tie goes to the product that's listed first. Every unprotected product that's still
// stocked is one of the rivals.
pub spec fn drops_the_cheapest(drops: [Drop], products: [Product], is_stocked: [Bool]) -> Bool {
  every turn in 0..drops.size {
    is_cheapest(drops[turn].rank(), drops[turn].rivals, product => {
      is_optional(products, is_stocked, product) and times_dropped(drops[..turn], product) == 0
    })
  }
}

pub spec fn are_permitted(
  drops: [Drop],
  products: [Product],
  shelves: [Shelf],
  is_stocked: [Bool],
) -> Bool {
  every turn in 0..drops.size {
    is_permitted(drops[turn], products, shelves, left_after(is_stocked, drops[..turn]))
  }
}

// The rules permit the drop, and it and each of its rivals have the needed space that they give.
pub spec fn is_permitted(
  drop: Drop,
  products: [Product],
  shelves: [Shelf],
  is_stocked: [Bool],
) -> Bool {
  opaque
  is_optional(products, is_stocked, drop.product)
    and drop.needed > 0
    and drop.needed == needed_space(products, shelves, is_stocked, drop.product)
    and every rival in drop.rivals {
      if is_optional(products, is_stocked, rival.product) {
        rival.needed == needed_space(products, shelves, is_stocked, rival.product)
      }
    }
}

// The needed space that dropping a stocked, unprotected product would free, or 0 if it has to stay.
pub spec fn needed_space(
  products: [Product],
  shelves: [Shelf],
  is_stocked: [Bool],
  product: Int,
) -> Int {
  opaque
  if not (0 <= product < min(products.size, is_stocked.size)) { return 0 }
  shelf = products[product].shelf
  excess = used(products, is_stocked, shelf) - (shelves.get(shelf)?.space else 0)
  without = is_stocked.with_item_at(product, false)
  is_permitted = excess > 0 and can_be_met(products, shelves, without, shelf)
  if is_permitted { min(products[product].width, excess) } else { 0 }
}

// ---- Shelves ----

// A choice of products has a flag for each one in the catalog.
pub spec data Choice { is_kept: List<Bool> }

// The range has the shelf's protected products and at least its least number, and fits its space.
pub spec fn meets(products: [Product], shelves: [Shelf], is_kept: [Bool], shelf: Int) -> Bool {
  0 <= shelf < shelves.size
    and keeps_protected(products, is_kept, shelf)
    and on_shelf(products, is_kept, shelf).size >= shelves[shelf].least
    and used(products, is_kept, shelf) <= shelves[shelf].space
}

pub spec fn can_be_met(
  products: [Product],
  shelves: [Shelf],
  is_stocked: [Bool],
  shelf: Int,
) -> Bool {
  opaque
  any choice: Choice {
    is_chosen_from(choice.is_kept, is_stocked) and meets(products, shelves, choice.is_kept, shelf)
  }
}

// No choice of the stocked products that includes this one meets its shelf.
pub spec fn is_too_wide(
  products: [Product],
  shelves: [Shelf],
  is_stocked: [Bool],
  product: Int,
) -> Bool {
  opaque
  0 <= product < products.size and is_stocked.get(product) == true and not any choice: Choice {
    is_chosen_from(choice.is_kept, is_stocked)
      and choice.is_kept.get(product) == true
      and meets(products, shelves, choice.is_kept, products[product].shelf)
  }
}

pub spec fn too_wide(products: [Product], shelves: [Shelf], is_stocked: [Bool]) -> [Int] {
  range_list(0, products.size).filter(each => is_too_wide(products, shelves, is_stocked, each))
}

pub spec fn fits_alone(products: [Product], shelves: [Shelf], product: Int) -> Bool {
  products.get(product) is some(item)
    and shelves.get(item.shelf) is some(shelf)
    and item.width <= shelf.space
}

pub spec fn keeps_protected(products: [Product], is_kept: [Bool], shelf: Int) -> Bool {
  every at in 0..products.size {
    if products[at].is_protected and products[at].shelf == shelf { is_kept.get(at) == true }
  }
}

pub spec fn used(products: [Product], is_kept: [Bool], shelf: Int) -> Int {
  on_shelf(products, is_kept, shelf).sum(product => width_of(products, product))
}

pub spec fn on_shelf(products: [Product], is_kept: [Bool], shelf: Int) -> [Int] {
  range_list(0, products.size).filter(product => is_on(products, is_kept, shelf, product))
}

pub spec fn is_on(products: [Product], is_kept: [Bool], shelf: Int, product: Int) -> Bool {
  products.get(product)?.shelf == shelf and is_kept.get(product) == true
}

pub spec fn width_of(products: [Product], product: Int) -> Int {
  claim result >= 1

  if 0 <= product < products.size { products[product].width } else { 1 }
}

// ---- What's in stock ----

// What a range can be chosen from.
pub spec fn available(products: [Product], withdrawn: [Int]) -> [Bool] {
  opaque

  claim result.size == products.size
  claim every at in 0..products.size { result[at] == not withdrawn.has(at) }

  range_list(0, products.size).map(at => not withdrawn.has(at))
}

// What's still in stock after some drops.
pub spec fn left_after(is_stocked: [Bool], drops: [Drop]) -> [Bool] {
  opaque

  claim result.size == is_stocked.size
  claim every at in 0..is_stocked.size {
    result[at] == (is_stocked[at] and times_dropped(drops, at) == 0)
  }

  range_list(0, is_stocked.size)
    .map(at => is_stocked.get(at) == true and times_dropped(drops, at) == 0)
}

pub spec fn is_optional(products: [Product], is_stocked: [Bool], product: Int) -> Bool {
  products.get(product)?.is_protected == false and is_stocked.get(product) == true
}

pub spec fn is_chosen_from(is_kept: [Bool], is_stocked: [Bool]) -> Bool {
  is_kept.size == is_stocked.size and every at in 0..is_kept.size {
    if is_kept[at] { is_stocked[at] }
  }
}
