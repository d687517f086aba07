// Lemmas for the range's claims.
part of range

// The kept products are what the drops left, and they meet every shelf.
pub spec fn keeps_the_rest(
  range: Range,
  products: [Product],
  shelves: [Shelf],
  forced: [Size],
) -> Bool {
  if forced.size > range.drops.size { return false }
  rest = left_after(available(products, forced), range.drops[forced.size..])
  range.kept == range_list(0, products.size).filter(product => rest.get(product) == true)
    and every at in 0..shelves.size { rules.meets(products, shelves, rest, at) }
}

proof fn batches_join(
  drops: [Drop],
  batch: [Drop],
  products: [Product],
  shelves: [Shelf],
  first: [Bool],
) {
  require are_permitted(drops, products, shelves, first)
  require are_permitted(batch, products, shelves, left_after(first, drops))
  claim are_permitted(drops + batch, products, shelves, first)
  claim left_after(left_after(first, drops), batch) == left_after(first, drops + batch)
}

proof fn flags_give_the_range(kept: [Size], left: [Bool], products: [Product], shelves: [Shelf]) {
  require kept == range_list(0, products.size).filter(product => left.get(product) == true)
  require every at in 0..shelves.size { rules.meets(products, shelves, left, at) }

  claim fits(kept, products, shelves)

  prove every at in 0..shelves.size {
    kept.filter(product => products.get(product)?.shelf == at) == rules.on_shelf(products, left, at)
  } by {
    rules.filters_join(
      range_list(0, products.size),
      product => left.get(product) == true,
      product => products.get(product)?.shelf == at,
      product => rules.is_on(products, left, at, product),
    )
  }
}

spec fn is_capacity(products: [Product], shelves: [Shelf]) -> Bool {
  shelves.size == 1
    and shelves[0].least == 0
    and every product in products { product.shelf == 0 and product.width == 1 }
}

proof fn used_is_a_count(products: [Product], shelves: [Shelf], is_kept: [Bool]) {
  require is_capacity(products, shelves), is_kept.size == products.size
  claim rules.used(products, is_kept, 0) == is_kept.count(flag => flag)
}

proof fn capacity_can_be_met(products: [Product], shelves: [Shelf], withdrawn: [Size]) {
  require is_capacity(products, shelves), are_unprotected(withdrawn, products)

  spec protected = products.count(product => product.is_protected)
  claim can_be_met(products, shelves, available(products, withdrawn), 0)
    == (protected <= shelves[0].space)

  if protected <= shelves[0].space {
    is_kept = products.map(product => product.is_protected)
    used_is_a_count(products, shelves, is_kept)
  }
}

// The last drop was permitted, so the range didn't fit before it.
proof fn capacity_is_filled(
  kept: [Size],
  drops: [Drop],
  products: [Product],
  shelves: [Shelf],
  first: [Bool],
) {
  spec left = left_after(first, drops)

  require is_capacity(products, shelves), are_permitted(drops, products, shelves, first)
  require kept == range_list(0, products.size).filter(product => left.get(product) == true)
  require first.size == products.size, rules.meets(products, shelves, left, 0)

  claim kept.size == min(shelves[0].space, kept.size + drops.size)

  used_is_a_count(products, shelves, left)
  prove kept.size == left.count(flag => flag)
  if drops.last() is some(last) {
    before = left_after(first, drops[..drops.size - 1])
    prove rules.is_optional(products, before, last.product)
      and rules.needed_space(products, shelves, before, last.product) > 0
    used_is_a_count(products, shelves, before)
    prove left == before.with_item_at(last.product, false)
  }
}

proof fn protected_cant_be_left_out(
  products: [Product],
  shelves: [Shelf],
  is_stocked: [Bool],
  product: Int,
) {
  require products.get(product)?.is_protected == true, is_stocked.get(product) == false
  claim not can_be_met(products, shelves, is_stocked, products[product].shelf)
}

proof fn undropped_are_left(given: [Drop], chosen: [Drop], products: [Product], forced: [Size]) {
  require given.map(drop => drop.product) == forced

  spec left = left_after(available(products, forced), chosen)
  claim range_list(0, products.size).filter(product => times_dropped(given + chosen, product) == 0)
    == range_list(0, products.size).filter(product => left.get(product) == true)

  prove every product in 0..products.size {
    (times_dropped(given, product) > 0) == forced.has(product)
  }
}

proof fn forced_leave_the_rest(
  products: [Product],
  shelves: [Shelf],
  withdrawn: [Size],
  forced: [Size],
) {
  spec left = available(products, withdrawn)

  require forced == withdrawn + too_wide(products, shelves, left)

  claim every at in 0..products.size {
    available(products, forced)[at] == (left[at] and not is_too_wide(products, shelves, left, at))
  }
}

proof fn distinct_lists_join(first: [Size], second: [Size], products: [Product]) {
  require are_distinct(first, products), are_distinct(second, products)
  require every product in second { not first.has(product) }
  claim are_distinct(first + second, products)
}

proof fn too_wide_are_distinct(products: [Product], shelves: [Shelf], left: [Bool], wide: [Size]) {
  require wide == too_wide(products, shelves, left)
  claim are_distinct(wide, products)
  claim every product in wide { left.get(product) == true }
}

spec fn has_any(products: [Product], is_stocked: [Bool], shelf: Int) -> Bool {
  any at in 0..products.size { rules.is_on(products, is_stocked, shelf, at) }
}

// A shelf that's overfull, though a product fits it alone, has another.
proof fn last_product_stays(drop: Drop, products: [Product], shelves: [Shelf], is_stocked: [Bool]) {
  require rules.is_permitted(drop, products, shelves, is_stocked),
    fits_alone(products, shelves, drop.product)
  claim any at in 0..products.size {
    at != drop.product and rules.is_on(products, is_stocked, products[drop.product].shelf, at)
  }

  shelf = products[drop.product].shelf
  on_it = rules.on_shelf(products, is_stocked, shelf)
  prove rules.used(products, is_stocked, shelf) > shelves[shelf].space
  if on_it.size > 1 { prove on_it[0] != on_it[1] } else { prove on_it[0] != drop.product }
}

proof fn shelf_is_never_emptied(
  drops: [Drop],
  products: [Product],
  shelves: [Shelf],
  first: [Bool],
  shelf: Int,
  count: Int,
) {
  require are_permitted(drops, products, shelves, first), 0 <= count <= drops.size
  require first.size == products.size, has_any(products, first, shelf)
  require every at in 0..products.size {
    if first[at] { fits_alone(products, shelves, at) }
  }

  claim has_any(products, left_after(first, drops[..count]), shelf)

  if count > 0 {
    shelf_is_never_emptied(drops, products, shelves, first, shelf, count - 1)
    before = left_after(first, drops[..count - 1])
    last_product_stays(drops[count - 1], products, shelves, before)
  }
}

proof fn fits_unless_too_wide(products: [Product], shelves: [Shelf], left: [Bool], product: Int) {
  require 0 <= product < products.size, left.get(product) == true
  require not is_too_wide(products, shelves, left, product)
  claim fits_alone(products, shelves, product)

  shelf = products[product].shelf
  prove every choice: rules.Choice {
    if choice.is_kept.get(product) == true {
      products[product].width <= rules.used(products, choice.is_kept, shelf)
    }
  } by {
    prove rules.on_shelf(products, choice.is_kept, shelf).has(product)
  }
}

// If a shelf is met with nothing on it, it's met by any one product that fits.
proof fn one_is_enough(
  products: [Product],
  shelves: [Shelf],
  left: [Bool],
  is_kept: [Bool],
  product: Int,
) {
  require fits_alone(products, shelves, product), left.size == products.size, left[product]
  require rules.meets(products, shelves, is_kept, products[product].shelf)
  require not has_any(products, is_kept, products[product].shelf)
  claim not is_too_wide(products, shelves, left, product)

  shelf = products[product].shelf
  alone = range_list(0, products.size).map(at => at == product)
  prove rules.on_shelf(products, is_kept, shelf).size == 0
  prove rules.on_shelf(products, alone, shelf) == [product]
  prove rules.is_chosen_from(alone, left) and rules.meets(products, shelves, alone, shelf)
}

// Whatever isn't too wide fits its shelf alone, so the last of those is never dropped.
pub proof fn no_shelf_is_wasted(
  range: Range,
  products: [Product],
  shelves: [Shelf],
  withdrawn: [Size],
  forced: [Size],
) {
  spec left = available(products, withdrawn)

  require forced == withdrawn + too_wide(products, shelves, left)
  require follows_the_rules(range, products, shelves, forced),
    keeps_the_rest(range, products, shelves, forced)

  claim wastes_no_shelf(range.kept, products, shelves, withdrawn)

  first = available(products, forced)
  later = range.drops[forced.size..]
  rest = left_after(first, later)
  forced_leave_the_rest(products, shelves, withdrawn, forced)
  prove every at in 0..products.size {
    if first[at] { fits_alone(products, shelves, at) }
  } by {
    fits_unless_too_wide(products, shelves, left, at)
  }

  prove every at in 0..products.size {
    if left[at] and fits_alone(products, shelves, at) {
      has_any(products, rest, products[at].shelf)
    }
  } by {
    if not has_any(products, rest, products[at].shelf) {
      one_is_enough(products, shelves, left, rest, at)
      prove rules.is_on(products, first, products[at].shelf, at)
      shelf_is_never_emptied(later, products, shelves, first, products[at].shelf, later.size)
    }
  }

  prove every at in 0..products.size {
    if rest[at] { range.kept.has(at) }
  }
}

pub proof fn no_room_is_made_in_vain(
  range: Range,
  products: [Product],
  shelves: [Shelf],
  withdrawn: [Size],
  forced: [Size],
) {
  spec left = available(products, withdrawn)

  require forced == withdrawn + too_wide(products, shelves, left)
  require follows_the_rules(range, products, shelves, forced)

  claim makes_no_room_in_vain(range.drops, products, shelves, withdrawn)

  given = range.drops[..forced.size]

  prove every wide in 0..products.size {
    if is_too_wide(products, shelves, left, wide) { times_dropped(given, wide) > 0 }
  }
}
