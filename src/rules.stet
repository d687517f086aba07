// The rules for shelves, in the owner's terms. Only claims use them. A range is given as a flag for
// each product.
import ./catalog { Product, Shelf }

pub spec data Choice { is_kept: List<Bool> }

pub spec fn is_on(products: [Product], is_kept: [Bool], shelf: Int, product: Int) -> Bool {
  products.get(product)?.shelf == shelf and is_kept.get(product) == true
}

pub spec fn on_shelf(products: [Product], is_kept: [Bool], shelf: Int) -> [Int] {
  range_list(0, products.size).filter(product => is_on(products, is_kept, shelf, product))
}

pub spec fn width_of(products: [Product], product: Int) -> Int {
  claim result >= 1

  if 0 <= product < products.size { products[product].width } else { 1 }
}

pub spec fn used(products: [Product], is_kept: [Bool], shelf: Int) -> Int {
  on_shelf(products, is_kept, shelf).sum(product => width_of(products, product))
}

pub spec fn keeps_protected(products: [Product], is_kept: [Bool], shelf: Int) -> Bool {
  every at in 0..products.size {
    if products[at].is_protected and products[at].shelf == shelf { is_kept.get(at) == true }
  }
}

// The range has the shelf's protected products and at least its least number, and fits its space.
pub spec fn meets(products: [Product], shelves: [Shelf], is_kept: [Bool], shelf: Int) -> Bool {
  0 <= shelf < shelves.size
    and keeps_protected(products, is_kept, shelf)
    and on_shelf(products, is_kept, shelf).size >= shelves[shelf].least
    and used(products, is_kept, shelf) <= shelves[shelf].space
}

pub spec fn is_chosen_from(is_kept: [Bool], is_stocked: [Bool]) -> Bool {
  is_kept.size == is_stocked.size and every at in 0..is_kept.size {
    if is_kept[at] { is_stocked[at] }
  }
}

pub spec fn can_be_met(
  products: [Product],
  shelves: [Shelf],
  is_stocked: [Bool],
  shelf: Int,
) -> Bool {
  opaque
  any choice: Choice {
    is_chosen_from(choice.is_kept, is_stocked) and meets(products, shelves, choice.is_kept, shelf)
  }
}

// No choice of the stocked products that includes this one meets its shelf.
pub spec fn is_too_wide(
  products: [Product],
  shelves: [Shelf],
  is_stocked: [Bool],
  product: Int,
) -> Bool {
  opaque
  0 <= product < products.size and is_stocked.get(product) == true and not any choice: Choice {
    is_chosen_from(choice.is_kept, is_stocked)
      and choice.is_kept.get(product) == true
      and meets(products, shelves, choice.is_kept, products[product].shelf)
  }
}

pub spec fn too_wide(products: [Product], shelves: [Shelf], is_stocked: [Bool]) -> [Int] {
  range_list(0, products.size).filter(each => is_too_wide(products, shelves, is_stocked, each))
}

pub spec fn fits_alone(products: [Product], shelves: [Shelf], product: Int) -> Bool {
  products.get(product) is some(item)
    and shelves.get(item.shelf) is some(shelf)
    and item.width <= shelf.space
}

// What a range can be chosen from.
pub spec fn available(products: [Product], withdrawn: [Int]) -> [Bool] {
  opaque

  claim result.size == products.size
  claim every at in 0..products.size { result[at] == not withdrawn.has(at) }

  range_list(0, products.size).map(at => not withdrawn.has(at))
}

pub spec fn is_optional(products: [Product], is_stocked: [Bool], product: Int) -> Bool {
  products.get(product)?.is_protected == false and is_stocked.get(product) == true
}

// The needed space that dropping a stocked, unprotected product would free, or 0 if it has to stay.
pub spec fn needed_space(
  products: [Product],
  shelves: [Shelf],
  is_stocked: [Bool],
  product: Int,
) -> Int {
  opaque
  if not (0 <= product < min(products.size, is_stocked.size)) { return 0 }
  shelf = products[product].shelf
  excess = used(products, is_stocked, shelf) - (shelves.get(shelf)?.space else 0)
  without = is_stocked.with_item_at(product, false)
  is_permitted = excess > 0 and can_be_met(products, shelves, without, shelf)
  if is_permitted { min(products[product].width, excess) } else { 0 }
}

pub proof fn filters_join(
  items: [Int],
  first: fn(Int) -> Bool,
  second: fn(Int) -> Bool,
  both: fn(Int) -> Bool,
) {
  require every item in items { both(item) == (first(item) and second(item)) }
  claim items.filter(first).filter(second) == items.filter(both)

  if items.size > 0 { filters_join(items[..items.size - 1], first, second, both) }
}
