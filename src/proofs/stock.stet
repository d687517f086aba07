// Ties the stock's figures to the rules.
part of stock

spec fn widths(products: [Product], chosen: [Int]) -> Int {
  chosen.sum(product => width_of(products, product))
}

spec fn flagged(chosen: [Int], is_kept: [Bool]) -> [Int] {
  chosen.filter(product => is_kept.get(product) == true)
}

// A shelf's protected products, or its others.
spec fn members_of(products: [Product], shelf: Int, is_protected: Bool) -> [Int] {
  range_list(0, products.size).filter(at => is_member(products, shelf, is_protected, at))
}

spec fn is_member(products: [Product], shelf: Int, is_protected: Bool, at: Int) -> Bool {
  products.get(at)?.shelf == shelf and products.get(at)?.is_protected == is_protected
}

spec fn is_narrowest_first(products: [Product], chosen: [Int]) -> Bool {
  every later in 0..chosen.size {
    every earlier in 0..later {
      chosen[earlier] != chosen[later]
        and width_of(products, chosen[earlier]) <= width_of(products, chosen[later])
    }
  }
}

spec fn Bay.is_for(self, products: [Product], shelves: [Shelf], shelf: Int) -> Bool {
  opaque
  protected = members_of(products, shelf, true)
  0 <= shelf < shelves.size
    and is_permutation(@optional, members_of(products, shelf, false))
    and is_narrowest_first(products, @optional)
    and @room == shelves[shelf].space - widths(products, protected)
    and @wanted == max(shelves[shelf].least - protected.size, 0)
}

// The narrowest choice of `left` fits.
spec fn Bay.has_room(self, products: [Product], left: [Int]) -> Bool {
  @wanted <= left.size and widths(products, left[..@wanted]) <= @room
}

spec fn Bay.least_width(self, products: [Product], left: [Int]) -> Int {
  if @wanted == 0 {
    0
  } else {
    widths(products, left[..min(@wanted + 1, left.size)]) - @room
  }
}

spec fn Bay.most_width(self, products: [Product], left: [Int]) -> Int {
  @room - widths(products, left[..min(max(@wanted - 1, 0), left.size)])
}

spec fn Bay.stands_as(self, products: [Product], left: [Int], crowding: Crowding) -> Bool {
  @has_room(products, left)
    and crowding.excess == widths(products, left) - @room
    and crowding.min_width == @least_width(products, left)
}

proof fn optional_members(bay: Bay, products: [Product], shelves: [Shelf], shelf: Int) {
  require bay.is_for(products, shelves, shelf)
  claim 0 <= shelf < shelves.size and is_narrowest_first(products, bay.optional)
  claim every at in bay.optional {
    at < products.size and products[at].shelf == shelf and not products[at].is_protected
  }

  claim every at in 0..products.size {
    if products[at].shelf == shelf and not products[at].is_protected {
      any each in bay.optional { each == at }
    }
  }
}

spec fn is_sorted_by_width(products: [Product], chosen: [Int]) -> Bool {
  every later in 0..chosen.size {
    every earlier in 0..later {
      width_of(products, chosen[earlier]) <= width_of(products, chosen[later])
    }
  }
}

proof fn members_are_parted(products: [Product], shelf: Int, is_protected: Bool) {
  claim range_list(0, products.size)
      .filter(each => products.get(each)?.shelf == shelf)
      .filter(each => products.get(each)?.is_protected == is_protected)
    == members_of(products, shelf, is_protected)

  rules.filters_join(
    range_list(0, products.size),
    each => products.get(each)?.shelf == shelf,
    each => products.get(each)?.is_protected == is_protected,
    at => is_member(products, shelf, is_protected, at),
  )
}

proof fn in_order_when_sorted(products: [Product], shelf: Int, chosen: [Int]) {
  require is_permutation(chosen, members_of(products, shelf, false)),
    is_sorted_by_width(products, chosen)
  claim is_narrowest_first(products, chosen)
}

proof fn flagged_in_order(products: [Product], chosen: [Int], is_kept: [Bool]) {
  require is_narrowest_first(products, chosen)
  claim is_narrowest_first(products, flagged(chosen, is_kept))
}

proof fn counts_add_up(products: [Product], shelf: Int, is_kept: [Bool], count: Int) {
  require keeps_protected(products, is_kept, shelf), 0 <= count <= products.size

  spec all = range_list(0, count)
  claim all.count(at => rules.is_on(products, is_kept, shelf, at))
    == all.count(at => is_member(products, shelf, true, at))
      + flagged(all.filter(at => is_member(products, shelf, false, at)), is_kept).size

  if count > 0 { counts_add_up(products, shelf, is_kept, count - 1) }
}

proof fn flagged_twice(chosen: [Int], is_kept: [Bool], is_stocked: [Bool]) {
  require is_chosen_from(is_kept, is_stocked)
  claim flagged(flagged(chosen, is_stocked), is_kept) == flagged(chosen, is_kept)
}

// A range that keeps the protected products meets the shelf just when the rest meet the bay.
proof fn bay_stands_for_shelf(
  bay: Bay,
  products: [Product],
  shelves: [Shelf],
  shelf: Int,
  is_kept: [Bool],
) {
  require bay.is_for(products, shelves, shelf), keeps_protected(products, is_kept, shelf)
  claim 0 <= shelf < shelves.size
  claim used(products, is_kept, shelf) - shelves[shelf].space
    == widths(products, flagged(bay.optional, is_kept)) - bay.room
  claim (on_shelf(products, is_kept, shelf).size >= shelves[shelf].least)
    == (flagged(bay.optional, is_kept).size >= bay.wanted)

  others = members_of(products, shelf, false)
  protected = members_of(products, shelf, true)
  prove is_permutation(bay.optional, others)
  prove widths(products, flagged(bay.optional, is_kept))
    == widths(products, flagged(others, is_kept))
  prove used(products, is_kept, shelf)
    == widths(products, protected) + widths(products, flagged(others, is_kept))
  counts_add_up(products, shelf, is_kept, products.size)
}

// No choice of at least `count` products is narrower than the first `count`.
proof fn first_are_narrowest(products: [Product], left: [Int], is_kept: [Bool], count: Int) {
  require is_narrowest_first(products, left), 0 <= count <= flagged(left, is_kept).size
  claim count <= left.size
  claim widths(products, left[..count]) <= widths(products, flagged(left, is_kept))

  if count > 0 and left.last() is some(last) {
    rest = left[..left.size - 1]
    first_are_narrowest(products, rest, is_kept, count - Int(is_kept.get(last) == true))
  }
}

proof fn first_can_be_chosen(products: [Product], left: [Int], is_kept: [Bool], count: Int) {
  require 0 <= count <= left.size
  require every at in 0..left.size { (is_kept.get(left[at]) == true) == (at < count) }
  claim flagged(left, is_kept) == left[..count]
}

proof fn met_by_the_narrowest(
  bay: Bay,
  products: [Product],
  shelves: [Shelf],
  shelf: Int,
  is_stocked: [Bool],
) {
  require bay.is_for(products, shelves, shelf), keeps_protected(products, is_stocked, shelf)
  require is_stocked.size == products.size
  claim can_be_met(products, shelves, is_stocked, shelf)
    == bay.has_room(products, flagged(bay.optional, is_stocked))

  left = flagged(bay.optional, is_stocked)
  optional_members(bay, products, shelves, shelf)
  flagged_in_order(products, bay.optional, is_stocked)
  if bay.has_room(products, left) {
    is_kept = range_list(0, products.size).map(at => {
      is_stocked.get(at) == true and every later in bay.wanted..left.size { left[later] != at }
    })

    first_can_be_chosen(products, left, is_kept, bay.wanted)
    flagged_twice(bay.optional, is_kept, is_stocked)
    bay_stands_for_shelf(bay, products, shelves, shelf, is_kept)
  } else {
    prove every choice: Choice {
      if is_chosen_from(choice.is_kept, is_stocked)
          and meets(products, shelves, choice.is_kept, shelf) {
        false
      }
    } by {
      bay_stands_for_shelf(bay, products, shelves, shelf, choice.is_kept)
      first_are_narrowest(products, left, choice.is_kept, bay.wanted)
    }
  }
}

// On an overfull shelf, there's room without a product just when it has the least width.
proof fn room_without(bay: Bay, products: [Product], left: [Int], at: Int) {
  require is_narrowest_first(products, left), 0 <= at < left.size
  require bay.has_room(products, left), widths(products, left) > bay.room
  claim bay.has_room(products, left.without(at))
    == (width_of(products, left[at]) >= bay.least_width(products, left))

  count = bay.wanted
  prove widths(products, left[..count + 1])
    == widths(products, left[..count]) + width_of(products, left[count])

  // If it was in the narrowest choice, the next product takes its place.
  prove left.without(at)[..count]
    == if at < count { left[..count + 1].without(at) } else { left[..count] }
}

proof fn unflagging_removes(products: [Product], chosen: [Int], is_kept: [Bool], at: Int) {
  require is_narrowest_first(products, chosen), 0 <= at < flagged(chosen, is_kept).size

  spec left = flagged(chosen, is_kept)
  claim 0 <= left[at] < is_kept.size
  claim flagged(chosen, is_kept.with_item_at(left[at], false)) == left.without(at)

  without = is_kept.with_item_at(left[at], false)
  flagged_twice(chosen, without, is_kept)
}

// What dropping one of a shelf's optional products would do.
proof fn dropping(
  bay: Bay,
  products: [Product],
  shelves: [Shelf],
  is_stocked: [Bool],
  crowding: Crowding,
  product: Int,
) {
  require 0 <= product < products.size, is_stocked.size == products.size, is_stocked[product]
  require not products[product].is_protected, bay.is_for(products, shelves, products[product].shelf)
  require bay.stands_as(products, flagged(bay.optional, is_stocked), crowding), crowding.excess > 0

  spec after = flagged(bay.optional, is_stocked.with_item_at(product, false))
  claim bay.has_room(products, after) == (products[product].width >= crowding.min_width)
  claim widths(products, after) - bay.room == crowding.excess - products[product].width

  left = flagged(bay.optional, is_stocked)
  optional_members(bay, products, shelves, products[product].shelf)
  flagged_in_order(products, bay.optional, is_stocked)
  if left.find_where(each => each == product) is some(at) {
    unflagging_removes(products, bay.optional, is_stocked, at)
    room_without(bay, products, left, at)
  }
}

spec fn Bay.is_sound(
  self,
  products: [Product],
  shelves: [Shelf],
  is_stocked: [Bool],
  crowding: Crowding,
) -> Bool {
  opaque
  @is_for(products, shelves, crowding.shelf)
    and @stands_as(products, flagged(@optional, is_stocked), crowding)
}

proof fn others_are_unchanged(
  bay: Bay,
  products: [Product],
  shelves: [Shelf],
  is_stocked: [Bool],
  crowding: Crowding,
  product: Int,
) {
  require bay.is_sound(products, shelves, is_stocked, crowding)
  require 0 <= product < min(products.size, is_stocked.size),
    products[product].shelf != crowding.shelf
  claim bay.is_sound(products, shelves, is_stocked.with_item_at(product, false), crowding)

  optional_members(bay, products, shelves, crowding.shelf)
  prove flagged(bay.optional, is_stocked.with_item_at(product, false))
    == flagged(bay.optional, is_stocked)
}

// The widest product that's left on an overfull shelf can always go.
proof fn widest_can_go(
  bay: Bay,
  products: [Product],
  shelves: [Shelf],
  is_stocked: [Bool],
  crowding: Crowding,
) {
  require bay.is_sound(products, shelves, is_stocked, crowding), crowding.excess > 0
  claim any at in 0..products.size {
    is_stocked.get(at) == true
      and not products[at].is_protected
      and products[at].shelf == crowding.shelf
      and products[at].width >= crowding.min_width
  }

  left = flagged(bay.optional, is_stocked)
  optional_members(bay, products, shelves, crowding.shelf)
  flagged_in_order(products, bay.optional, is_stocked)
  prove left.without(left.size - 1)[..bay.wanted] == left[..bay.wanted]
  room_without(bay, products, left, left.size - 1)
  prove any each in bay.optional { each == left[left.size - 1] }
}

// The needed space that's counted for each product is the one in the rules.
pub proof fn needs_as_the_rules_say(stock: Stock, product: Size) {
  require stock.is_optional(product)
  claim stock.spot_of(product).needed
    == needed_space(stock.products, stock.shelves, stock.is_stocked, product)

  shelf = stock.products[product].shelf
  (bay, crowding) = (stock.bays[shelf], stock.crowding[shelf])
  bay_stands_for_shelf(bay, stock.products, stock.shelves, shelf, stock.is_stocked)
  if crowding.excess > 0 {
    dropping(bay, stock.products, stock.shelves, stock.is_stocked, crowding, product)
    met_by_the_narrowest(
      bay,
      stock.products,
      stock.shelves,
      shelf,
      stock.is_stocked.with_item_at(product, false),
    )
  }
}

// Planning never gets stuck.
pub proof fn some_drop_is_permitted(stock: Stock) {
  require stock.is_overfull()
  claim any product in 0..stock.products.size {
    stock.is_optional(product) and stock.spot_of(product).needed > 0
  }

  if stock.crowding.find_where(shelf => shelf.excess > 0) is some(at) {
    widest_can_go(
      stock.bays[at],
      stock.products,
      stock.shelves,
      stock.is_stocked,
      stock.crowding[at],
    )
  }
}

pub proof fn every_shelf_is_met(stock: Stock) {
  require not stock.is_overfull()
  claim every at in 0..stock.shelves.size {
    meets(stock.products, stock.shelves, stock.is_stocked, at)
  } by {
    prove stock.bays[at].is_sound(
      stock.products,
      stock.shelves,
      stock.is_stocked,
      stock.crowding[at],
    )
    bay_stands_for_shelf(stock.bays[at], stock.products, stock.shelves, at, stock.is_stocked)
  }
}

// A choice that has a product and meets its shelf has the narrowest beside it, or wider ones.
proof fn chosen_is_narrow_enough(
  bay: Bay,
  products: [Product],
  shelves: [Shelf],
  is_stocked: [Bool],
  is_kept: [Bool],
  product: Int,
) {
  require rules.is_optional(products, is_kept, product), is_chosen_from(is_kept, is_stocked)
  require bay.is_for(products, shelves, products[product].shelf)
  require meets(products, shelves, is_kept, products[product].shelf)
  claim products[product].width <= bay.most_width(products, flagged(bay.optional, is_stocked))

  others = is_kept.with_item_at(product, false)
  optional_members(bay, products, shelves, products[product].shelf)
  flagged_in_order(products, bay.optional, is_stocked)
  bay_stands_for_shelf(bay, products, shelves, products[product].shelf, is_kept)
  if flagged(bay.optional, is_kept).find_where(each => each == product) is some(at) {
    unflagging_removes(products, bay.optional, is_kept, at)
    flagged_twice(bay.optional, others, is_stocked)
    first_are_narrowest(products, flagged(bay.optional, is_stocked), others, max(bay.wanted - 1, 0))
  }
}

proof fn first_and_one_more_can_be_chosen(
  products: [Product],
  left: [Int],
  is_kept: [Bool],
  count: Int,
  extra: Int,
) {
  require 0 <= count <= extra < left.size
  require every at in 0..left.size {
    (is_kept.get(left[at]) == true) == (at < count or at == extra)
  }

  claim flagged(left, is_kept) == left[..count] + [left[extra]]

  first_can_be_chosen(products, left[..extra], is_kept, count)
  first_can_be_chosen(products, left[extra..], is_kept, 1)
}

// The narrowest meet the shelf together with any product that fits beside them.
proof fn narrow_enough_can_be_chosen(
  bay: Bay,
  products: [Product],
  shelves: [Shelf],
  is_stocked: [Bool],
  product: Int,
) {
  spec left = flagged(bay.optional, is_stocked)

  require rules.is_optional(products, is_stocked, product), is_stocked.size == products.size
  require bay.is_for(products, shelves, products[product].shelf), bay.has_room(products, left)
  require keeps_protected(products, is_stocked, products[product].shelf)
  require products[product].width <= bay.most_width(products, left)

  claim not is_too_wide(products, shelves, is_stocked, product)

  shelf = products[product].shelf
  count = max(bay.wanted - 1, 0)
  optional_members(bay, products, shelves, shelf)
  flagged_in_order(products, bay.optional, is_stocked)
  if left.find_where(each => each == product) is some(place) {
    // If it's one of the narrowest itself, the next makes up the number.
    extra = max(place, count)
    is_kept = range_list(0, products.size).map(at => {
      is_stocked.get(at) == true
        and every other in 0..left.size { other < count or other == extra or left[other] != at }
    })

    first_and_one_more_can_be_chosen(products, left, is_kept, count, extra)
    flagged_twice(bay.optional, is_kept, is_stocked)
    bay_stands_for_shelf(bay, products, shelves, shelf, is_kept)
    prove widths(products, left[..count + 1])
      == widths(products, left[..count]) + width_of(products, left[count])
    prove is_kept.get(product) == true
    prove meets(products, shelves, is_kept, shelf)
  }
}

proof fn too_wide_as_the_rules_say(stock: Stock, product: Int) {
  require 0 <= product < stock.products.size

  spec shelf = stock.products[product].shelf
  spec bay = stock.bays[shelf]
  spec most = bay.most_width(stock.products, flagged(bay.optional, stock.is_stocked))
  claim is_too_wide(stock.products, stock.shelves, stock.is_stocked, product)
    == (stock.is_optional(product) and stock.products[product].width > most)

  (products, shelves, is_stocked) = (stock.products[..], stock.shelves[..], stock.is_stocked[..])
  if products[product].is_protected {
    met_by_the_narrowest(bay, products, shelves, shelf, is_stocked)
  } else if products[product].width > most {
    prove every choice: Choice {
      if is_chosen_from(choice.is_kept, is_stocked)
          and choice.is_kept.get(product) == true
          and meets(products, shelves, choice.is_kept, shelf) {
        false
      }
    } by {
      chosen_is_narrow_enough(bay, products, shelves, is_stocked, choice.is_kept, product)
    }
  } else if is_stocked[product] {
    narrow_enough_can_be_chosen(bay, products, shelves, is_stocked, product)
  }
}

// `rest` is what's in stock, apart from the products that are too wide.
pub spec fn lacks_the_too_wide(stock: Stock, rest: [Bool]) -> Bool {
  rest.size == stock.products.size and every at in 0..rest.size {
    rest[at]
      == (stock.is_stocked.get(at) == true
        and not is_too_wide(stock.products, stock.shelves, stock.is_stocked, at))
  }
}

proof fn protected_are_not_too_wide(stock: Stock, rest: [Bool]) {
  require lacks_the_too_wide(stock, rest)
  claim every at in 0..stock.products.size {
    if stock.products[at].is_protected { rest[at] }
  } by {
    too_wide_as_the_rules_say(stock, at)
  }
}

// A choice that meets a shelf has none of its products that are too wide.
proof fn choice_is_still_there(
  products: [Product],
  shelves: [Shelf],
  left: [Bool],
  rest: [Bool],
  is_kept: [Bool],
  shelf: Int,
) {
  require left.size == products.size, rest.size == products.size
  require every at in 0..products.size {
    rest[at] == (left[at] and not is_too_wide(products, shelves, left, at))
  }

  require is_chosen_from(is_kept, left), meets(products, shelves, is_kept, shelf)
  claim can_be_met(products, shelves, rest, shelf)

  on_it = range_list(0, products.size).map(at => rules.is_on(products, is_kept, shelf, at))
  prove every at in 0..products.size {
    if on_it[at] { rest[at] }
  }

  prove on_shelf(products, on_it, shelf) == on_shelf(products, is_kept, shelf)
}

proof fn met_without_the_too_wide(stock: Stock, rest: [Bool], shelf: Int) {
  require lacks_the_too_wide(stock, rest), 0 <= shelf < stock.shelves.size

  spec bay = stock.bays[shelf]
  claim bay.is_for(stock.products, stock.shelves, shelf)
  claim bay.has_room(stock.products, flagged(bay.optional, rest))

  (products, shelves, left) = (stock.products[..], stock.shelves[..], stock.is_stocked[..])
  met_by_the_narrowest(bay, products, shelves, shelf, left)
  prove every choice: Choice {
    if is_chosen_from(choice.is_kept, left) and meets(products, shelves, choice.is_kept, shelf) {
      can_be_met(products, shelves, rest, shelf)
    }
  } by {
    choice_is_still_there(products, shelves, left, rest, choice.is_kept, shelf)
  }

  protected_are_not_too_wide(stock, rest)
  met_by_the_narrowest(bay, products, shelves, shelf, rest)
}
