import random
import ./convert
import ./model
import ./samples { ShelfCount }

type Count = Int where 0 <= it <= 14

test "the permitted drops are the model's, in any order, until every shelf fits" (
  count: Count,
  shelf_count: ShelfCount,
  seed: Int,
) {
  var products = samples.random_products(count, :loops, seed), rng = random.new(seed)
  var shelves = samples.shelve(edit products, shelf_count, seed)
  withdrawn = if each(false, true) { samples.random_withdrawals(products, seed) } else { [] }
  samples.allow_for(products, edit shelves, withdrawn)
  var stock = Stock(convert.catalog_of(products), shelves, withdrawn)
  expect stock.is_stocked == model.without(products, withdrawn)
  (fewest, most) = (stock.fewest_drops(), stock.most_drops())
  loop {
    spaces = model.needed_spaces(products, shelves, stock.is_stocked)
    for at, product in products {
      if stock.is_stocked[at] and not product.is_protected {
        expect stock.spot(at).needed == (spaces.get(at) else 0)
      }
    }

    expect stock.is_overfull() == not spaces.is_empty()
    if spaces.is_empty() { break }
    _ = stock.remove(spaces.keys()[rng.below(spaces.size)])
  }

  expect fewest <= stock.is_stocked.count(flag => not flag) - withdrawn.size <= most
  for at in 0..shelf_count {
    expect model.excess(products, shelves, stock.is_stocked, at) <= 0
  }
}

test "the shelf that's refused is the first that the model can't meet" (
  count: Count,
  shelf_count: ShelfCount,
  seed: Int,
) {
  var products = samples.random_products(count, :loops, seed), rng = random.new(seed)
  var shelves = samples.shelve(edit products, shelf_count, seed)
  for edit shelf in shelves {
    shelf.least += rng.below(2)
    shelf.space -= min(rng.below(4), shelf.space)
  }

  withdrawn = if each(false, true) { samples.random_withdrawals(products, seed) } else { [] }
  left = model.without(products, withdrawn)
  unmet = List
    .filled_by(shelf_count, at => at)
    .find_where(at => not model.can_be_met(products, shelves, left, at))
  _ = Stock(convert.catalog_of(products), shelves, withdrawn) catch e {
    expect unmet is some(at) and e.name == shelves[at].name
    return
  }

  expect unmet is none
}

fn bread_refusal(space: Size, least: Size, withdrawn: [Size] = []) -> Text {
  products = [
    Product { name: "Rolls", demand: 1.0, margin: 1.0, width: 12 },
    Product { name: "White loaf", demand: 1.0, margin: 1.0, is_protected: true, width: 14 },
    Product { name: "Rye", demand: 1.0, margin: 1.0, width: 7 },
  ]

  _ = Stock(products, [Shelf { name: "Bread", space, least }], withdrawn) catch e { return "{e}" }
  "accepted"
}

test bread_refusal {
  14, 1 => "accepted"
  13, 0 => "the shelf Bread has a space of 13, but its protected products need 14"
  21, 2 => "accepted"
  20, 2 => "the shelf Bread has a space of 20, but needs 21 to keep at least 2"
  33, 3 => "accepted"
  99, 4 => "the shelf Bread has to keep at least 4, but its products number 3"
}

test "a shelf can't be met if what's left after withdrawals is too few, or too wide" {
  expect bread_refusal(26, 2, [2]) == "accepted"
  expect bread_refusal(25, 2, [2])
    == "the shelf Bread has a space of 25, but needs 26 to keep at least 2, after withdrawing Rye"
  expect bread_refusal(99, 2, [2, 0])
    == "the shelf Bread has to keep at least 2, but its products number 1, after withdrawing Rye, Rolls"
}
