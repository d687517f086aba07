// Checks the names that are given with --withdraw.
import ./catalog { Product, are_distinct }

pub type BadWithdrawal = unknown(Text) | repeated(Text)

pub BadWithdrawal is Shown {
  fn text(self) -> LogLine {
    match self {
      :unknown(name) => "there's no product called {name}"
      :repeated(name) => "the product {name} is named twice"
    }
  }
}

// Finds the products that are named for withdrawal, as a file's cells would name them.
pub fn find_withdrawn(names: [Text], products: [Product]) -> List<Size> {
  claim if succeeds {
    are_distinct(result, products) and are_named(result, names, products)
  }

  claim if fails {
    any at in 0..names.size {
      (every product in products { product.name != names[at].trim() })
        or any earlier in 0..at { names[earlier].trim() == names[at].trim() }
    }
  }

  if names.is_empty() { return [] }
  known = catalog.by_name(products)
  var withdrawn = List<Size>(), is_withdrawn = List.filled(products.size, false)
  for at, given in names {
    invariant are_named(withdrawn, names[..at], products) and is_withdrawn.size == products.size
    invariant every product: Size {
      withdrawn.count(each => each == product)
        == Int(product < products.size and is_withdrawn[product])
    }

    name = given.trim()
    product = known.get(name) else fail BadWithdrawal.unknown(name)
    if replace(edit is_withdrawn[product], true) { fail BadWithdrawal.repeated(name) }

    withdrawn.push(product)
  }

  withdrawn
}

pub spec fn are_named(listed: [Size], names: [Text], products: [Product]) -> Bool {
  listed.size == names.size
    and every at in 0..names.size { products.get(listed[at])?.name == names[at].trim() }
}
