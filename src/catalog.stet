// The products that a store could stock, and its shelves. Each is known by its place in their list.
pub const max_whole_number = 1_000_000_000

pub type Width = Int where 1 <= it <= max_whole_number

pub data Product {
  name: Text,
  demand: F64,  // shoppers whose first choice this is
  margin: F64,  // earned on each purchase
  is_protected: Bool = false,
  shelf: Size = 0,
  width: Width = 1,
}

pub data Shelf {
  name: Text,
  space: Size,
  least: Size = 0,  // the fewest products that it may keep
}

// What the range has to fit.
pub type Limit = capacity(Size) | shelves(List<Shelf>)

// A capacity is the space of one shelf, on which every product is 1 wide.
pub fn Limit.as_shelves(self) -> List<Shelf> {
  claim if self is :shelves(shelves) { result == shelves }

  match self {
    :capacity(space) => [Shelf { name: "", space }]
    :shelves(shelves) => shelves
  }
}

pub spec fn are_shelved(products: [Product], shelves: [Shelf]) -> Bool {
  every product in products { product.shelf < shelves.size }
}

pub spec fn Limit.suits(self, products: [Product]) -> Bool {
  match self {
    :capacity(_) => every product in products { product.shelf == 0 and product.width == 1 }
    :shelves(shelves) => are_shelved(products, shelves)
  }
}

// The list has nothing but products, and none of them twice.
pub spec fn are_distinct(listed: [Size], products: [Product]) -> Bool {
  every product: Size {
    listed.count(each => each == product) <= Int(product < products.size)
  }
}

pub spec fn are_unprotected(listed: [Size], products: [Product]) -> Bool {
  every product in listed { products.get(product)?.is_protected == false }
}

// Every number is in range, and every product has a name of its own.
pub spec fn are_valid(products: [Product]) -> Bool {
  every at, product in products {
    0.0 <= product.demand <= 1e100
      and -1e100 <= product.margin <= 1e100
      and product.name.size > 0
      and every earlier in 0..at { products[earlier].name != product.name }
  }
}

// No name has a line break in it.
pub spec fn have_unbroken_names(products: [Product]) -> Bool {
  every product in products { not product.name.has('\n') and not product.name.has('\r') }
}

pub fn by_name(products: [Product]) -> Map<Text, Size> {
  claim is_index(result, products)

  var known = Map<Text, Size>()
  for index, product in products { known[product.name] = index }
  known
}

pub spec fn is_index(known: Map<Text, Size>, products: [Product]) -> Bool {
  (every name, index in known { index < products.size and products[index].name == name })
    and every product in products { known.has(product.name) }
}
