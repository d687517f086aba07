// The products that a store could stock. A product is known by its place in their list.
pub data Product {
  name: Text,
  demand: F64,  // shoppers whose first choice this is
  margin: F64,  // earned on each purchase
  is_protected: Bool = false,
}

// Every number is in range, and every product has a name of its own.
pub spec fn are_valid(products: [Product]) -> Bool {
  every at, product in products {
    0.0 <= product.demand <= 1e100
      and -1e100 <= product.margin <= 1e100
      and product.name.size > 0
      and every earlier in 0..at { products[earlier].name != product.name }
  }
}
