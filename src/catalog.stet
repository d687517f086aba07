// The products that a store could stock. A product is known by its place in their list.
pub data Product {
  name: Text,
  demand: F64,  // shoppers whose first choice this is
  margin: F64,  // earned on each purchase
  is_protected: Bool = false,
}
