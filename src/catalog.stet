// The products that a store could stock, and what their shoppers do when they're missing.
import math

// A product is known by its place in the list of products.
pub data Substitute { product: Size, chance: F64 }

pub data Product {
  name: Text,
  demand: F64,  // shoppers whose first choice this is
  margin: F64,  // earned on each purchase
  is_protected: Bool = false,
  substitutes: List<Substitute> = [],  // other products, each listed at most once
}

// The chance that a shopper who misses this product tries another.
pub fn Product.switch_chance(self) -> F64 {
  math.exact_sum(@substitutes.map(substitute => substitute.chance))
}

// Decimals that add up to 1 may fall just short of it as floats, and then nobody leaves.
pub fn Product.leave_chance(self) -> F64 {
  rest = 1.0 - @switch_chance()
  if rest > F64.epsilon() { rest } else { 0.0 }
}
