// Builds the planner's own types from the model's items, so that tests can compare the two.
import ./catalog { Product, Shelf }
import ./chain { Blocking, Chain }
import ./chances { Chances, Link }
import ./model { Item }
import ./stock { Stock }

pub fn catalog_of(items: [Item]) -> List<Product> {
  items.map(item => Product {
    name: item.name,
    demand: item.demand,
    margin: item.margin,
    is_protected: item.is_protected,
    shelf: item.shelf,
    width: item.width,
  })
}

pub fn chain_of(items: [Item], drops: Size, blocking: Blocking = Blocking {}) -> Chain {
  Chain(stock_of(items, drops), chances_of(items), blocking)
}

// A stock from which `drops` products have to go.
pub fn stock_of(items: [Item], drops: Size) -> Stock {
  Stock(catalog_of(items), [Shelf { name: "only", space: items.size - drops }])
}

// Small enough that a few products take every path.
pub data SmallBlocking {
  batch_size: Int where 1 <= it <= 6,
  block_size: Int where 1 <= it <= 6,
  early_drops: Int where 0 <= it <= 24,
}

pub fn SmallBlocking.blocking(self) -> Blocking {
  Blocking { batch_size: @batch_size, block_size: @block_size, early_drops: Size(@early_drops) }
}

// A product's chance of going to each of the states.
pub fn row_of(table: Chances, product: Size, states: Size) -> List<F64> {
  var row = List.filled(states, 0.0)
  table.each_link(product, link => { row[link.state] = link.chance })
  row
}

pub fn chances_of(items: [Item]) -> Chances {
  Chances.of_lists(items.map(item => {
    item.substitutes.map(to => Link { state: to.product, chance: to.chance })
  }))
}
