// The tests in this folder run the real main on a simulated machine. These are their helpers.
import server/scenarios { CommandResult, write_file }
import ../main

// What's in p.csv, s.csv and, if there is one, h.csv.
pub data Store { products: Text, substitutes: Text = "from,to,chance\n", shelves: Text? = none }

// Takes the rows of two files, below their headers.
pub fn plain_store(products: Str, substitutes: Str) -> Store {
  Store {
    products: "name,demand,margin,protected\n{products}",
    substitutes: "from,to,chance\n{substitutes}",
  }
}

// Takes the rows of three files, below their headers.
pub fn shelved_store(products: Str, substitutes: Str, shelves: Str) -> Store {
  Store {
    products: "name,demand,margin,protected,shelf,width\n{products}",
    substitutes: "from,to,chance\n{substitutes}",
    shelves: "shelf,space,least\n{shelves}",
  }
}

// Runs the scene on a machine that has the store's files.
pub fn with_store(store: Store, scene: fn()) {
  scenarios.run(main.main, autostart: false, () => {
    write_file("p.csv", store.products)
    write_file("s.csv", store.substitutes)
    if store.shelves is some(shelves) { write_file("h.csv", shelves) }
    scene()
  })
}

const example_products: Str = embed "../../example/products.csv"
const example_substitutes: Str = embed "../../example/substitutes.csv"
pub const example = Store { products: example_products, substitutes: example_substitutes }

pub const by_shelves = "p.csv s.csv --shelves h.csv"

pub fn refusal(exit_code: u8, message: Str) -> CommandResult {
  CommandResult { exit_code, stderr: "shelf-range: {message}\n" }
}

pub fn cut_warning(path: Str) -> Text {
  "shelf-range: {path}: warning: the last line has no line end, so the file may be cut short\n"
}
