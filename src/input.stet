// Reads the planner's CSV files. Every number's range is checked here.
import csv
import ./catalog { Product, Shelf, Width, are_valid, max_whole_number }
import ./chances { Chances, Link, Pair, lists_hold, times_paired }
import ./pair_set { PairSet }
import ./sheet { cell, cell_in, has_no_line_breaks, number_in, records }

// Far above any real figure, and low enough that no sum of demands times margins overflows.
const max_amount = 1e100

// The places of the substitutes file's columns.
pub data Columns { count: Size, from: Size, to: Size, chance: Size, ignored: List<Size> }

// The places of the products file's columns about shelves, and of each shelf in its own file.
data Shelving { shelf_column: Size, width_column: Size, known: Map<Text, Size> }

pub type InputError =
  | not_utf8(line: Size)
  | missing_column(name: Text, line: Size?)
  | bad_row(line: Size, Mistake)
  | chances_over_one(product: Text, total: F64)

pub type Mistake =
  | blank_name
  | repeated_product(Text)
  | bad_number(column: Text, cell: Text, low: F64, high: F64)
  | bad_protected(Text)
  | unknown_product(Text)
  | own_substitute(Text)
  | repeated_pair(from: Text, to: Text)
  | blank_shelf
  | repeated_shelf(Text)
  | unknown_shelf(Text)
  | bad_whole_number(column: Text, cell: Text, low: Int)

pub InputError is Shown {
  fn text(self) -> LogLine {
    match self {
      :not_utf8(line) => "line {line}: the text isn't UTF-8"
      :missing_column(name, none) => "the header has no column called {name}"
      :missing_column(name, some(line)) => "line {line}: the header has no column called {name}"
      :bad_row(line, mistake) => "line {line}: {mistake}"
      :chances_over_one(product, total) =>
        "the chances from {product} add up to {total.round_to(9)}, which is over 1"
    }
  }
}

pub Mistake is Shown {
  fn text(self) -> LogLine {
    match self {
      :blank_name => "the product has no name"
      :repeated_product(name) => "the product {name} is already listed"
      :bad_number(column, cell, low, high) =>
        "the {column} must be a number from {low} to {high}, not {cell}"
      :bad_protected(cell) => "protected must be yes, no or blank, not {cell}"
      :unknown_product(name) => "there's no product called {name}"
      :own_substitute(name) => "the product {name} can't be its own substitute"
      :repeated_pair(from, to) => "the chance from {from} to {to} is already listed"
      :blank_shelf => "the shelf has no name"
      :repeated_shelf(name) => "the shelf {name} is already listed"
      :unknown_shelf(name) => "there's no shelf called {name}"
      :bad_whole_number(column, cell, low) => "the {column} must be a whole number from {low} to {max_whole_number}, in digits, not {cell}"
    }
  }
}

pub fn decode(take bytes: List<u8>) -> Text {
  if bytes.utf8() is none {
    var line = 1
    for text in bytes.split('\n') {
      if text.utf8() is none { fail InputError.not_utf8(line) }
      line += 1
    }
  }

  bytes.into_text() else panic("a text is UTF-8 if each of its lines is")
}

// Reads a table with the columns shelf, space and least.
pub fn read_shelves(text: Str) -> List<Shelf> {
  claim if succeeds {
    result.size == records(text).size and has_no_line_breaks(text)
  }

  claim if succeeds {
    every row, shelf in result { is_shelf_in(text, row, shelf) and is_good_shelf(text, row) }
  }

  claim if fails InputError.bad_row(_, _) {
    any row in 0..records(text).size { not is_good_shelf(text, row) }
  }

  var rows = sheet.open(text)
  name_column = find_column(rows, "shelf", rows.line)
  space_column = find_column(rows, "space", rows.line)
  least_column = find_column(rows, "least", rows.line)

  var shelves = List<Shelf>(), names = Set<Text>()
  while sheet.next(edit rows, text) {
    invariant sheet.is_reading(rows, text, shelves.size)
    invariant every row, shelf in shelves {
      is_shelf_in(text, row, shelf) and is_good_shelf(text, row)
    }

    invariant every shelf in shelves { names.has(shelf.name) }
    invariant every known in names {
      any shelf in shelves { shelf.name == known }
    }

    prove cell(rows, name_column).bytes == cell_in(text, shelves.size, "shelf")
    prove cell(rows, space_column).bytes == cell_in(text, shelves.size, "space")
    prove cell(rows, least_column).bytes == cell_in(text, shelves.size, "least")
    name = cell(rows, name_column)
    if name.is_empty() { fail InputError.bad_row(rows.line, :blank_shelf) }
    if names.has(name) { fail InputError.bad_row(rows.line, :repeated_shelf(name)) }
    names.add(name)
    space = whole_number(rows, space_column, 0)
    is_blank = cell(rows, least_column).is_empty()
    least = if is_blank { 0 } else { whole_number(rows, least_column, 0) }
    shelves.push(Shelf { name, space, least })
  }

  shelves
}

// Reads a table with the columns name, demand, margin and protected. If there are shelves, it also
// has the columns shelf and width.
pub fn read_products(text: Str, shelves: [Shelf]? = none) -> List<Product> {
  claim if succeeds {
    result.size == records(text).size and has_no_line_breaks(text)
  }

  claim if succeeds {
    every row, product in result { is_product_in(text, row, product) }
  }

  claim if succeeds {
    every row, product in result {
      is_placed_in(text, row, shelves, product.shelf, product.width)
    }
  }

  claim if succeeds { are_valid(result) }
  claim if fails InputError.bad_row(_, _) {
    any row in 0..records(text).size {
      not is_good_product(text, row) or not is_good_place(text, row, shelves)
    }
  }

  var rows = sheet.open(text)
  name_column = find_column(rows, "name")
  demand_column = find_column(rows, "demand")
  margin_column = find_column(rows, "margin")

  // If this column were optional, a misspelled header would quietly protect nothing.
  protected_column = find_column(rows, "protected")
  shelving = if shelves is some(listed) { Shelving(rows, listed) } else { none }
  prove if shelving is some(columns) {
    sheet.headings(text).find_where(name => name == "shelf".bytes) == columns.shelf_column
      and sheet.headings(text).find_where(name => name == "width".bytes) == columns.width_column
  }

  var products = List<Product>(), names = Set<Text>()
  while sheet.next(edit rows, text) {
    invariant sheet.is_reading(rows, text, products.size)
    invariant every row, product in products { is_product_in(text, row, product) }
    invariant every row, product in products {
      is_placed_in(text, row, shelves, product.shelf, product.width)
    }

    invariant are_valid(products) and every product in products { names.has(product.name) }
    invariant every known in names {
      any product in products { product.name == known }
    }

    prove cell(rows, name_column).bytes == cell_in(text, products.size, "name")
    prove cell(rows, demand_column).to_float() == number_in(text, products.size, "demand")
    prove cell(rows, margin_column).to_float() == number_in(text, products.size, "margin")
    prove cell(rows, protected_column).bytes == cell_in(text, products.size, "protected")
    prove if shelving is some(columns) {
      cell(rows, columns.shelf_column).bytes == cell_in(text, products.size, "shelf")
        and cell(rows, columns.width_column).bytes == cell_in(text, products.size, "width")
    }

    name = cell(rows, name_column)
    if name.is_empty() { fail InputError.bad_row(rows.line, :blank_name) }
    if names.has(name) { fail InputError.bad_row(rows.line, :repeated_product(name)) }
    names.add(name)
    (shelf, width) = if shelving is some(columns) { columns.read(rows) } else { (0, 1) }
    prove is_placed_in(text, products.size, shelves, shelf, width)
    products.push(Product {
      name,
      demand: number(rows, demand_column, 0.0, max_amount),
      margin: number(rows, margin_column, -max_amount, max_amount),
      is_protected: yes_or_no(rows, protected_column),
      shelf,
      width,
    })
  }

  products
}

// Reads a table with the columns from, to and chance.
pub fn read_substitutes(text: Str, products: [Product]) -> Chances {
  claim if succeeds { result.is_valid(products.size) }
  claim if succeeds {
    is_table_in(text, products, result) and has_no_line_breaks(text)
  }

  claim if fails InputError.bad_row(_, _) {
    any row in 0..records(text).size { not is_good_pair(text, row, products) }
  }

  var rows = sheet.open(text), lists = List.filled(products.size, List<Link>())
  columns = find_columns(rows)
  known = catalog.by_name(products)
  var listed = PairSet()
  spec var pairs = List<Pair>()
  while sheet.next(edit rows, text) {
    invariant sheet.is_reading(rows, text, pairs.size) and are_pairs_in(text, products, pairs)
    invariant lists.size == products.size and lists_hold(lists, pairs)
    invariant every from in 0..products.size {
      every to in 0..products.size { times_paired(pairs, from, to) == Int(listed.has(from, to)) }
    }

    prove cell(rows, columns.from).bytes == cell_in(text, pairs.size, "from")
    prove cell(rows, columns.to).bytes == cell_in(text, pairs.size, "to")
    prove cell(rows, columns.chance).to_float() == number_in(text, pairs.size, "chance")
    (from, to) = named_products(rows, columns, products, known)
    if not listed.add(from, to) {
      proof repeat_is_a_mistake(text, products, pairs, from, to)
      fail InputError.bad_row(rows.line, :repeated_pair(products[from].name, products[to].name))
    }

    pair = Pair { from, to, chance: number(rows, columns.chance, 0.0, 1.0) }
    prove is_pair_in(text, pairs.size, products, pair)
    chances.add_link(edit lists, pair, proof_only(pairs))
    spec pairs = pairs + [pair]
  }

  table = Chances.of_lists(lists) catch e {
    fail InputError.chances_over_one(products[e.product].name, e.total)
  }

  prove are_all_held(Rows { pairs }, text, products, table)
  table
}

fn Shelving.new(rows: csv.Reader, shelves: [Shelf]) -> Shelving {
  claim if fails { fails InputError.missing_column(_, _) }
  claim if succeeds {
    rows.names.find_where(header => header == "shelf") == result.shelf_column
      and rows.names.find_where(header => header == "width") == result.width_column
  }

  claim if succeeds {
    every name, index in result.known { index < shelves.size and shelves[index].name == name }
  }

  claim if succeeds {
    every shelf in shelves { result.known.has(shelf.name) }
  }

  var known = Map<Text, Size>()
  for index, shelf in shelves { known[shelf.name] = index }
  Shelving {
    shelf_column: find_column(rows, "shelf", rows.line),
    width_column: find_column(rows, "width", rows.line),
    known,
  }
}

// A product's shelf and width.
fn Shelving.read(self, rows: csv.Reader) -> (Size, Width) {
  name = cell(rows, @shelf_column)
  shelf = @known.get(name) else fail InputError.bad_row(rows.line, :unknown_shelf(name))
  (shelf, whole_number(rows, @width_column, 1))
}

pub fn find_columns(rows: csv.Reader) -> Columns {
  from = find_column(rows, "from")
  to = find_column(rows, "to")
  chance = find_column(rows, "chance")
  all: List<Size> = List.filled_by(rows.names.size, column => column)
  ignored = all.filter(column => not [from, to, chance].has(column))
  Columns { count: all.size, from, to, chance, ignored }
}

pub fn named_products(
  rows: csv.Reader,
  columns: Columns,
  products: [Product],
  known: Map<Text, Size>,
) -> (Size, Size) {
  claim if succeeds { result.0 != result.1 }
  claim if fails and catalog.is_index(known, products) {
    not known.has(cell(rows, columns.from))
      or not known.has(cell(rows, columns.to))
      or cell(rows, columns.from) == cell(rows, columns.to)
  }

  claim if succeeds and catalog.is_index(known, products) {
    products.get(result.0)?.name == cell(rows, columns.from)
      and products.get(result.1)?.name == cell(rows, columns.to)
  }

  from = named_product(rows, columns.from, known)
  to = named_product(rows, columns.to, known)
  if from == to {
    fail InputError.bad_row(rows.line, :own_substitute(products[from].name))
  }

  (from, to)
}

// The refusal cites `line`, if there is one. Only those about the shelves' columns do.
fn find_column(rows: csv.Reader, name: Str, line: Size? = none) -> Size {
  rows.names.find_where(header => header == name) else fail InputError.missing_column(name, line)
}

fn whole_number(rows: csv.Reader, column: Size, low: Size) -> Size {
  claim succeeds == is_whole(cell(rows, column).bytes, low)
  claim if succeeds { whole_value(cell(rows, column).bytes) == result }

  text = cell(rows, column)
  if text.parse_digits(10) is some(value) and low <= value <= max_whole_number { return value }
  fail InputError.bad_row(rows.line, :bad_whole_number(rows.names[column], text, low))
}

pub fn number(rows: csv.Reader, column: Size, low: F64, high: F64) -> F64 {
  claim succeeds == (cell(rows, column).to_float() is some(value) and low <= value <= high)
  claim if succeeds { cell(rows, column).to_float() == result }

  text = cell(rows, column)
  if text.to_float() is some(value) and low <= value <= high { return value }
  fail InputError.bad_row(rows.line, :bad_number(rows.names[column], text, low, high))
}

fn yes_or_no(rows: csv.Reader, column: Size) -> Bool {
  spec word = cell(rows, column).lower_ascii()
  claim succeeds == (word == "yes" or word == "no" or word == "")
  claim if succeeds { result == (word == "yes") }

  text = cell(rows, column)
  match text.lower_ascii() {
    "yes" => true
    "no" | "" => false
    else => fail InputError.bad_row(rows.line, :bad_protected(text))
  }
}

fn named_product(rows: csv.Reader, column: Size, known: Map<Text, Size>) -> Size {
  name = cell(rows, column)
  known.get(name) else fail InputError.bad_row(rows.line, :unknown_product(name))
}

// A product is protected just when its row says yes.
pub spec fn is_product_in(text: [u8], row: Int, product: Product) -> Bool {
  protected = cell_in(text, row, "protected").lower_ascii()
  product.name.bytes == cell_in(text, row, "name")
    and number_in(text, row, "demand") == product.demand
    and number_in(text, row, "margin") == product.margin
    and if product.is_protected { protected == "yes" } else { protected == "no" or protected == "" }
}

spec fn is_good_product(text: [u8], row: Int) -> Bool {
  name = cell_in(text, row, "name")
  protected = cell_in(text, row, "protected").lower_ascii()
  name.size > 0
    and (every earlier in 0..row { cell_in(text, earlier, "name") != name })
    and (number_in(text, row, "demand") is some(demand) and 0.0 <= demand <= 1e100)
    and (number_in(text, row, "margin") is some(margin) and -1e100 <= margin <= 1e100)
    and (protected == "yes" or protected == "no" or protected == "")
}

pub spec fn is_shelf_in(text: [u8], row: Int, shelf: Shelf) -> Bool {
  least = cell_in(text, row, "least")
  shelf.name.bytes == cell_in(text, row, "shelf")
    and whole_value(cell_in(text, row, "space")) == shelf.space
    and if least.size == 0 { shelf.least == 0 } else { whole_value(least) == shelf.least }
}

pub spec fn is_good_shelf(text: [u8], row: Int) -> Bool {
  (name, least) = (cell_in(text, row, "shelf"), cell_in(text, row, "least"))
  name.size > 0
    and (every earlier in 0..row { cell_in(text, earlier, "shelf") != name })
    and is_whole(cell_in(text, row, "space"), 0)
    and (least.size == 0 or is_whole(least, 0))
}

// Without shelves, every product is 1 wide, whatever its row says.
pub spec fn is_placed_in(text: [u8], row: Int, shelves: [Shelf]?, shelf: Int, width: Int) -> Bool {
  listed = shelves else return shelf == 0 and width == 1
  0 <= shelf < listed.size
    and listed[shelf].name.bytes == cell_in(text, row, "shelf")
    and whole_value(cell_in(text, row, "width")) == width
}

spec fn is_good_place(text: [u8], row: Int, shelves: [Shelf]?) -> Bool {
  listed = shelves else return true
  (any shelf in listed { shelf.name.bytes == cell_in(text, row, "shelf") })
    and is_whole(cell_in(text, row, "width"), 1)
}

spec fn whole_value(digits: [u8]) -> Int? {
  if digits.size <= Size.max_items() { digits.parse_digits(10) } else { none }
}

spec fn is_whole(digits: [u8], low: Int) -> Bool {
  whole_value(digits) is some(value) and low <= value <= 1_000_000_000
}

spec fn is_good_pair(text: [u8], row: Int, products: [Product]) -> Bool {
  (from, to) = (cell_in(text, row, "from"), cell_in(text, row, "to"))
  from != to
    and (any product in products { product.name.bytes == from })
    and (any product in products { product.name.bytes == to })
    and (every earlier in 0..row {
      cell_in(text, earlier, "from") != from or cell_in(text, earlier, "to") != to
    })
    and (number_in(text, row, "chance") is some(chance) and 0.0 <= chance <= 1.0)
}

// The table holds the text's rows, and nothing else.
pub spec fn is_table_in(text: [u8], products: [Product], table: Chances) -> Bool {
  any rows: Rows { are_all_held(rows, text, products, table) }
}

pub spec data Rows { pairs: List<Pair> }

spec fn are_all_held(rows: Rows, text: [u8], products: [Product], table: Chances) -> Bool {
  rows.pairs.size == records(text).size
    and are_pairs_in(text, products, rows.pairs)
    and table.holds(rows.pairs, products.size)
}

// The pairs are the text's first rows.
spec fn are_pairs_in(text: [u8], products: [Product], pairs: [Pair]) -> Bool {
  every row, pair in pairs { is_pair_in(text, row, products, pair) }
}

spec fn is_pair_in(text: [u8], row: Int, products: [Product], pair: Pair) -> Bool {
  pair.from < products.size
    and pair.to < products.size
    and products[pair.from].name.bytes == cell_in(text, row, "from")
    and products[pair.to].name.bytes == cell_in(text, row, "to")
    and number_in(text, row, "chance") == pair.chance
}

proof fn repeat_is_a_mistake(text: [u8], products: [Product], pairs: [Pair], from: Int, to: Int) {
  require are_pairs_in(text, products, pairs), times_paired(pairs, from, to) > 0
  require 0 <= from < products.size, products[from].name.bytes == cell_in(text, pairs.size, "from")
  require 0 <= to < products.size, products[to].name.bytes == cell_in(text, pairs.size, "to")
  claim not is_good_pair(text, pairs.size, products)
}
