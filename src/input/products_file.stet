// Reads the products file.
import csv
import ../catalog { Product, Shelf, Width, are_valid, have_unbroken_names }
import ../sheet { cell, cell_in, has_no_line_breaks, number_in, records }
import ./cells { find_column, is_whole, number, whole_number, whole_value }
import ./errors { InputError }

// Far above any real figure, and low enough that no sum of demands times margins overflows.
const max_amount = 1e100

// The places of the products file's columns about shelves, and of each shelf in its own file.
data Shelving { shelf_column: Size, width_column: Size, known: Map<Text, Size> }

// Reads a table with the columns name, demand, margin and protected. If there are shelves, it also
// has the columns shelf and width.
pub fn read_products(text: Str, shelves: [Shelf]? = none) -> List<Product> {
  claim if succeeds {
    result.size == records(text).size and has_no_line_breaks(text)
  }

  claim if succeeds {
    every row, product in result { is_product_in(text, row, product) }
  }

  claim if succeeds {
    every row, product in result {
      is_placed_in(text, row, shelves, product.shelf, product.width)
    }
  }

  claim if succeeds { are_valid(result) and have_unbroken_names(result) }
  claim if fails InputError.bad_row(_, _) {
    any row in 0..records(text).size {
      not is_good_product(text, row) or not is_good_place(text, row, shelves)
    }
  }

  var rows = sheet.open(text)
  name_column = find_column(rows, "name")
  demand_column = find_column(rows, "demand")
  margin_column = find_column(rows, "margin")

  // If this column were optional, a misspelled header would quietly protect nothing.
  protected_column = find_column(rows, "protected")
  shelving = if shelves is some(listed) { Shelving(rows, listed) } else { none }
  prove if shelving is some(columns) {
    sheet.headings(text).find_where(name => name == "shelf".bytes) == columns.shelf_column
      and sheet.headings(text).find_where(name => name == "width".bytes) == columns.width_column
  }

  var products = List<Product>(), names = Set<Text>()
  while sheet.next(edit rows, text) {
    invariant sheet.is_reading(rows, text, products.size)
    invariant every row, product in products { is_product_in(text, row, product) }
    invariant every row, product in products {
      is_placed_in(text, row, shelves, product.shelf, product.width)
    }

    invariant have_unbroken_names(products)
    invariant are_valid(products) and every product in products { names.has(product.name) }
    invariant every known in names {
      any product in products { product.name == known }
    }

    prove cell(rows, name_column).bytes == cell_in(text, products.size, "name")
    prove cell(rows, demand_column).to_float() == number_in(text, products.size, "demand")
    prove cell(rows, margin_column).to_float() == number_in(text, products.size, "margin")
    prove cell(rows, protected_column).bytes == cell_in(text, products.size, "protected")
    prove if shelving is some(columns) {
      cell(rows, columns.shelf_column).bytes == cell_in(text, products.size, "shelf")
        and cell(rows, columns.width_column).bytes == cell_in(text, products.size, "width")
    }

    name = cell(rows, name_column)
    if name.is_empty() { fail InputError.bad_row(rows.line, :blank_name) }
    if names.has(name) { fail InputError.bad_row(rows.line, :repeated_product(name)) }
    names.add(name)
    (shelf, width) = if shelving is some(columns) { columns.read(rows) } else { (0, 1) }
    prove is_placed_in(text, products.size, shelves, shelf, width)
    products.push(Product {
      name,
      demand: number(rows, demand_column, 0.0, max_amount),
      margin: number(rows, margin_column, -max_amount, max_amount),
      is_protected: yes_or_no(rows, protected_column),
      shelf,
      width,
    })
  }

  products
}

fn Shelving.new(rows: csv.Reader, shelves: [Shelf]) -> Shelving {
  claim if fails { fails InputError.missing_column(_, _) }
  claim if succeeds {
    rows.names.find_where(header => header == "shelf") == result.shelf_column
      and rows.names.find_where(header => header == "width") == result.width_column
  }

  claim if succeeds {
    every name, index in result.known { index < shelves.size and shelves[index].name == name }
  }

  claim if succeeds {
    every shelf in shelves { result.known.has(shelf.name) }
  }

  var known = Map<Text, Size>()
  for index, shelf in shelves { known[shelf.name] = index }
  Shelving {
    shelf_column: find_column(rows, "shelf", rows.line),
    width_column: find_column(rows, "width", rows.line),
    known,
  }
}

// A product's shelf and width.
fn Shelving.read(self, rows: csv.Reader) -> (Size, Width) {
  name = cell(rows, @shelf_column)
  shelf = @known.get(name) else fail InputError.bad_row(rows.line, :unknown_shelf(name))
  (shelf, whole_number(rows, @width_column, 1))
}

fn yes_or_no(rows: csv.Reader, column: Size) -> Bool {
  spec word = cell(rows, column).lower_ascii()
  claim succeeds == (word == "yes" or word == "no" or word == "")
  claim if succeeds { result == (word == "yes") }

  text = cell(rows, column)
  match text.lower_ascii() {
    "yes" => true
    "no" | "" => false
    else => fail InputError.bad_row(rows.line, :bad_protected(text))
  }
}

// A product is protected just when its row says yes.
pub spec fn is_product_in(text: [u8], row: Int, product: Product) -> Bool {
  protected = cell_in(text, row, "protected").lower_ascii()
  product.name.bytes == cell_in(text, row, "name")
    and number_in(text, row, "demand") == product.demand
    and number_in(text, row, "margin") == product.margin
    and if product.is_protected { protected == "yes" } else { protected == "no" or protected == "" }
}

spec fn is_good_product(text: [u8], row: Int) -> Bool {
  name = cell_in(text, row, "name")
  protected = cell_in(text, row, "protected").lower_ascii()
  name.size > 0
    and (every earlier in 0..row { cell_in(text, earlier, "name") != name })
    and (number_in(text, row, "demand") is some(demand) and 0.0 <= demand <= 1e100)
    and (number_in(text, row, "margin") is some(margin) and -1e100 <= margin <= 1e100)
    and (protected == "yes" or protected == "no" or protected == "")
}

// Without shelves, every product is 1 wide, whatever its row says.
pub spec fn is_placed_in(text: [u8], row: Int, shelves: [Shelf]?, shelf: Int, width: Int) -> Bool {
  listed = shelves else return shelf == 0 and width == 1
  0 <= shelf < listed.size
    and listed[shelf].name.bytes == cell_in(text, row, "shelf")
    and whole_value(cell_in(text, row, "width")) == width
}

spec fn is_good_place(text: [u8], row: Int, shelves: [Shelf]?) -> Bool {
  listed = shelves else return true
  (any shelf in listed { shelf.name.bytes == cell_in(text, row, "shelf") })
    and is_whole(cell_in(text, row, "width"), 1)
}
