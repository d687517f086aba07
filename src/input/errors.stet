// The mistakes that a file can have, and how each is worded.
import ../catalog { max_whole_number }

pub type InputError =
  | not_utf8(line: Size)
  | missing_column(name: Text, line: Size?)
  | bad_row(line: Size, Mistake)
  | chances_over_one(product: Text, total: F64)

pub type Mistake =
  | blank_name
  | repeated_product(Text)
  | bad_number(column: Text, cell: Text, low: F64, high: F64)
  | bad_protected(Text)
  | unknown_product(Text)
  | own_substitute(Text)
  | repeated_pair(from: Text, to: Text)
  | blank_shelf
  | repeated_shelf(Text)
  | unknown_shelf(Text)
  | bad_whole_number(column: Text, cell: Text, low: Int)

pub InputError is Shown {
  fn text(self) -> LogLine {
    match self {
      :not_utf8(line) => "line {line}: the text isn't UTF-8"
      :missing_column(name, none) => "the header has no column called {name}"
      :missing_column(name, some(line)) => "line {line}: the header has no column called {name}"
      :bad_row(line, mistake) => "line {line}: {mistake}"
      :chances_over_one(product, total) =>
        "the chances from {product} add up to {total.round_to(9)}, which is over 1"
    }
  }
}

pub Mistake is Shown {
  fn text(self) -> LogLine {
    match self {
      :blank_name => "the product has no name"
      :repeated_product(name) => "the product {name} is already listed"
      :bad_number(column, cell, low, high) =>
        "the {column} must be a number from {low} to {high}, not {cell}"
      :bad_protected(cell) => "protected must be yes, no or blank, not {cell}"
      :unknown_product(name) => "there's no product called {name}"
      :own_substitute(name) => "the product {name} can't be its own substitute"
      :repeated_pair(from, to) => "the chance from {from} to {to} is already listed"
      :blank_shelf => "the shelf has no name"
      :repeated_shelf(name) => "the shelf {name} is already listed"
      :unknown_shelf(name) => "there's no shelf called {name}"
      :bad_whole_number(column, cell, low) => "the {column} must be a whole number from {low} to {max_whole_number}, in digits, not {cell}"
    }
  }
}
