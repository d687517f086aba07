// The plain reader of the substitutes file, which takes any valid file and says what's wrong with
// any other. The quick reader is in pieces.stet.
import csv
import ../catalog { Product, is_index }
import ../chances { Chances, Link, Pair, lists_hold, times_paired }
import ../pair_set { PairSet }
import ../sheet { cell, cell_in, has_no_line_breaks, number_in, records }
import ./cells { find_column, number }
import ./errors { InputError }

// The places of the substitutes file's columns.
pub data Columns { count: Size, from: Size, to: Size, chance: Size, ignored: List<Size> }

// Reads a table with the columns from, to and chance.
pub fn read_substitutes(text: Str, products: [Product]) -> Chances {
  claim if succeeds { result.is_valid(products.size) }
  claim if succeeds {
    is_table_in(text, products, result) and has_no_line_breaks(text)
  }

  claim if fails InputError.bad_row(_, _) {
    any row in 0..records(text).size { not is_good_pair(text, row, products) }
  }

  var rows = sheet.open(text), lists = List.filled(products.size, List<Link>())
  columns = find_columns(rows)
  known = catalog.by_name(products)
  var listed = PairSet()
  spec var pairs = List<Pair>()
  while sheet.next(edit rows, text) {
    invariant sheet.is_reading(rows, text, pairs.size) and are_pairs_in(text, products, pairs)
    invariant lists.size == products.size and lists_hold(lists, pairs)
    invariant every from in 0..products.size {
      every to in 0..products.size { times_paired(pairs, from, to) == Int(listed.has(from, to)) }
    }

    prove cell(rows, columns.from).bytes == cell_in(text, pairs.size, "from")
    prove cell(rows, columns.to).bytes == cell_in(text, pairs.size, "to")
    prove cell(rows, columns.chance).to_float() == number_in(text, pairs.size, "chance")
    (from, to) = named_products(rows, columns, products, known)
    if not listed.add(from, to) {
      proof repeat_is_a_mistake(text, products, pairs, from, to)
      fail InputError.bad_row(rows.line, :repeated_pair(products[from].name, products[to].name))
    }

    pair = Pair { from, to, chance: number(rows, columns.chance, 0.0, 1.0) }
    prove is_pair_in(text, pairs.size, products, pair)
    chances.add_link(edit lists, pair, proof_only(pairs))
    spec pairs = pairs + [pair]
  }

  table = Chances.of_lists(lists) catch e {
    fail InputError.chances_over_one(products[e.product].name, e.total)
  }

  prove are_all_held(Rows { pairs }, text, products, table)
  table
}

pub fn find_columns(rows: csv.Reader) -> Columns {
  from = find_column(rows, "from")
  to = find_column(rows, "to")
  chance = find_column(rows, "chance")
  all: List<Size> = List.filled_by(rows.names.size, column => column)
  ignored = all.filter(column => not [from, to, chance].has(column))
  Columns { count: all.size, from, to, chance, ignored }
}

pub fn named_products(
  rows: csv.Reader,
  columns: Columns,
  products: [Product],
  known: Map<Text, Size>,
) -> (Size, Size) {
  claim if succeeds { result.0 != result.1 }
  claim if fails and is_index(known, products) {
    not known.has(cell(rows, columns.from))
      or not known.has(cell(rows, columns.to))
      or cell(rows, columns.from) == cell(rows, columns.to)
  }

  claim if succeeds and is_index(known, products) {
    products.get(result.0)?.name == cell(rows, columns.from)
      and products.get(result.1)?.name == cell(rows, columns.to)
  }

  from = named_product(rows, columns.from, known)
  to = named_product(rows, columns.to, known)
  if from == to {
    fail InputError.bad_row(rows.line, :own_substitute(products[from].name))
  }

  (from, to)
}

fn named_product(rows: csv.Reader, column: Size, known: Map<Text, Size>) -> Size {
  name = cell(rows, column)
  known.get(name) else fail InputError.bad_row(rows.line, :unknown_product(name))
}

spec fn is_good_pair(text: [u8], row: Int, products: [Product]) -> Bool {
  (from, to) = (cell_in(text, row, "from"), cell_in(text, row, "to"))
  from != to
    and (any product in products { product.name.bytes == from })
    and (any product in products { product.name.bytes == to })
    and (every earlier in 0..row {
      cell_in(text, earlier, "from") != from or cell_in(text, earlier, "to") != to
    })
    and (number_in(text, row, "chance") is some(chance) and 0.0 <= chance <= 1.0)
}

// The table holds the text's rows, and nothing else.
pub spec fn is_table_in(text: [u8], products: [Product], table: Chances) -> Bool {
  any rows: Rows { are_all_held(rows, text, products, table) }
}

pub spec data Rows { pairs: List<Pair> }

spec fn are_all_held(rows: Rows, text: [u8], products: [Product], table: Chances) -> Bool {
  rows.pairs.size == records(text).size
    and are_pairs_in(text, products, rows.pairs)
    and table.holds(rows.pairs, products.size)
}

// The pairs are the text's first rows.
spec fn are_pairs_in(text: [u8], products: [Product], pairs: [Pair]) -> Bool {
  every row, pair in pairs { is_pair_in(text, row, products, pair) }
}

spec fn is_pair_in(text: [u8], row: Int, products: [Product], pair: Pair) -> Bool {
  pair.from < products.size
    and pair.to < products.size
    and products[pair.from].name.bytes == cell_in(text, row, "from")
    and products[pair.to].name.bytes == cell_in(text, row, "to")
    and number_in(text, row, "chance") == pair.chance
}

proof fn repeat_is_a_mistake(text: [u8], products: [Product], pairs: [Pair], from: Int, to: Int) {
  require are_pairs_in(text, products, pairs), times_paired(pairs, from, to) > 0
  require 0 <= from < products.size, products[from].name.bytes == cell_in(text, pairs.size, "from")
  require 0 <= to < products.size, products[to].name.bytes == cell_in(text, pairs.size, "to")
  claim not is_good_pair(text, pairs.size, products)
}
