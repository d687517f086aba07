// Writes a plan for a person to read.
import math
import parallel
import printf
import unicode
import ./catalog { Product, Shelf }
import ./ledger { Cause }
import ./outcomes { Bounds, Outcome }
import ./plan { Plan }

// A full listing can be larger than the matrix, so only about this much is held as text at once.
const rows_per_batch = 16 * 1024
const min_drops_per_batch = 128

// Passes the report to `add` a piece at a time. Each drop names at most `top` products.
pub fn write<E>(products: [Product], made: Plan, top: Size, add: fn([u8]) fails E) {
  kept = made.range.kept.size.with_commas()
  add("Keep {kept} of {products.size.with_noun("product", "products")}.\n\n")
  add(summary(products, made))
  if made.limit is :shelves(shelves) and not shelves.is_empty() {
    add("\n{shelf_table(products, made, shelves)}")
  }

  if not made.range.kept.is_empty() { add("\n{final_range(products, made)}") }

  drops = made.range.drops
  bounds = Bounds(made.destinations)
  batch_size = max(min_drops_per_batch, rows_per_batch / (min(top, made.range.kept.size) + 3))
  for first in 0..drops.size by batch_size {
    dropped = drops[first..min(first + batch_size, drops.size)].map(drop => drop.product)
    found = outcomes.find(made.destinations, bounds, dropped, top)
    sections =
      parallel.filled_by(found.size, i => drop_section(products, made, first + i, found[i]))
    for section in sections { add(section) }
  }
}

fn summary(products: [Product], made: Plan) -> Text {
  rows: List<List<Text>> = [
    ["Demand", amount(plan.total_demand(products))],
    ["Purchases", amount(made.sales.total_purchases())],
    ["Departures", amount(made.sales.departures)],
    ["Margin of the full range", amount(plan.full_range_margin(products))],
    ["Margin of the final range", amount(made.margin(products))],
  ]

  unicode.format_table(rows, [:left, :right])
}

fn shelf_table(products: [Product], made: Plan, shelves: [Shelf]) -> Text {
  var used = List.filled(shelves.size, 0), earnings = List.filled(shelves.size, List<F64>())
  for at, kept in made.range.kept {
    product = products[kept]
    used[product.shelf] += product.width
    earnings[product.shelf].push(made.sales.purchases[at] * product.margin)
  }

  var rows: List<List<Text>> = [["Shelf", "Space", "Used", "Products", "Earns"]]
  for at, shelf in shelves {
    earns = amount(math.exact_sum(earnings[at]))
    rows.push([shelf.name, "{shelf.space}", "{used[at]}", "{earnings[at].size}", earns])
  }

  unicode.format_table(rows, [:left, :right, :right, :right, :right])
}

fn final_range(products: [Product], made: Plan) -> Text {
  var rows: List<List<Text>> = [["Final range", "Demand", "Purchases", "Earns"]]
  var alignments: List<unicode.Align> = [:left, :right, :right, :right]
  if made.limit is :shelves(_) {
    rows = [["Final range", "Shelf", "Width", "Demand", "Purchases", "Earns"]]
    alignments = [:left, :left, :right, :right, :right, :right]
  }

  for at, kept in made.range.kept {
    product = products[kept]
    purchases = made.sales.purchases[at]
    var row: List<Text> = [product.name]
    if made.limit is :shelves(shelves) { row += [shelves[product.shelf].name, "{product.width}"] }
    row += [amount(product.demand), amount(purchases), amount(purchases * product.margin)]
    if product.is_protected { row.push("protected") }
    rows.push(row)
  }

  unicode.format_table(rows, alignments)
}

fn drop_section(products: [Product], made: Plan, step: Int, outcome: Outcome) -> Text {
  proved require outcome.is_balanced()

  drop = made.range.drops[step]
  dropped = products[drop.product]
  var rows = outcome.named.map(named => {
    share_row(dropped, named.share, "buy {products[made.range.kept[named.ending]].name}")
  })

  if outcome.others > 0 {
    others = outcome.others.with_noun("other product", "other products")
    rows.push(share_row(dropped, outcome.others_share, "go to {others}"))
  }

  rows.push(share_row(dropped, outcome.leaving, "leave"))

  name = printf.replace_control_chars(match made.limit {
    :capacity(_) => dropped.name
    :shelves(shelves) => "{dropped.name}, {dropped.width} wide on {shelves[dropped.shelf].name}"
  })

  why = label(drop.cause)
  heading =
    "Drop {step + 1}: {name}, {why}{effect(drop.cost)}. Of its {amount(dropped.demand)} shoppers:"
  "\n{heading}\n{unicode.format_table(rows, [:left, :right, :right])}"
}

table label(cause: Cause) -> Str {
  :withdrawn => "withdrawn, "
  :too_wide  => "too wide, "
  :cheapest  => ""
}

fn effect(cost: F64) -> Text {
  if amount(cost).strip_prefix("-") is some(gain) { return "gaining {gain} of margin" }
  "losing {amount(cost)} of margin"
}

// The empty first cell indents the row.
fn share_row(dropped: Product, share: F64, ending: Str) -> List<Text> {
  ["", amount(dropped.demand * share), "{amount(100.0 * share)}%", ending]
}

fn amount(value: F64) -> Text {
  text = value.to_fixed(2)
  if text == "-0.00" { "0.00" } else { text }
}
