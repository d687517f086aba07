// Writes a plan for a person to read.
import parallel
import printf
import unicode
import ./catalog { Product }
import ./plan { Plan }

// A full listing can be larger than the matrix, so only this many drops are held as text at once.
const drops_per_batch = 64

data Share { product: Size, share: F64 }

// Passes the report to `add` a piece at a time. Each drop names at most `top` products.
pub fn write<E>(products: [Product], made: Plan, top: Size, add: fn([u8]) fails E) {
  add("Keep {made.range.kept.size} of {products.size.with_noun("product", "products")}.\n\n")
  add(summary(products, made))
  if not made.range.kept.is_empty() { add("\n{final_range(products, made)}") }

  drop_count = made.range.drops.size
  for first in 0..drop_count by drops_per_batch {
    count = min(drops_per_batch, drop_count - first)
    endings =
      made.destinations.endings(made.range.drops[first..][..count].map(drop => drop.product))
    sections =
      parallel.filled_by(count, i => drop_section(products, made, first + i, endings[i], top))
    for section in sections { add(section) }
  }
}

fn summary(products: [Product], made: Plan) -> Text {
  rows: List<List<Text>> = [
    ["Demand", amount(plan.total_demand(products))],
    ["Purchases", amount(made.sales.total_purchases())],
    ["Departures", amount(made.sales.departures)],
    ["Margin of the full range", amount(plan.full_range_margin(products))],
    ["Margin of the final range", amount(made.margin(products))],
  ]

  unicode.format_table(rows, [:left, :right])
}

fn final_range(products: [Product], made: Plan) -> Text {
  var rows: List<List<Text>> = [["Final range", "Demand", "Purchases", "Earns"]]
  for at, kept in made.range.kept {
    product = products[kept]
    purchases = made.sales.purchases[at]
    var row: List<Text> = [
      product.name,
      amount(product.demand),
      amount(purchases),
      amount(purchases * product.margin),
    ]

    if product.is_protected { row.push("protected") }
    rows.push(row)
  }

  unicode.format_table(rows, [:left, :right, :right, :right])
}

fn drop_section(products: [Product], made: Plan, step: Int, endings: [F64], top: Size) -> Text {
  drop = made.range.drops[step]
  dropped = products[drop.product]
  var shares = List<Share>()
  for at, kept in made.range.kept {
    share = endings[at]
    if share > 0.0 { shares.push(Share { product: kept, share }) }
  }

  var rows = remove_largest(edit shares, top).map(named => {
    share_row(dropped, named.share, "buy {products[named.product].name}")
  })

  if not shares.is_empty() {
    others = shares.size.with_noun("other product", "other products")
    rows.push(share_row(dropped, shares.sum(other => other.share), "go to {others}"))
  }

  rows.push(share_row(dropped, endings[made.range.kept.size], "leave"))

  name = printf.replace_control_chars(dropped.name)
  heading =
    "Drop {step + 1}: {name}, {effect(drop.cost)}. Of its {amount(dropped.demand)} shoppers:"
  "\n{heading}\n{unicode.format_table(rows, [:left, :right, :right])}"
}

fn effect(cost: F64) -> Text {
  if amount(cost).strip_prefix("-") is some(gain) { return "gaining {gain} of margin" }
  "losing {amount(cost)} of margin"
}

// The empty first cell indents the row.
fn share_row(dropped: Product, share: F64, ending: Str) -> List<Text> {
  ["", amount(dropped.demand * share), "{amount(100.0 * share)}%", ending]
}

// Takes out the `count` largest shares, and returns them from the largest down.
fn remove_largest(edit shares: List<Share>, count: Size) -> List<Share> {
  var largest = Heap.of(shares.split_off(max(shares.size - count, 0)), ranks_below)
  for edit share in shares {
    if largest.peek() is some(least) and ranks_below(least, share) {
      share = largest.replace_first(share, ranks_below)
    }
  }

  var ranked = largest.into_list()
  ranked.sort_with((a, b) => ranks_below(b, a))
  ranked
}

fn ranks_below(a: Share, b: Share) -> Bool {
  a.share < b.share or (a.share == b.share and a.product > b.product)
}

fn amount(value: F64) -> Text {
  text = value.to_fixed(2)
  if text == "-0.00" { "0.00" } else { text }
}
