import ./convert
import ./model { Item }

fn text_of(products: [Item], capacity: Size, top: Size) -> Text {
  var text = ""
  listed = convert.catalog_of(products)
  made = plan.make(listed, convert.chances_of(products), :capacity(capacity))
  write(listed, made, top, piece => text.add(piece.utf8_lossy()))
  text
}

test "a report that's worked by hand" {
  products = [
    Item { ..model.product(60.0, 1.0, [(1, 0.5), (2, 0.25)]), name: "Tea" },
    Item { ..model.product(30.0, 1.0, [(0, 0.5)]), name: "Maté" },
    Item { ..model.product(5.0, 2.0, []), name: "Café", is_protected: true },
  ]

  expect text_of(products, 1, 5) == """
    Keep 1 of 3 products.

    Demand                      95.00
    Purchases                   30.00
    Departures                  65.00
    Margin of the full range   100.00
    Margin of the final range   60.00

    Final range  Demand  Purchases  Earns
    Café           5.00      30.00  60.00  protected

    Drop 1: Tea, losing 0.00 of margin. Of its 60.00 shoppers:
      20.00  33.33%  buy Café
      40.00  66.67%  leave

    Drop 2: Maté, losing 40.00 of margin. Of its 30.00 shoppers:
       5.00  16.67%  buy Café
      25.00  83.33%  leave

    """
}

test "destinations past the top are added together" {
  var products = List.filled(4, model.product(100.0, 1.0, []))
  products.push(model.product(10.0, 1.0, [(0, 0.1), (1, 0.4), (2, 0.2)]))
  expect text_of(products, 4, 1).ends_with(
    "  4.00  40.00%  buy unnamed\n  3.00  30.00%  go to 2 other products\n  3.00  30.00%  leave\n"
  )
}

test "every drop gets its own section, in a report that's written in several batches" {
  // Naming up to this many products makes the batches as small as they can be.
  kept = rows_per_batch / min_drops_per_batch
  drops = 2 * min_drops_per_batch + 1
  var products = List.filled_by(kept, i => {
    Item { name: "k{i}", demand: 0.0, margin: 1.0, is_protected: true }
  })

  var expected = ""
  for i in 1..=drops {
    products.push(Item { ..model.product(F64(i), 2.0, [(i % (kept - 1), 1.0)]), name: "d{i}" })
    expected.add("\nDrop {i}: d{i}, losing {i}.00 of margin. Of its {i}.00 shoppers:\n")
    expected.add("  {i}.00  100.00%  buy k{i % (kept - 1)}\n")
    expected.add("  {"0.00".pad_start("{i}.00".size)}    0.00%  leave\n")
  }

  expect text_of(products, kept, kept).ends_with("protected\n{expected}")
}

test "the first line separates thousands in both of its counts" {
  products = List.filled(1002, model.product(1.0, 1.0, []))
  expect text_of(products, 1001, 5).starts_with("Keep 1,001 of 1,002 products.\n")
}

test "a name can't send control characters to the terminal" {
  products = List.filled(2, Item { name: "a\u{1b}[2J", demand: 1.0, margin: 1.0 })
  expect not text_of(products, 1, 5).contains("\u{1b}")
}

test effect {
  1.5    => "losing 1.50 of margin"
  -1e-17 => "losing 0.00 of margin"
  -1.5   => "gaining 1.50 of margin"
}

test amount {
  -1e-17 => "0.00"
  -0.5   => "-0.50"
}
