// These tests run the real main on a simulated machine.
import server/scenarios { CommandResult, run_command, write_file }

// What's in p.csv, s.csv and, if there is one, h.csv.
data Store { products: Text, substitutes: Text = "from,to,chance\n", shelves: Text? = none }

// Takes the rows of two files, below their headers.
fn plain_store(products: Str, substitutes: Str) -> Store {
  Store {
    products: "name,demand,margin,protected\n{products}",
    substitutes: "from,to,chance\n{substitutes}",
  }
}

// Takes the rows of three files, below their headers.
fn shelved_store(products: Str, substitutes: Str, shelves: Str) -> Store {
  Store {
    products: "name,demand,margin,protected,shelf,width\n{products}",
    substitutes: "from,to,chance\n{substitutes}",
    shelves: "shelf,space,least\n{shelves}",
  }
}

// Runs the scene on a machine that has the store's files.
fn with_store(store: Store, scene: fn()) {
  scenarios.run(main, autostart: false, () => {
    write_file("p.csv", store.products)
    write_file("s.csv", store.substitutes)
    if store.shelves is some(shelves) { write_file("h.csv", shelves) }
    scene()
  })
}

const example_products: Str = embed "../example/products.csv"
const example_substitutes: Str = embed "../example/substitutes.csv"
const example = Store { products: example_products, substitutes: example_substitutes }

fn refusal(exit_code: u8, message: Str) -> CommandResult {
  CommandResult { exit_code, stderr: "shelf-range: {message}\n" }
}

test "the example is planned for each capacity" with scenarios {
  with_store(example, () => {
    for capacity in 1..=8 {
      ran = run_command("p.csv s.csv --capacity {capacity}")
      expect ran.exit_code == 0 and ran.stderr == ""
      expect ran.stdout.starts_with("Keep {min(capacity, 7)} of 7 products.\n")
      expect ran.stdout.count("\nDrop ") == max(7 - capacity, 0)
      expect ran.stdout.contains("\nStill water ")
    }

    expect run_command("p.csv s.csv -c 4 --top 1").stdout.count(" buy ") == 3
  })
}

test "an empty catalog, or an empty shelf, still has a plan" with scenarios {
  with_store(plain_store("", ""), () => {
    expect run_command("p.csv s.csv -c 3").stdout.starts_with("Keep 0 of 0 products.\n")
    write_file("p.csv", "name,demand,margin,protected\nTea,2,1,\n")
    expect run_command("p.csv s.csv -c 0").stdout.ends_with(":\n  2.00  100.00%  leave\n")
  })
}

test "a refusal says what's wrong and where, and prints no plan" with scenarios {
  with_store(example, () => {
    expect run_command("p.csv s.csv -c 0")
      == refusal(1, "the capacity is 0, but the protected products need 1")
    expect run_command("p.csv x.csv -c 4") == refusal(2, "x.csv: no such file or folder")
    expect run_command("s.csv p.csv -c 4")
      == refusal(2, "s.csv: the header has no column called name")

    write_file("s.csv", "from,to,chance\nCola,Iced tea,0.5\n")
    expect run_command("p.csv s.csv -c 4")
      == refusal(2, `s.csv: line 2: there's no product called "Iced tea"`)
  })
}

test "a file that isn't UTF-8 is refused with the line that isn't" with scenarios {
  with_store(example, () => {
    write_file("p.csv", concat(["name,demand,margin,protected\nTea,1,1,\nCaf", [0xe9], ",1,1,\n"]))
    expect run_command("p.csv s.csv -c 1") == refusal(2, "p.csv: line 3: the text isn't UTF-8")
  })
}

// Blank lines come first, so a row's line isn't just its number.
table Sample  | path: Str | top: Str                                     | row: Str {
  products    | "p.csv"   | "name,demand,margin,protected,x\n\na,1,1,,\"\"\n\n" | "b,1.5,2,no,"
  substitutes | "s.csv"   | "from,to,chance,x\r\n\r\nb,a,1,\"\"\r\n\r\n" | "a,b,0.5,"
}

test "whatever byte spoils a row, the refusal names its file and line" (
  sample: Sample,
  stray: u8,
  place: Size,
  is_last: Bool,
) with scenarios {
  with_store(Store { products: "{Sample.products.top}{Sample.products.row}" }, () => {
    var row = copy sample.row.bytes
    row[place % row.size] = stray
    write_file(sample.path, concat([sample.top, row, if is_last { "" } else { "\n" }]))

    ran = run_command("p.csv s.csv -c 1")
    if ran.exit_code == 0 { return }
    line = if row[0] == '\n' { 6 } else { 5 }
    expect ran.exit_code == 2 and ran.stdout == ""
    expect ran.stderr.starts_with("shelf-range: {sample.path}: ")
    expect ran.stderr.contains("line {line}")
  })
}

test "the capacity has to be given, as a whole number" with scenarios {
  with_store(example, () => {
    for option in ["", "-c 2.5", "-c -1", "-c many"] {
      ran = run_command("p.csv s.csv {option}")
      expect ran.exit_code == 2 and ran.stdout == ""
    }
  })
}

test "exactly one of the capacity and the shelves has to be given" with scenarios {
  with_store(example, () => {
    write_file("h.csv", "shelf,space,least\nHot drinks,10,\n")
    expect run_command("p.csv s.csv {each("", "--shelves h.csv --capacity 1")}")
      == refusal(2, "give either --capacity or --shelves, and not both (see --help)")
  })
}

const by_shelves = "p.csv s.csv --shelves h.csv"

test "a store with no shelves has no table of them, and one with no products has" with scenarios {
  with_store(shelved_store("", "", ""), () => {
    expect run_command(by_shelves).stdout.ends_with("Margin of the final range  0.00\n")
    write_file("h.csv", "shelf,space,least\nBay,5,\n")
    expect run_command(by_shelves).stdout.ends_with("Earns\nBay        5     0         0   0.00\n")
  })
}

test "a mistake in any file is refused with its place, even if a shelf can't be met"
    with scenarios {
  with_store(shelved_store("Tea,1,1,,Bay,1\n", "Tea,Jam,1\n", "Bay,5,2\n"), () => {
    expect run_command(by_shelves) == refusal(2, "s.csv: line 2: there's no product called Jam")
    write_file("h.csv", "shelf,space,least\nEnd,5,2\n")
    expect run_command(by_shelves) == refusal(2, "p.csv: line 2: there's no shelf called Bay")
    write_file("h.csv", "shelf,space,least\nBay,5,2\nBay,5,2\n")
    expect run_command(by_shelves) == refusal(2, "h.csv: line 3: the shelf Bay is already listed")
    expect run_command("p.csv s.csv --shelves x.csv") == refusal(2, "x.csv: no such file or folder")
  })
}

test "a shelf's name can't send control characters to the terminal" with scenarios {
  name = "a\u{1b}[2J"
  with_store(
    shelved_store("Tea,1,1,,{name},1\nJam,1,1,,{name},1\n", "", "{name},1,{each(1, 3)}\n"),
    () => {
      ran = run_command(by_shelves)
      expect (ran.stdout + ran.stderr).contains("[2J")
      expect not (ran.stdout + ran.stderr).contains("\u{1b}")
    },
  )
}

test "shoppers cross shelves, which are listed in their file's order" with scenarios {
  products = """
    Cola,120,0.40,,Fizzy,20
    Diet cola,80,0.42,,Fizzy,10
    Cola multipack,45,0.60,,Fizzy,40
    Lemonade,50,0.36,,Fizzy,10
    Ginger beer,12,0.60,,Fizzy,7
    Still water,20,0.10,yes,Water and juice,18
    Sparkling water,30,0.22,,Water and juice,18
    Orange juice,26,0.70,,Water and juice,9
    Apple juice,14,0.64,,Water and juice,9

    """

  substitutes = """
    Cola,Diet cola,0.30
    Cola,Cola multipack,0.35
    Diet cola,Cola,0.25
    Cola multipack,Cola,0.55
    Cola multipack,Lemonade,0.15
    Lemonade,Sparkling water,0.30
    Lemonade,Ginger beer,0.20
    Ginger beer,Lemonade,0.40
    Ginger beer,Apple juice,0.10
    Sparkling water,Still water,0.40
    Sparkling water,Lemonade,0.20
    Sparkling water,Ginger beer,0.10
    Orange juice,Apple juice,0.50
    Apple juice,Orange juice,0.60

    """

  shelves = "Water and juice,40,2\nFizzy,45,\n"
  with_store(shelved_store(products, substitutes, shelves), () => {
    report = """
      Keep 6 of 9 products.

      Demand                     397.00
      Purchases                  367.00
      Departures                  30.00
      Margin of the full range   169.56
      Margin of the final range  147.57

      Shelf            Space  Used  Products   Earns
      Water and juice     40    36         3   31.32
      Fizzy               45    40         3  116.25

      Final range   Shelf            Width  Demand  Purchases  Earns
      Cola          Fizzy               20  120.00     144.75  57.90
      Diet cola     Fizzy               10   80.00      80.00  33.60
      Lemonade      Fizzy               10   50.00      68.75  24.75
      Still water   Water and juice     18   20.00      32.00   3.20  protected
      Orange juice  Water and juice      9   26.00      26.00  18.20
      Apple juice   Water and juice      9   14.00      15.50   9.92

      Drop 1: Sparkling water, 18 wide on Water and juice, losing 1.44 of margin. Of its 30.00 shoppers:
        12.00  40.00%  buy Still water
         7.20  24.00%  buy Lemonade
         0.30   1.00%  buy Apple juice
        10.50  35.00%  leave

      Drop 2: Cola multipack, 40 wide on Fizzy, losing 14.67 of margin. Of its 45.00 shoppers:
        24.75  55.00%  buy Cola
         6.75  15.00%  buy Lemonade
        13.50  30.00%  leave

      Drop 3: Ginger beer, 7 wide on Fizzy, losing 5.88 of margin. Of its 12.00 shoppers:
        4.80  40.00%  buy Lemonade
        1.20  10.00%  buy Apple juice
        6.00  50.00%  leave

      """

    expect run_command(by_shelves) == CommandResult { exit_code: 0, stdout: report }
  })
}

test "a wide product is only credited with the space that's needed" with scenarios {
  products = "Rice sack,30,1,,Rice,30\nBasmati,40,1,,Rice,10\nRisotto,12,1,,Rice,6\n"
  with_store(shelved_store(products, "Risotto,Basmati,0.25\n", "Rice,44,0\n"), () => {
    report = """
      Keep 2 of 3 products.

      Demand                     82.00
      Purchases                  73.00
      Departures                  9.00
      Margin of the full range   82.00
      Margin of the final range  73.00

      Shelf  Space  Used  Products  Earns
      Rice      44    40         2  73.00

      Final range  Shelf  Width  Demand  Purchases  Earns
      Rice sack    Rice      30   30.00      30.00  30.00
      Basmati      Rice      10   40.00      43.00  43.00

      Drop 1: Risotto, 6 wide on Rice, losing 9.00 of margin. Of its 12.00 shoppers:
        3.00  25.00%  buy Basmati
        9.00  75.00%  leave

      """

    expect run_command(by_shelves) == CommandResult { exit_code: 0, stdout: report }
  })
}

test "a product stays if its shelf couldn't keep its least number without it" with scenarios {
  products = """
    Salt,2,0.50,,Spices,4
    Pepper,3,1,,Spices,5
    Spice rack,50,4,,Spices,20
    Curry kit,40,3,,Spices,16

    """

  substitutes = "Spice rack,Curry kit,0.50\nSpice rack,Pepper,0.10\nPepper,Salt,0.20\n"
  with_store(shelved_store(products, substitutes, "Spices,20,2\n"), () => {
    report = """
      Keep 2 of 4 products.

      Demand                      95.00
      Purchases                   68.60
      Departures                  26.40
      Margin of the full range   324.00
      Margin of the final range  196.80

      Shelf   Space  Used  Products   Earns
      Spices     20    20         2  196.80

      Final range  Shelf   Width  Demand  Purchases   Earns
      Salt         Spices      4    2.00       3.60    1.80
      Curry kit    Spices     16   40.00      65.00  195.00

      Drop 1: Spice rack, 20 wide on Spices, too wide, losing 120.00 of margin. Of its 50.00 shoppers:
        25.00  50.00%  buy Curry kit
         1.00   2.00%  go to 1 other product
        24.00  48.00%  leave

      Drop 2: Pepper, 5 wide on Spices, losing 7.20 of margin. Of its 3.00 shoppers:
        0.60  20.00%  buy Salt
        2.40  80.00%  leave

      """

    expect run_command("p.csv s.csv --shelves h.csv --top 1")
      == CommandResult { exit_code: 0, stdout: report }
  })
}

test "a shelf that just fits is left alone, and one with no space is emptied" with scenarios {
  products = """
    Milk,100,-0.04,,Dairy,30
    Oat drink,10,0.50,,Dairy,10
    Wrapping paper,0,1,,Seasonal,5
    Crackers,0,2,,Seasonal,25
    Mince pies,8,0.25,,Seasonal,12

    """

  substitutes = "Milk,Oat drink,0.20\nMince pies,Crackers,1\nCrackers,Mince pies,1\n"
  shelves = "Seasonal,0,\nDairy,40,1\nSpare bay,50,0\n"
  with_store(shelved_store(products, substitutes, shelves), () => {
    report = """
      Keep 2 of 5 products.

      Demand                     118.00
      Purchases                  110.00
      Departures                   8.00
      Margin of the full range     3.00
      Margin of the final range    1.00

      Shelf      Space  Used  Products  Earns
      Seasonal       0     0         0   0.00
      Dairy         40    40         2   1.00
      Spare bay     50     0         0   0.00

      Final range  Shelf  Width  Demand  Purchases  Earns
      Milk         Dairy     30  100.00     100.00  -4.00
      Oat drink    Dairy     10   10.00      10.00   5.00

      Drop 1: Wrapping paper, 5 wide on Seasonal, too wide, losing 0.00 of margin. Of its 0.00 shoppers:
        0.00  100.00%  leave

      Drop 2: Crackers, 25 wide on Seasonal, too wide, losing 0.00 of margin. Of its 0.00 shoppers:
        0.00  100.00%  leave

      Drop 3: Mince pies, 12 wide on Seasonal, too wide, losing 2.00 of margin. Of its 8.00 shoppers:
        8.00  100.00%  leave

      """

    expect run_command(by_shelves) == CommandResult { exit_code: 0, stdout: report }
  })
}

test "the first shelf that can't be met is named" with scenarios {
  products = """
    Tea,10,1,,Hot drinks,10
    Coffee,20,1,,Hot drinks,10
    White loaf,50,0.20,yes,Bread,14
    Rye,5,0.50,,Bread,7
    Rolls,9,0.40,,Bread,12

    """

  with_store(shelved_store(products, "Rye,Rolls,0.50\n", "Bread,20,2\nHot drinks,30,3\n"), () => {
    expect run_command(by_shelves)
      == refusal(1, "the shelf Bread has a space of 20, but needs 21 to keep at least 2")
  })
}

test "a width has to be whole" with scenarios {
  products = "Tea,10,1,,Hot drinks,10\nCoffee,20,1,,Hot drinks,7.5\n"
  with_store(shelved_store(products, "", "Hot drinks,10,\n"), () => {
    expect run_command(by_shelves) == refusal(
      2,
      "p.csv: line 3: the width must be a whole number from 1 to 1000000000, in digits, not 7.5",
    )
  })
}

test "with a capacity, the shelf and width columns are ignored" with scenarios {
  products = "Tea,10,1,,Nowhere,wide\nCoffee,20,1,,,7.5\n"
  with_store(shelved_store(products, "Tea,Coffee,0.40\n", ""), () => {
    report = """
      Keep 1 of 2 products.

      Demand                     30.00
      Purchases                  24.00
      Departures                  6.00
      Margin of the full range   30.00
      Margin of the final range  24.00

      Final range  Demand  Purchases  Earns
      Coffee        20.00      24.00  24.00

      Drop 1: Tea, losing 6.00 of margin. Of its 10.00 shoppers:
        4.00  40.00%  buy Coffee
        6.00  60.00%  leave

      """

    expect run_command("p.csv s.csv --capacity 1") == CommandResult { exit_code: 0, stdout: report }
  })
}

test "an exact tie goes to the product that's listed first, whatever its shelf" with scenarios {
  products = "a,49,1,,B,49\nb,1,1,,A,1\nc,3,1,,B,3\nd,999,1,,A,50\ne,999,1,,B,50\n"
  with_store(shelved_store(products, "", "A,50,\nB,50,\n"), () => {
    report = run_command(by_shelves).stdout
    expect not report.contains("too wide")
    expect ["Drop 1: a,", "Drop 2: b,", "Drop 3: c,"].all(heading => report.contains(heading))
  })
}

test "nothing is put back, even if it would now fit" with scenarios {
  with_store(
    shelved_store("Gum,1,1,,Till,1\nMints,50,1,,Till,4\nCrate,60,1,,Till,4\n", "", "Till,5,\n"),
    () => {
      expect run_command(by_shelves).stdout.starts_with("Keep 1 of 3 products.\n")
    },
  )
}

fn teas() -> Store {
  products = """
    Breakfast tea,100,0.50,
    Own-brand tea,20,0.30,
    Earl Grey,30,0.60,
    Mint tea,15,0.80,
    Decaf tea,5,0.20,yes

    """

  substitutes = """
    Breakfast tea,Own-brand tea,0.60
    Breakfast tea,Earl Grey,0.10
    Own-brand tea,Breakfast tea,0.50
    Earl Grey,Breakfast tea,0.40
    Mint tea,Earl Grey,0.20

    """

  plain_store(products, substitutes)
}

test "a withdrawn product goes first, though it isn't the cheapest" with scenarios {
  with_store(teas(), () => {
    report = """
      Keep 3 of 5 products.

      Demand                     170.00
      Purchases                  128.00
      Departures                  42.00
      Margin of the full range    87.00
      Margin of the final range   50.80

      Final range    Demand  Purchases  Earns
      Own-brand tea   20.00      80.00  24.00
      Earl Grey       30.00      43.00  25.80
      Decaf tea        5.00       5.00   1.00  protected

      Drop 1: Breakfast tea, withdrawn, losing 26.00 of margin. Of its 100.00 shoppers:
        60.00  60.00%  buy Own-brand tea
        10.00  10.00%  buy Earl Grey
        30.00  30.00%  leave

      Drop 2: Mint tea, losing 10.20 of margin. Of its 15.00 shoppers:
         3.00  20.00%  buy Earl Grey
        12.00  80.00%  leave

      """

    expect run_command("p.csv s.csv --capacity 3 --withdraw 'Breakfast tea'")
      == CommandResult { exit_code: 0, stdout: report }
  })
}

test "it goes even if the range fits, and its name may have spaces around it" with scenarios {
  with_store(teas(), () => {
    report = """
      Keep 4 of 5 products.

      Demand                     170.00
      Purchases                  158.00
      Departures                  12.00
      Margin of the full range    87.00
      Margin of the final range   76.80

      Final range    Demand  Purchases  Earns
      Breakfast tea  100.00     100.00  50.00
      Own-brand tea   20.00      20.00   6.00
      Earl Grey       30.00      33.00  19.80
      Decaf tea        5.00       5.00   1.00  protected

      Drop 1: Mint tea, withdrawn, losing 10.20 of margin. Of its 15.00 shoppers:
         3.00  20.00%  buy Earl Grey
        12.00  80.00%  leave

      """

    expect run_command("p.csv s.csv --capacity 5 --withdraw ' Mint tea '")
      == CommandResult { exit_code: 0, stdout: report }
  })
}

test "withdrawals go in the order given, and each loss is measured then" with scenarios {
  with_store(teas(), () => {
    report = """
      Keep 3 of 5 products.

      Demand                     170.00
      Purchases                  110.00
      Departures                  60.00
      Margin of the full range    87.00
      Margin of the final range   40.00

      Final range    Demand  Purchases  Earns
      Own-brand tea   20.00      90.00  27.00
      Mint tea        15.00      15.00  12.00
      Decaf tea        5.00       5.00   1.00  protected

      Drop 1: Earl Grey, withdrawn, losing 12.00 of margin. Of its 30.00 shoppers:
         7.50  25.00%  buy Own-brand tea
        22.50  75.00%  leave

      Drop 2: Breakfast tea, withdrawn, losing 35.00 of margin. Of its 100.00 shoppers:
        62.50  62.50%  buy Own-brand tea
        37.50  37.50%  leave

      """

    expect run_command("p.csv s.csv --capacity 3 --withdraw 'Earl Grey' --withdraw 'Breakfast tea'")
      == CommandResult { exit_code: 0, stdout: report }
  })
}

test "a withdrawal can gain margin" with scenarios {
  products = "Cheap oil,50,-0.20,\nOlive oil,20,1.50,\nSunflower oil,30,0.40,\n"
  substitutes = "Cheap oil,Sunflower oil,0.50\nCheap oil,Olive oil,0.10\n"
  with_store(plain_store(products, substitutes), () => {
    report = """
      Keep 2 of 3 products.

      Demand                     100.00
      Purchases                   80.00
      Departures                  20.00
      Margin of the full range    32.00
      Margin of the final range   59.50

      Final range    Demand  Purchases  Earns
      Olive oil       20.00      25.00  37.50
      Sunflower oil   30.00      55.00  22.00

      Drop 1: Cheap oil, withdrawn, gaining 27.50 of margin. Of its 50.00 shoppers:
        25.00  50.00%  buy Sunflower oil
         5.00  10.00%  go to 1 other product
        20.00  40.00%  leave

      """

    expect run_command("p.csv s.csv --capacity 9 --withdraw 'Cheap oil' --top 1")
      == CommandResult { exit_code: 0, stdout: report }
  })
}

fn rice_and_pasta() -> Store {
  products = """
    Basmati,40,1,,Rice,10
    Risotto,12,1,,Rice,6
    Rice sack,30,1,,Rice,30
    Spaghetti,60,0.50,,Pasta,8
    Penne,20,0.50,,Pasta,8

    """

  substitutes = """
    Risotto,Basmati,0.25
    Rice sack,Basmati,0.60
    Spaghetti,Penne,0.50
    Spaghetti,Risotto,0.20
    Basmati,Rice sack,0.20

    """

  shelved_store(products, substitutes, "Rice,44,\nPasta,20,\n")
}

test "the room that a withdrawn product took up is free" with scenarios {
  with_store(rice_and_pasta(), () => {
    report = """
      Keep 4 of 5 products.

      Demand                     162.00
      Purchases                  130.00
      Departures                  32.00
      Margin of the full range   122.00
      Margin of the final range   90.00

      Shelf  Space  Used  Products  Earns
      Rice      44    36         2  50.00
      Pasta     20    16         2  40.00

      Final range  Shelf  Width  Demand  Purchases  Earns
      Risotto      Rice       6   12.00      12.00  12.00
      Rice sack    Rice      30   30.00      38.00  38.00
      Spaghetti    Pasta      8   60.00      60.00  30.00
      Penne        Pasta      8   20.00      20.00  10.00

      Drop 1: Basmati, 10 wide on Rice, withdrawn, losing 32.00 of margin. Of its 40.00 shoppers:
         8.00  20.00%  buy Rice sack
        32.00  80.00%  leave

      """

    expect run_command("p.csv s.csv --shelves h.csv --withdraw Basmati")
      == CommandResult { exit_code: 0, stdout: report }
  })
}

test "a product is withdrawn from a shelf that fits, and planning goes on elsewhere"
    with scenarios {
  with_store(rice_and_pasta(), () => {
    report = """
      Keep 3 of 5 products.

      Demand                     162.00
      Purchases                  132.00
      Departures                  30.00
      Margin of the full range   122.00
      Margin of the final range  107.00

      Shelf  Space  Used  Products  Earns
      Rice      44    16         2  82.00
      Pasta     20     8         1  25.00

      Final range  Shelf  Width  Demand  Purchases  Earns
      Basmati      Rice      10   40.00      58.00  58.00
      Risotto      Rice       6   12.00      24.00  24.00
      Penne        Pasta      8   20.00      50.00  25.00

      Drop 1: Spaghetti, 8 wide on Pasta, withdrawn, losing 3.00 of margin. Of its 60.00 shoppers:
        30.00  50.00%  buy Penne
        12.00  20.00%  buy Risotto
        18.00  30.00%  leave

      Drop 2: Rice sack, 30 wide on Rice, losing 12.00 of margin. Of its 30.00 shoppers:
        18.00  60.00%  buy Basmati
        12.00  40.00%  leave

      """

    expect run_command("p.csv s.csv --shelves h.csv --withdraw Spaghetti")
      == CommandResult { exit_code: 0, stdout: report }
  })
}

test "a name to withdraw has to be exactly a product's, and be given once" with scenarios {
  with_store(teas(), () => {
    start = "p.csv s.csv --capacity 3 --withdraw"
    expect run_command("{start} Lapsang")
      == refusal(2, "--withdraw: there's no product called Lapsang")
    expect run_command("{start} 'earl grey'")
      == refusal(2, `--withdraw: there's no product called "earl grey"`)
    expect run_command("{start} ''") == refusal(2, `--withdraw: there's no product called ""`)
    for again in ["Earl Grey", " Earl Grey "] {
      expect run_command("{start} 'Earl Grey' --withdraw 'Mint tea' --withdraw '{again}'")
        == refusal(2, `--withdraw: the product "Earl Grey" is named twice`)
    }
  })
}

test "any product can be named, and all of them can be withdrawn" with scenarios {
  with_store(shelved_store("-x,1,1,,Bay,1\n\"Thé, vert\",1,1,,Bay,1\n", "", "Bay,5,\n"), () => {
    limit = each("-c 5", "--shelves h.csv")
    report = run_command("p.csv s.csv --withdraw 'Thé, vert' --withdraw -x {limit}").stdout
    expect report.starts_with("Keep 0 of 2 products.\n")
    expect report.contains("Drop 1: Thé, vert, ") and report.contains("Drop 2: -x, ")
  })
}

test "there's no plan that withdraws a protected product" with scenarios {
  with_store(shelved_store("Tea,1,1,,Bay,1\nJam,1,1,yes,Bay,1\n", "", "Bay,5,\n"), () => {
    command = "p.csv s.csv {each("-c 5", "--shelves h.csv")} --withdraw Tea --withdraw Jam"
    expect run_command(command)
      == refusal(1, "the product Jam is protected, so it can't be withdrawn")

    // A mistake is reported first, as it is when a shelf can't be met.
    expect run_command("{command} --withdraw Gum").exit_code == 2
  })
}

test "nor one that takes a shelf below its least number" with scenarios {
  with_store(rice_and_pasta(), () => {
    write_file("h.csv", "shelf,space,least\nRice,35,2\nPasta,20,2\n")
    expect run_command("{by_shelves} --withdraw 'Rice sack' --withdraw Penne") == refusal(
      1,
      "the shelf Pasta has to keep at least 2, but its products number 1, after withdrawing Penne",
    )

    expect run_command("{by_shelves} --withdraw Penne --withdraw Basmati") == refusal(
      1,
      "the shelf Rice has a space of 35, but needs 36 to keep at least 2, after withdrawing Basmati",
    )
  })
}

fn line_break_refusal(path: Str, line: Int) -> CommandResult {
  refusal(
    2,
    "{path}: line {line}: a quote isn't closed before a line break, which no cell may have",
  )
}

const noted_products = "name,demand,margin,protected,note\n"

test "ditto marks don't swallow a protected product" with scenarios {
  products = "{noted_products}A,9,1,,local\nB,5,1,,\"\nC,1,1,yes,\"\n"
  with_store(Store { products }, () => {
    expect run_command("p.csv s.csv --capacity 2") == line_break_refusal("p.csv", 3)
  })
}

test "nor do they swallow a chance" with scenarios {
  products = "name,demand,margin,protected\nA,9,1,\nB,5,1,\nC,1,1,yes\n"
  substitutes = "from,to,chance,note\nB,A,0.3,\"\nB,C,0.6,\"\n"
  with_store(Store { products, substitutes }, () => {
    expect run_command("p.csv s.csv --capacity 2") == line_break_refusal("s.csv", 2)
  })
}

test "a cell may have quotes and commas in it, if they're spelled as CSV has them" with scenarios {
  ditto = `""""`
  products = "{noted_products}A,9,1,,\"local, 12\"\" box\"\nB,5,1,,{ditto}\nC,1,1,yes,{ditto}\n"
  substitutes = "from,to,chance,note\r\nB,A,0.3,{ditto}\r\nB,C,0.6,{ditto}\r\n"
  with_store(Store { products, substitutes }, () => {
    report = """
      Keep 2 of 3 products.

      Demand                     15.00
      Purchases                  14.50
      Departures                  0.50
      Margin of the full range   15.00
      Margin of the final range  14.50

      Final range  Demand  Purchases  Earns
      A              9.00      10.50  10.50
      C              1.00       4.00   4.00  protected

      Drop 1: B, losing 0.50 of margin. Of its 5.00 shoppers:
        3.00  60.00%  buy C
        1.50  30.00%  buy A
        0.50  10.00%  leave

      """

    expect run_command("p.csv s.csv --capacity 2") == CommandResult { exit_code: 0, stdout: report }
  })
}

// Valid files, each with a column that's ignored.
table Input   | path: Str | text: Str {
  shelves     | "h.csv"   | "note,shelf,space,least\nx,A,2,\nx,B,1,1\n"
  products    | "p.csv"   | "name,demand,margin,note,protected,shelf,width\na,9,1,x,,A,2\nb,5,1,x,,A,2\n\nc,1,1,x,yes,B,1\n"
  substitutes | "s.csv"   | "from,to,chance,note\nb,a,0.3,x\nb,c,0.6,x\na,b,0.1,x\n"
}

const noted_store = Store {
  products: Input.products.text,
  substitutes: Input.substitutes.text,
  shelves: Input.shelves.text,
}

// Ways for a cell to run past the end of its line. A # stands for what it had in it.
table Overrun | spelling: Str {
  ditto       | `"`
  unclosed    | `"#`
  leading     | "\"\n#\""
  trailing    | "\"#\r\n\""
  lone_return | "\"#\r\""
  many_lines  | "\"#\"\"\n\n,\n\""
  extra_cell  | "\"#\n\",#"
  stray_text  | "\"\n\"#."
}

data Spoiled { line: Size, column: Size, overrun: Overrun }

test "a cell that runs past its line is refused where it starts, in any file, row or column" (
  file: Input,
  first: Spoiled,
  second: Spoiled?,
  has_returns: Bool,
) with scenarios {
  var rows = file.text.lines().map(line => line.split(',').map(cell => "{cell}"))
  var first_line = rows.size
  for spoiled in [first, second else first] {
    line = spoiled.line % rows.size
    if rows[line].any(cell => cell.has('"')) { continue }  // A second quote would close the first.
    edit cell = rows[line][spoiled.column % rows[line].size]
    cell = spoiled.overrun.spelling.replace("#", cell)
    first_line = min(first_line, line + 1)
  }

  ending = if has_returns { "\r\n" } else { "\n" }
  with_store(noted_store, () => {
    write_file(file.path, rows.map(row => row.join(",") + ending).join(""))
    expect run_command(by_shelves) == line_break_refusal(file.path, first_line)
  })
}

fn cut_warning(path: Str) -> Text {
  "shelf-range: {path}: warning: the last line has no line end, so the file may be cut short\n"
}

test "a file that may be cut short is planned from, with a warning" with scenarios {
  products = "name,demand,margin,protected\nB,5,1,\nA,3,0.1,"
  with_store(Store { products }, () => {
    report = """
      Keep 1 of 2 products.

      Demand                     8.00
      Purchases                  5.00
      Departures                 3.00
      Margin of the full range   5.30
      Margin of the final range  5.00

      Final range  Demand  Purchases  Earns
      B              5.00       5.00   5.00

      Drop 1: A, losing 0.30 of margin. Of its 3.00 shoppers:
        3.00  100.00%  leave

      """

    expect run_command("p.csv s.csv --capacity 1")
      == CommandResult { exit_code: 0, stdout: report, stderr: cut_warning("p.csv") }

    write_file("p.csv", "{products}\n")
    write_file("s.csv", "from,to,chance\nA,B,0.")
    expect run_command("p.csv s.csv --capacity 1")
      == CommandResult { exit_code: 0, stdout: report, stderr: cut_warning("s.csv") }
  })
}

test "wherever a file is cut inside a line, it's either refused or warned of" with scenarios {
  file = each(Input.all)
  text = file.text.replace("\n", each("\n", "\r\n"))
  with_store(noted_store, () => {
    for size in 0..=text.size {
      write_file(file.path, text[..size])
      ran = run_command(by_shelves)
      if ran.exit_code != 0 {
        expect ran.stderr.count("\n") == 1 and not ran.stderr.contains("warning")
      } else if text[..size].ends_with("\n") {
        expect ran.stderr == ""
      } else {
        expect ran.stderr == cut_warning(file.path)
        write_file(file.path, "{text[..size]}\n")
        expect run_command(by_shelves) == CommandResult { ..ran, stderr: "" }
      }
    }
  })
}

test "each file that has no final line end gets one warning, and only with a plan" with scenarios {
  with_store(noted_store, () => {
    var warnings = ""
    for file in Input.all {
      if each(false, true) {
        write_file(file.path, file.text.trim_end())
        warnings.add(cut_warning(file.path))
      }
    }

    expect run_command(by_shelves).stderr == warnings
    expect run_command("{by_shelves} --withdraw c")
      == refusal(1, "the product c is protected, so it can't be withdrawn")
  })
}

test "so does a file that's given twice" with scenarios {
  both = "name,demand,margin,protected,shelf,width,space,least\na,1,1,,A,1,1,"
  with_store(Store { products: both }, () => {
    expect run_command("p.csv s.csv --shelves p.csv").stderr == cut_warning("p.csv")
  })
}

test "a best seller that's wider than its shelf doesn't push out those that fit" with scenarios {
  products = """
    Sack,100,1,,Rice,30
    Basmati,20,1,,Rice,10
    Risotto,12,1,,Rice,10

    """

  with_store(shelved_store(products, "", "Rice,20,\n"), () => {
    report = """
      Keep 2 of 3 products.

      Demand                     132.00
      Purchases                   32.00
      Departures                 100.00
      Margin of the full range   132.00
      Margin of the final range   32.00

      Shelf  Space  Used  Products  Earns
      Rice      20    20         2  32.00

      Final range  Shelf  Width  Demand  Purchases  Earns
      Basmati      Rice      10   20.00      20.00  20.00
      Risotto      Rice      10   12.00      12.00  12.00

      Drop 1: Sack, 30 wide on Rice, too wide, losing 100.00 of margin. Of its 100.00 shoppers:
        100.00  100.00%  leave

      """

    expect run_command(by_shelves) == CommandResult { exit_code: 0, stdout: report }
  })
}

test "a product is too wide if it can't fit beside the protected ones" with scenarios {
  products = """
    Still water,20,0.10,yes,Water,18
    Multipack,90,0.50,,Water,23
    Sparkling water,60,0.40,,Water,22
    Tonic,10,0.30,,Water,8

    """

  substitutes = """
    Multipack,Still water,0.50
    Multipack,Sparkling water,0.20
    Tonic,Sparkling water,0.30

    """

  with_store(shelved_store(products, substitutes, "Water,40,\n"), () => {
    report = """
      Keep 2 of 4 products.

      Demand                     180.00
      Purchases                  146.00
      Departures                  34.00
      Margin of the full range    74.00
      Margin of the final range   38.90

      Shelf  Space  Used  Products  Earns
      Water     40    40         2  38.90

      Final range      Shelf  Width  Demand  Purchases  Earns
      Still water      Water     18   20.00      65.00   6.50  protected
      Sparkling water  Water     22   60.00      81.00  32.40

      Drop 1: Multipack, 23 wide on Water, too wide, losing 33.30 of margin. Of its 90.00 shoppers:
        45.00  50.00%  buy Still water
        18.00  20.00%  buy Sparkling water
        27.00  30.00%  leave

      Drop 2: Tonic, 8 wide on Water, losing 1.80 of margin. Of its 10.00 shoppers:
        3.00  30.00%  buy Sparkling water
        7.00  70.00%  leave

      """

    expect run_command(by_shelves) == CommandResult { exit_code: 0, stdout: report }
  })
}

test "so is one that leaves no room for the least number, and withdrawals go before them"
    with scenarios {
  products = """
    Sack,100,1,,Rice,30
    Basmati,20,1,,Rice,10
    Rice bin,6,2,,Rice,50
    Salt,2,0.50,,Spices,4
    Curry kit,10,3,,Spices,16
    Pepper,3,1,,Spices,5
    Cumin,4,1.50,,Spices,6

    """

  substitutes = """
    Sack,Basmati,0.40
    Rice bin,Sack,0.50
    Curry kit,Cumin,0.20

    """

  with_store(shelved_store(products, substitutes, "Spices,20,2\nRice,20,\n"), () => {
    report = """
      Keep 3 of 7 products.

      Demand                     145.00
      Purchases                   70.20
      Departures                  74.80
      Margin of the full range   172.00
      Margin of the final range   73.20

      Shelf   Space  Used  Products  Earns
      Spices     20    11         2  12.00
      Rice       20    10         1  61.20

      Final range  Shelf   Width  Demand  Purchases  Earns
      Basmati      Rice       10   20.00      61.20  61.20
      Pepper       Spices      5    3.00       3.00   3.00
      Cumin        Spices      6    4.00       6.00   9.00

      Drop 1: Salt, 4 wide on Spices, withdrawn, losing 1.00 of margin. Of its 2.00 shoppers:
        2.00  100.00%  leave

      Drop 2: Rice bin, 50 wide on Rice, withdrawn, losing 9.00 of margin. Of its 6.00 shoppers:
        1.20  20.00%  buy Basmati
        4.80  80.00%  leave

      Drop 3: Sack, 30 wide on Rice, too wide, losing 61.80 of margin. Of its 100.00 shoppers:
        40.00  40.00%  buy Basmati
        60.00  60.00%  leave

      Drop 4: Curry kit, 16 wide on Spices, too wide, losing 27.00 of margin. Of its 10.00 shoppers:
        2.00  20.00%  buy Cumin
        8.00  80.00%  leave

      """

    expect run_command("{by_shelves} --withdraw Salt --withdraw 'Rice bin'")
      == CommandResult { exit_code: 0, stdout: report }
  })
}
