// Plans for shelves, and the products that are too wide for them.
import server/scenarios { CommandResult, run_command, write_file }
import ./scene { by_shelves, refusal, shelved_store, with_store }

test "shoppers cross shelves, which are listed in their file's order" with scenarios {
  products = """
    Cola,120,0.40,,Fizzy,20
    Diet cola,80,0.42,,Fizzy,10
    Cola multipack,45,0.60,,Fizzy,40
    Lemonade,50,0.36,,Fizzy,10
    Ginger beer,12,0.60,,Fizzy,7
    Still water,20,0.10,yes,Water and juice,18
    Sparkling water,30,0.22,,Water and juice,18
    Orange juice,26,0.70,,Water and juice,9
    Apple juice,14,0.64,,Water and juice,9

    """

  substitutes = """
    Cola,Diet cola,0.30
    Cola,Cola multipack,0.35
    Diet cola,Cola,0.25
    Cola multipack,Cola,0.55
    Cola multipack,Lemonade,0.15
    Lemonade,Sparkling water,0.30
    Lemonade,Ginger beer,0.20
    Ginger beer,Lemonade,0.40
    Ginger beer,Apple juice,0.10
    Sparkling water,Still water,0.40
    Sparkling water,Lemonade,0.20
    Sparkling water,Ginger beer,0.10
    Orange juice,Apple juice,0.50
    Apple juice,Orange juice,0.60

    """

  shelves = "Water and juice,40,2\nFizzy,45,\n"
  with_store(shelved_store(products, substitutes, shelves), () => {
    report = """
      Keep 6 of 9 products.

      Demand                     397.00
      Purchases                  367.00
      Departures                  30.00
      Margin of the full range   169.56
      Margin of the final range  147.57

      Shelf            Space  Used  Products   Earns
      Water and juice     40    36         3   31.32
      Fizzy               45    40         3  116.25

      Final range   Shelf            Width  Demand  Purchases  Earns
      Cola          Fizzy               20  120.00     144.75  57.90
      Diet cola     Fizzy               10   80.00      80.00  33.60
      Lemonade      Fizzy               10   50.00      68.75  24.75
      Still water   Water and juice     18   20.00      32.00   3.20  protected
      Orange juice  Water and juice      9   26.00      26.00  18.20
      Apple juice   Water and juice      9   14.00      15.50   9.92

      Drop 1: Sparkling water, 18 wide on Water and juice, losing 1.44 of margin. Of its 30.00 shoppers:
        12.00  40.00%  buy Still water
         7.20  24.00%  buy Lemonade
         0.30   1.00%  buy Apple juice
        10.50  35.00%  leave

      Drop 2: Cola multipack, 40 wide on Fizzy, losing 14.67 of margin. Of its 45.00 shoppers:
        24.75  55.00%  buy Cola
         6.75  15.00%  buy Lemonade
        13.50  30.00%  leave

      Drop 3: Ginger beer, 7 wide on Fizzy, losing 5.88 of margin. Of its 12.00 shoppers:
        4.80  40.00%  buy Lemonade
        1.20  10.00%  buy Apple juice
        6.00  50.00%  leave

      """

    expect run_command(by_shelves) == CommandResult { exit_code: 0, stdout: report }
  })
}

test "a wide product is only credited with the space that's needed" with scenarios {
  products = "Rice sack,30,1,,Rice,30\nBasmati,40,1,,Rice,10\nRisotto,12,1,,Rice,6\n"
  with_store(shelved_store(products, "Risotto,Basmati,0.25\n", "Rice,44,0\n"), () => {
    report = """
      Keep 2 of 3 products.

      Demand                     82.00
      Purchases                  73.00
      Departures                  9.00
      Margin of the full range   82.00
      Margin of the final range  73.00

      Shelf  Space  Used  Products  Earns
      Rice      44    40         2  73.00

      Final range  Shelf  Width  Demand  Purchases  Earns
      Rice sack    Rice      30   30.00      30.00  30.00
      Basmati      Rice      10   40.00      43.00  43.00

      Drop 1: Risotto, 6 wide on Rice, losing 9.00 of margin. Of its 12.00 shoppers:
        3.00  25.00%  buy Basmati
        9.00  75.00%  leave

      """

    expect run_command(by_shelves) == CommandResult { exit_code: 0, stdout: report }
  })
}

test "an exact tie goes to the product that's listed first, whatever its shelf" with scenarios {
  products = "a,49,1,,B,49\nb,1,1,,A,1\nc,3,1,,B,3\nd,999,1,,A,50\ne,999,1,,B,50\n"
  with_store(shelved_store(products, "", "A,50,\nB,50,\n"), () => {
    report = run_command(by_shelves).stdout
    expect not report.contains("too wide")
    expect ["Drop 1: a,", "Drop 2: b,", "Drop 3: c,"].all(heading => report.contains(heading))
  })
}

test "nothing is put back on a shelf, even if it would now fit" with scenarios {
  with_store(
    shelved_store("Gum,1,1,,Till,1\nMints,50,1,,Till,4\nCrate,60,1,,Till,4\n", "", "Till,5,\n"),
    () => {
      expect run_command(by_shelves).stdout.starts_with("Keep 1 of 3 products.\n")
    },
  )
}

test "a shelf that just fits is left alone, and one with no space is emptied" with scenarios {
  products = """
    Milk,100,-0.04,,Dairy,30
    Oat drink,10,0.50,,Dairy,10
    Wrapping paper,0,1,,Seasonal,5
    Crackers,0,2,,Seasonal,25
    Mince pies,8,0.25,,Seasonal,12

    """

  substitutes = "Milk,Oat drink,0.20\nMince pies,Crackers,1\nCrackers,Mince pies,1\n"
  shelves = "Seasonal,0,\nDairy,40,1\nSpare bay,50,0\n"
  with_store(shelved_store(products, substitutes, shelves), () => {
    report = """
      Keep 2 of 5 products.

      Demand                     118.00
      Purchases                  110.00
      Departures                   8.00
      Margin of the full range     3.00
      Margin of the final range    1.00

      Shelf      Space  Used  Products  Earns
      Seasonal       0     0         0   0.00
      Dairy         40    40         2   1.00
      Spare bay     50     0         0   0.00

      Final range  Shelf  Width  Demand  Purchases  Earns
      Milk         Dairy     30  100.00     100.00  -4.00
      Oat drink    Dairy     10   10.00      10.00   5.00

      Drop 1: Wrapping paper, 5 wide on Seasonal, too wide, losing 0.00 of margin. Of its 0.00 shoppers:
        0.00  100.00%  leave

      Drop 2: Crackers, 25 wide on Seasonal, too wide, losing 0.00 of margin. Of its 0.00 shoppers:
        0.00  100.00%  leave

      Drop 3: Mince pies, 12 wide on Seasonal, too wide, losing 2.00 of margin. Of its 8.00 shoppers:
        8.00  100.00%  leave

      """

    expect run_command(by_shelves) == CommandResult { exit_code: 0, stdout: report }
  })
}

test "the table of shelves is printed if there are shelves, even with no products" with scenarios {
  with_store(shelved_store("", "", ""), () => {
    expect run_command(by_shelves).stdout.ends_with("Margin of the final range  0.00\n")
    write_file("h.csv", "shelf,space,least\nBay,5,\n")
    expect run_command(by_shelves).stdout.ends_with("Earns\nBay        5     0         0   0.00\n")
  })
}

test "a shelf's name can't send control characters to the terminal" with scenarios {
  name = "a\u{1b}[2J"
  with_store(
    shelved_store("Tea,1,1,,{name},1\nJam,1,1,,{name},1\n", "", "{name},1,{each(1, 3)}\n"),
    () => {
      ran = run_command(by_shelves)
      expect (ran.stdout + ran.stderr).contains("[2J")
      expect not (ran.stdout + ran.stderr).contains("\u{1b}")
    },
  )
}

test "the first shelf that can't be met is named" with scenarios {
  products = """
    Tea,10,1,,Hot drinks,10
    Coffee,20,1,,Hot drinks,10
    White loaf,50,0.20,yes,Bread,14
    Rye,5,0.50,,Bread,7
    Rolls,9,0.40,,Bread,12

    """

  with_store(shelved_store(products, "Rye,Rolls,0.50\n", "Bread,20,2\nHot drinks,30,3\n"), () => {
    expect run_command(by_shelves)
      == refusal(1, "the shelf Bread has a space of 20, but needs 21 to keep at least 2")
  })
}

test "a product stays if its shelf couldn't keep its least number without it" with scenarios {
  products = """
    Salt,2,0.50,,Spices,4
    Pepper,3,1,,Spices,5
    Spice rack,50,4,,Spices,20
    Curry kit,40,3,,Spices,16

    """

  substitutes = "Spice rack,Curry kit,0.50\nSpice rack,Pepper,0.10\nPepper,Salt,0.20\n"
  with_store(shelved_store(products, substitutes, "Spices,20,2\n"), () => {
    report = """
      Keep 2 of 4 products.

      Demand                      95.00
      Purchases                   68.60
      Departures                  26.40
      Margin of the full range   324.00
      Margin of the final range  196.80

      Shelf   Space  Used  Products   Earns
      Spices     20    20         2  196.80

      Final range  Shelf   Width  Demand  Purchases   Earns
      Salt         Spices      4    2.00       3.60    1.80
      Curry kit    Spices     16   40.00      65.00  195.00

      Drop 1: Spice rack, 20 wide on Spices, too wide, losing 120.00 of margin. Of its 50.00 shoppers:
        25.00  50.00%  buy Curry kit
         1.00   2.00%  go to 1 other product
        24.00  48.00%  leave

      Drop 2: Pepper, 5 wide on Spices, losing 7.20 of margin. Of its 3.00 shoppers:
        0.60  20.00%  buy Salt
        2.40  80.00%  leave

      """

    expect run_command("p.csv s.csv --shelves h.csv --top 1")
      == CommandResult { exit_code: 0, stdout: report }
  })
}

test "a best seller that's wider than its shelf doesn't push out those that fit" with scenarios {
  products = """
    Sack,100,1,,Rice,30
    Basmati,20,1,,Rice,10
    Risotto,12,1,,Rice,10

    """

  with_store(shelved_store(products, "", "Rice,20,\n"), () => {
    report = """
      Keep 2 of 3 products.

      Demand                     132.00
      Purchases                   32.00
      Departures                 100.00
      Margin of the full range   132.00
      Margin of the final range   32.00

      Shelf  Space  Used  Products  Earns
      Rice      20    20         2  32.00

      Final range  Shelf  Width  Demand  Purchases  Earns
      Basmati      Rice      10   20.00      20.00  20.00
      Risotto      Rice      10   12.00      12.00  12.00

      Drop 1: Sack, 30 wide on Rice, too wide, losing 100.00 of margin. Of its 100.00 shoppers:
        100.00  100.00%  leave

      """

    expect run_command(by_shelves) == CommandResult { exit_code: 0, stdout: report }
  })
}

test "a product is too wide if it can't fit beside the protected ones" with scenarios {
  products = """
    Still water,20,0.10,yes,Water,18
    Multipack,90,0.50,,Water,23
    Sparkling water,60,0.40,,Water,22
    Tonic,10,0.30,,Water,8

    """

  substitutes = """
    Multipack,Still water,0.50
    Multipack,Sparkling water,0.20
    Tonic,Sparkling water,0.30

    """

  with_store(shelved_store(products, substitutes, "Water,40,\n"), () => {
    report = """
      Keep 2 of 4 products.

      Demand                     180.00
      Purchases                  146.00
      Departures                  34.00
      Margin of the full range    74.00
      Margin of the final range   38.90

      Shelf  Space  Used  Products  Earns
      Water     40    40         2  38.90

      Final range      Shelf  Width  Demand  Purchases  Earns
      Still water      Water     18   20.00      65.00   6.50  protected
      Sparkling water  Water     22   60.00      81.00  32.40

      Drop 1: Multipack, 23 wide on Water, too wide, losing 33.30 of margin. Of its 90.00 shoppers:
        45.00  50.00%  buy Still water
        18.00  20.00%  buy Sparkling water
        27.00  30.00%  leave

      Drop 2: Tonic, 8 wide on Water, losing 1.80 of margin. Of its 10.00 shoppers:
        3.00  30.00%  buy Sparkling water
        7.00  70.00%  leave

      """

    expect run_command(by_shelves) == CommandResult { exit_code: 0, stdout: report }
  })
}

test "a product that leaves no room for the least number is too wide, and goes after withdrawals"
    with scenarios {
  products = """
    Sack,100,1,,Rice,30
    Basmati,20,1,,Rice,10
    Rice bin,6,2,,Rice,50
    Salt,2,0.50,,Spices,4
    Curry kit,10,3,,Spices,16
    Pepper,3,1,,Spices,5
    Cumin,4,1.50,,Spices,6

    """

  substitutes = """
    Sack,Basmati,0.40
    Rice bin,Sack,0.50
    Curry kit,Cumin,0.20

    """

  with_store(shelved_store(products, substitutes, "Spices,20,2\nRice,20,\n"), () => {
    report = """
      Keep 3 of 7 products.

      Demand                     145.00
      Purchases                   70.20
      Departures                  74.80
      Margin of the full range   172.00
      Margin of the final range   73.20

      Shelf   Space  Used  Products  Earns
      Spices     20    11         2  12.00
      Rice       20    10         1  61.20

      Final range  Shelf   Width  Demand  Purchases  Earns
      Basmati      Rice       10   20.00      61.20  61.20
      Pepper       Spices      5    3.00       3.00   3.00
      Cumin        Spices      6    4.00       6.00   9.00

      Drop 1: Salt, 4 wide on Spices, withdrawn, losing 1.00 of margin. Of its 2.00 shoppers:
        2.00  100.00%  leave

      Drop 2: Rice bin, 50 wide on Rice, withdrawn, losing 9.00 of margin. Of its 6.00 shoppers:
        1.20  20.00%  buy Basmati
        4.80  80.00%  leave

      Drop 3: Sack, 30 wide on Rice, too wide, losing 61.80 of margin. Of its 100.00 shoppers:
        40.00  40.00%  buy Basmati
        60.00  60.00%  leave

      Drop 4: Curry kit, 16 wide on Spices, too wide, losing 27.00 of margin. Of its 10.00 shoppers:
        2.00  20.00%  buy Cumin
        8.00  80.00%  leave

      """

    expect run_command("{by_shelves} --withdraw Salt --withdraw 'Rice bin'")
      == CommandResult { exit_code: 0, stdout: report }
  })
}
