// Plans with --withdraw, and its refusals.
import server/scenarios { CommandResult, run_command, write_file }
import ./scene { Store, by_shelves, cut_warning, plain_store, refusal, shelved_store, with_store }

fn teas() -> Store {
  products = """
    Breakfast tea,100,0.50,
    Own-brand tea,20,0.30,
    Earl Grey,30,0.60,
    Mint tea,15,0.80,
    Decaf tea,5,0.20,yes

    """

  substitutes = """
    Breakfast tea,Own-brand tea,0.60
    Breakfast tea,Earl Grey,0.10
    Own-brand tea,Breakfast tea,0.50
    Earl Grey,Breakfast tea,0.40
    Mint tea,Earl Grey,0.20

    """

  plain_store(products, substitutes)
}

fn rice_and_pasta() -> Store {
  products = """
    Basmati,40,1,,Rice,10
    Risotto,12,1,,Rice,6
    Rice sack,30,1,,Rice,30
    Spaghetti,60,0.50,,Pasta,8
    Penne,20,0.50,,Pasta,8

    """

  substitutes = """
    Risotto,Basmati,0.25
    Rice sack,Basmati,0.60
    Spaghetti,Penne,0.50
    Spaghetti,Risotto,0.20
    Basmati,Rice sack,0.20

    """

  shelved_store(products, substitutes, "Rice,44,\nPasta,20,\n")
}

test "a withdrawn product goes first, though it isn't the cheapest" with scenarios {
  with_store(teas(), () => {
    report = """
      Keep 3 of 5 products.

      Demand                     170.00
      Purchases                  128.00
      Departures                  42.00
      Margin of the full range    87.00
      Margin of the final range   50.80

      Final range    Demand  Purchases  Earns
      Own-brand tea   20.00      80.00  24.00
      Earl Grey       30.00      43.00  25.80
      Decaf tea        5.00       5.00   1.00  protected

      Drop 1: Breakfast tea, withdrawn, losing 26.00 of margin. Of its 100.00 shoppers:
        60.00  60.00%  buy Own-brand tea
        10.00  10.00%  buy Earl Grey
        30.00  30.00%  leave

      Drop 2: Mint tea, losing 10.20 of margin. Of its 15.00 shoppers:
         3.00  20.00%  buy Earl Grey
        12.00  80.00%  leave

      """

    expect run_command("p.csv s.csv --capacity 3 --withdraw 'Breakfast tea'")
      == CommandResult { exit_code: 0, stdout: report }
  })
}

test "a product is withdrawn even if the range fits, and its name may have spaces around it"
    with scenarios {
  with_store(teas(), () => {
    report = """
      Keep 4 of 5 products.

      Demand                     170.00
      Purchases                  158.00
      Departures                  12.00
      Margin of the full range    87.00
      Margin of the final range   76.80

      Final range    Demand  Purchases  Earns
      Breakfast tea  100.00     100.00  50.00
      Own-brand tea   20.00      20.00   6.00
      Earl Grey       30.00      33.00  19.80
      Decaf tea        5.00       5.00   1.00  protected

      Drop 1: Mint tea, withdrawn, losing 10.20 of margin. Of its 15.00 shoppers:
         3.00  20.00%  buy Earl Grey
        12.00  80.00%  leave

      """

    expect run_command("p.csv s.csv --capacity 5 --withdraw ' Mint tea '")
      == CommandResult { exit_code: 0, stdout: report }
  })
}

test "withdrawals go in the order given, and each loss is measured then" with scenarios {
  with_store(teas(), () => {
    report = """
      Keep 3 of 5 products.

      Demand                     170.00
      Purchases                  110.00
      Departures                  60.00
      Margin of the full range    87.00
      Margin of the final range   40.00

      Final range    Demand  Purchases  Earns
      Own-brand tea   20.00      90.00  27.00
      Mint tea        15.00      15.00  12.00
      Decaf tea        5.00       5.00   1.00  protected

      Drop 1: Earl Grey, withdrawn, losing 12.00 of margin. Of its 30.00 shoppers:
         7.50  25.00%  buy Own-brand tea
        22.50  75.00%  leave

      Drop 2: Breakfast tea, withdrawn, losing 35.00 of margin. Of its 100.00 shoppers:
        62.50  62.50%  buy Own-brand tea
        37.50  37.50%  leave

      """

    expect run_command("p.csv s.csv --capacity 3 --withdraw 'Earl Grey' --withdraw 'Breakfast tea'")
      == CommandResult { exit_code: 0, stdout: report }
  })
}

test "a withdrawal can gain margin" with scenarios {
  products = "Cheap oil,50,-0.20,\nOlive oil,20,1.50,\nSunflower oil,30,0.40,\n"
  substitutes = "Cheap oil,Sunflower oil,0.50\nCheap oil,Olive oil,0.10\n"
  with_store(plain_store(products, substitutes), () => {
    report = """
      Keep 2 of 3 products.

      Demand                     100.00
      Purchases                   80.00
      Departures                  20.00
      Margin of the full range    32.00
      Margin of the final range   59.50

      Final range    Demand  Purchases  Earns
      Olive oil       20.00      25.00  37.50
      Sunflower oil   30.00      55.00  22.00

      Drop 1: Cheap oil, withdrawn, gaining 27.50 of margin. Of its 50.00 shoppers:
        25.00  50.00%  buy Sunflower oil
         5.00  10.00%  go to 1 other product
        20.00  40.00%  leave

      """

    expect run_command("p.csv s.csv --capacity 9 --withdraw 'Cheap oil' --top 1")
      == CommandResult { exit_code: 0, stdout: report }
  })
}

test "the room that a withdrawn product took up is free" with scenarios {
  with_store(rice_and_pasta(), () => {
    report = """
      Keep 4 of 5 products.

      Demand                     162.00
      Purchases                  130.00
      Departures                  32.00
      Margin of the full range   122.00
      Margin of the final range   90.00

      Shelf  Space  Used  Products  Earns
      Rice      44    36         2  50.00
      Pasta     20    16         2  40.00

      Final range  Shelf  Width  Demand  Purchases  Earns
      Risotto      Rice       6   12.00      12.00  12.00
      Rice sack    Rice      30   30.00      38.00  38.00
      Spaghetti    Pasta      8   60.00      60.00  30.00
      Penne        Pasta      8   20.00      20.00  10.00

      Drop 1: Basmati, 10 wide on Rice, withdrawn, losing 32.00 of margin. Of its 40.00 shoppers:
         8.00  20.00%  buy Rice sack
        32.00  80.00%  leave

      """

    expect run_command("p.csv s.csv --shelves h.csv --withdraw Basmati")
      == CommandResult { exit_code: 0, stdout: report }
  })
}

test "a product is withdrawn from a shelf that fits, and planning goes on elsewhere"
    with scenarios {
  with_store(rice_and_pasta(), () => {
    report = """
      Keep 3 of 5 products.

      Demand                     162.00
      Purchases                  132.00
      Departures                  30.00
      Margin of the full range   122.00
      Margin of the final range  107.00

      Shelf  Space  Used  Products  Earns
      Rice      44    16         2  82.00
      Pasta     20     8         1  25.00

      Final range  Shelf  Width  Demand  Purchases  Earns
      Basmati      Rice      10   40.00      58.00  58.00
      Risotto      Rice       6   12.00      24.00  24.00
      Penne        Pasta      8   20.00      50.00  25.00

      Drop 1: Spaghetti, 8 wide on Pasta, withdrawn, losing 3.00 of margin. Of its 60.00 shoppers:
        30.00  50.00%  buy Penne
        12.00  20.00%  buy Risotto
        18.00  30.00%  leave

      Drop 2: Rice sack, 30 wide on Rice, losing 12.00 of margin. Of its 30.00 shoppers:
        18.00  60.00%  buy Basmati
        12.00  40.00%  leave

      """

    expect run_command("p.csv s.csv --shelves h.csv --withdraw Spaghetti")
      == CommandResult { exit_code: 0, stdout: report }
  })
}

test "a report says which drops were withdrawn, and which were too wide" with scenarios {
  products = """
    Sack,40,-0.10,,Rice,30
    Basmati,20,1,,Rice,10
    Risotto,12,1,,Rice,8
    Wild rice,4,2,,Rice,7
    Jasmine,10,1.20,,Rice,9

    """

  substitutes = "Jasmine,Sack,0.50\nSack,Basmati,0.40\nWild rice,Risotto,0.25\n"
  with_store(shelved_store(products, substitutes, "Rice,20,1"), () => {
    report = """
      Keep 2 of 5 products.

      Demand                     86.00
      Purchases                  51.00
      Departures                 35.00
      Margin of the full range   48.00
      Margin of the final range  51.00

      Shelf  Space  Used  Products  Earns
      Rice      20    18         2  51.00

      Final range  Shelf  Width  Demand  Purchases  Earns
      Basmati      Rice      10   20.00      38.00  38.00
      Risotto      Rice       8   12.00      13.00  13.00

      Drop 1: Jasmine, 9 wide on Rice, withdrawn, losing 12.50 of margin. Of its 10.00 shoppers:
        2.00  20.00%  buy Basmati
        8.00  80.00%  leave

      Drop 2: Sack, 30 wide on Rice, too wide, gaining 22.50 of margin. Of its 40.00 shoppers:
        16.00  40.00%  buy Basmati
        24.00  60.00%  leave

      Drop 3: Wild rice, 7 wide on Rice, losing 7.00 of margin. Of its 4.00 shoppers:
        1.00  25.00%  buy Risotto
        3.00  75.00%  leave

      """

    expect run_command("{by_shelves} --withdraw Jasmine")
      == CommandResult { exit_code: 0, stdout: report, stderr: cut_warning("h.csv") }
  })
}

test "a name to withdraw has to be exactly a product's, and be given once" with scenarios {
  with_store(teas(), () => {
    start = "p.csv s.csv --capacity 3 --withdraw"
    expect run_command("{start} Lapsang")
      == refusal(2, "--withdraw: there's no product called Lapsang")
    expect run_command("{start} 'earl grey'")
      == refusal(2, `--withdraw: there's no product called "earl grey"`)
    expect run_command("{start} ''") == refusal(2, `--withdraw: there's no product called ""`)
    for again in ["Earl Grey", " Earl Grey "] {
      expect run_command("{start} 'Earl Grey' --withdraw 'Mint tea' --withdraw '{again}'")
        == refusal(2, `--withdraw: the product "Earl Grey" is named twice`)
    }
  })
}

test "any product can be named to withdraw, and all of them can be withdrawn" with scenarios {
  with_store(shelved_store("-x,1,1,,Bay,1\n\"Thé, vert\",1,1,,Bay,1\n", "", "Bay,5,\n"), () => {
    limit = each("-c 5", "--shelves h.csv")
    report = run_command("p.csv s.csv --withdraw 'Thé, vert' --withdraw -x {limit}").stdout
    expect report.starts_with("Keep 0 of 2 products.\n")
    expect report.contains("Drop 1: Thé, vert, ") and report.contains("Drop 2: -x, ")
  })
}

test "there's no plan that withdraws a protected product" with scenarios {
  with_store(shelved_store("Tea,1,1,,Bay,1\nJam,1,1,yes,Bay,1\n", "", "Bay,5,\n"), () => {
    command = "p.csv s.csv {each("-c 5", "--shelves h.csv")} --withdraw Tea --withdraw Jam"
    expect run_command(command)
      == refusal(1, "the product Jam is protected, so it can't be withdrawn")

    // A mistake is reported first, as it is when a shelf can't be met.
    expect run_command("{command} --withdraw Gum").exit_code == 2
  })
}

test "a protected product that's withdrawn is named ahead of the capacity" with scenarios {
  with_store(plain_store("Milk,100,0.04,yes\nBread,50,0.10,yes\nJam,10,0.50,\n", ""), () => {
    expect run_command("p.csv s.csv --capacity 1 --withdraw Jam --withdraw Bread")
      == refusal(1, "the product Bread is protected, so it can't be withdrawn")
  })
}

test "there's no plan whose withdrawals take a shelf below its least number" with scenarios {
  with_store(rice_and_pasta(), () => {
    write_file("h.csv", "shelf,space,least\nRice,35,2\nPasta,20,2\n")
    expect run_command("{by_shelves} --withdraw 'Rice sack' --withdraw Penne") == refusal(
      1,
      "the shelf Pasta has to keep at least 2, but its products number 1, after withdrawing Penne",
    )

    expect run_command("{by_shelves} --withdraw Penne --withdraw Basmati") == refusal(
      1,
      "the shelf Rice has a space of 35, but needs 36 to keep at least 2, after withdrawing Basmati",
    )
  })
}

test "a shelf's refusal names its withdrawn products, and not those that are too wide"
    with scenarios {
  products = "Sack,30,1,,Rice,30\nBasmati,20,1,,Rice,10\nRisotto,12,1,,Rice,8\n"
  with_store(shelved_store(products, "", "Rice,20,2\n"), () => {
    expect run_command("{by_shelves} --withdraw Basmati") == refusal(
      1,
      "the shelf Rice has a space of 20, but needs 38 to keep at least 2, after withdrawing Basmati",
    )
  })
}
