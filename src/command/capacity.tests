// Plans for a capacity, and the choice between that and shelves.
import server/scenarios { CommandResult, run_command, write_file }
import ./scene { example, plain_store, refusal, shelved_store, with_store }

test "the example is planned for each capacity" with scenarios {
  with_store(example, () => {
    for capacity in 1..=8 {
      ran = run_command("p.csv s.csv --capacity {capacity}")
      expect ran.exit_code == 0 and ran.stderr == ""
      expect ran.stdout.starts_with("Keep {min(capacity, 7)} of 7 products.\n")
      expect ran.stdout.count("\nDrop ") == max(7 - capacity, 0)
      expect ran.stdout.contains("\nStill water ")
    }

    expect run_command("p.csv s.csv -c 4 --top 1").stdout.count(" buy ") == 3
  })
}

test "an empty catalog, or an empty shelf, still has a plan" with scenarios {
  with_store(plain_store("", ""), () => {
    expect run_command("p.csv s.csv -c 3").stdout.starts_with("Keep 0 of 0 products.\n")
    write_file("p.csv", "name,demand,margin,protected\nTea,2,1,\n")
    expect run_command("p.csv s.csv -c 0").stdout.ends_with(":\n  2.00  100.00%  leave\n")
  })
}

test "a drop can gain margin, and dropping stops once the range fits" with scenarios {
  products = "Milk,100,-0.04,\nBread,50,-0.10,\nOat drink,10,0.50,\n"
  with_store(plain_store(products, "Milk,Oat drink,0.20\n"), () => {
    report = """
      Keep 2 of 3 products.

      Demand                     160.00
      Purchases                   80.00
      Departures                  80.00
      Margin of the full range    -4.00
      Margin of the final range   10.00

      Final range  Demand  Purchases  Earns
      Bread         50.00      50.00  -5.00
      Oat drink     10.00      30.00  15.00

      Drop 1: Milk, gaining 14.00 of margin. Of its 100.00 shoppers:
        20.00  20.00%  buy Oat drink
        80.00  80.00%  leave

      """

    expect run_command("p.csv s.csv --capacity 2") == CommandResult { exit_code: 0, stdout: report }
  })
}

test "there's no plan if the protected products outnumber the capacity" with scenarios {
  with_store(plain_store("Milk,100,0.04,yes\nBread,50,0.10,yes\nJam,10,0.50,\n", ""), () => {
    expect run_command("p.csv s.csv --capacity 1")
      == refusal(1, "the capacity is 1, but the protected products need 2")
  })
}

test "with a capacity, the shelf and width columns are ignored" with scenarios {
  products = "Tea,10,1,,Nowhere,wide\nCoffee,20,1,,,7.5\n"
  with_store(shelved_store(products, "Tea,Coffee,0.40\n", ""), () => {
    report = """
      Keep 1 of 2 products.

      Demand                     30.00
      Purchases                  24.00
      Departures                  6.00
      Margin of the full range   30.00
      Margin of the final range  24.00

      Final range  Demand  Purchases  Earns
      Coffee        20.00      24.00  24.00

      Drop 1: Tea, losing 6.00 of margin. Of its 10.00 shoppers:
        4.00  40.00%  buy Coffee
        6.00  60.00%  leave

      """

    expect run_command("p.csv s.csv --capacity 1") == CommandResult { exit_code: 0, stdout: report }
  })
}

test "the capacity has to be given, as a whole number" with scenarios {
  with_store(example, () => {
    for option in ["", "-c 2.5", "-c -1", "-c many"] {
      ran = run_command("p.csv s.csv {option}")
      expect ran.exit_code == 2 and ran.stdout == ""
    }
  })
}

test "exactly one of the capacity and the shelves has to be given" with scenarios {
  with_store(example, () => {
    write_file("h.csv", "shelf,space,least\nHot drinks,10,\n")
    expect run_command("p.csv s.csv {each("", "--shelves h.csv --capacity 1")}")
      == refusal(2, "give either --capacity or --shelves, and not both (see --help)")
  })
}
