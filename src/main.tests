// These tests run the real main on a simulated machine.
import server/scenarios { CommandResult, run_command, write_file }

const example_products: [u8] = embed "../example/products.csv"
const example_substitutes: [u8] = embed "../example/substitutes.csv"

fn with_example(scene: fn()) {
  scenarios.run(main, autostart: false, () => {
    write_file("p.csv", example_products)
    write_file("s.csv", example_substitutes)
    scene()
  })
}

fn refusal(exit_code: u8, message: Str) -> CommandResult {
  CommandResult { exit_code, stderr: "shelf-range: {message}\n" }
}

test "the example is planned for each capacity" with scenarios {
  with_example(() => {
    for capacity in 1..=8 {
      ran = run_command("p.csv s.csv --capacity {capacity}")
      expect ran.exit_code == 0 and ran.stderr == ""
      expect ran.stdout.starts_with("Keep {min(capacity, 7)} of 7 products.\n")
      expect ran.stdout.count("\nDrop ") == max(7 - capacity, 0)
      expect ran.stdout.contains("\nStill water ")
    }

    expect run_command("p.csv s.csv -c 4 --top 1").stdout.count(" buy ") == 3
  })
}

test "an empty catalog, or an empty shelf, still has a plan" with scenarios {
  with_example(() => {
    write_file("s.csv", "from,to,chance\n")
    write_file("p.csv", "name,demand,margin,protected\n")
    expect run_command("p.csv s.csv -c 3").stdout.starts_with("Keep 0 of 0 products.\n")
    write_file("p.csv", "name,demand,margin,protected\nTea,2,1,\n")
    expect run_command("p.csv s.csv -c 0").stdout.ends_with(":\n  2.00  100.00%  leave\n")
  })
}

test "a refusal says what's wrong and where, and prints no plan" with scenarios {
  with_example(() => {
    expect run_command("p.csv s.csv -c 0")
      == refusal(1, "the capacity is 0, but the protected products need 1")
    expect run_command("p.csv x.csv -c 4") == refusal(2, "x.csv: no such file or folder")
    expect run_command("s.csv p.csv -c 4")
      == refusal(2, "s.csv: the header has no column called name")

    write_file("s.csv", "from,to,chance\nCola,Iced tea,0.5\n")
    expect run_command("p.csv s.csv -c 4")
      == refusal(2, `s.csv: line 2: there's no product called "Iced tea"`)
  })
}

test "a file that isn't UTF-8 is refused with the line that isn't" with scenarios {
  with_example(() => {
    write_file("p.csv", concat(["name,demand,margin,protected\nTea,1,1,\nCaf", [0xe9], ",1,1,\n"]))
    expect run_command("p.csv s.csv -c 1") == refusal(2, "p.csv: line 3: the text isn't UTF-8")
  })
}

// A blank line and a cell of two lines come first, so a row's line isn't just its number.
table Sample  | path: Str | top: Str                                     | row: Str {
  products    | "p.csv"   | "name,demand,margin,protected,x\n\na,1,1,,\"\n\"\n" | "b,1.5,2,no,"
  substitutes | "s.csv"   | "from,to,chance,x\r\n\r\nb,a,1,\"\r\n\"\r\n" | "a,b,0.5,"
}

test "whatever byte spoils a row, the refusal names its file and line" (
  sample: Sample,
  stray: u8,
  place: Size,
  is_last: Bool,
) with scenarios {
  scenarios.run(main, autostart: false, () => {
    write_file("p.csv", "{Sample.products.top}{Sample.products.row}")
    write_file("s.csv", "from,to,chance\n")
    var row = copy sample.row.bytes
    row[place % row.size] = stray
    write_file(sample.path, concat([sample.top, row, if is_last { "" } else { "\n" }]))

    ran = run_command("p.csv s.csv -c 1")
    if ran.exit_code == 0 { return }
    line = if row[0] == '\n' { 6 } else { 5 }
    expect ran.exit_code == 2 and ran.stdout == ""
    expect ran.stderr.starts_with("shelf-range: {sample.path}: ")
    expect ran.stderr.contains("line {line}")
  })
}

test "the capacity has to be given, as a whole number" with scenarios {
  with_example(() => {
    for option in ["", "-c 2.5", "-c -1", "-c many"] {
      ran = run_command("p.csv s.csv {option}")
      expect ran.exit_code == 2 and ran.stdout == ""
    }
  })
}

test "exactly one of the capacity and the shelves has to be given" with scenarios {
  with_example(() => {
    write_file("h.csv", "shelf,space,least\nHot drinks,10,\n")
    expect run_command("p.csv s.csv {each("", "--shelves h.csv --capacity 1")}")
      == refusal(2, "give either --capacity or --shelves, and not both (see --help)")
  })
}

// Plans from the rows of the three files, below their headers.
fn with_shelves(products: Str, substitutes: Str, shelves: Str, check: fn()) {
  scenarios.run(main, autostart: false, () => {
    write_file("p.csv", "name,demand,margin,protected,shelf,width\n{products}")
    write_file("s.csv", "from,to,chance\n{substitutes}")
    write_file("h.csv", "shelf,space,least\n{shelves}")
    check()
  })
}

const by_shelves = "p.csv s.csv --shelves h.csv"

test "a store with no shelves has no table of them, and one with no products has" with scenarios {
  with_shelves("", "", "", () => {
    expect run_command(by_shelves).stdout.ends_with("Margin of the final range  0.00\n")
    write_file("h.csv", "shelf,space,least\nBay,5,\n")
    expect run_command(by_shelves).stdout.ends_with("Earns\nBay        5     0         0   0.00\n")
  })
}

test "a mistake in any file is refused with its place, even if a shelf can't be met"
    with scenarios {
  with_shelves("Tea,1,1,,Bay,1\n", "Tea,Jam,1\n", "Bay,5,2\n", () => {
    expect run_command(by_shelves) == refusal(2, "s.csv: line 2: there's no product called Jam")
    write_file("h.csv", "shelf,space,least\nEnd,5,2\n")
    expect run_command(by_shelves) == refusal(2, "p.csv: line 2: there's no shelf called Bay")
    write_file("h.csv", "shelf,space,least\nBay,5,2\nBay,5,2\n")
    expect run_command(by_shelves) == refusal(2, "h.csv: line 3: the shelf Bay is already listed")
    expect run_command("p.csv s.csv --shelves x.csv") == refusal(2, "x.csv: no such file or folder")
  })
}

test "a shelf's name can't send control characters to the terminal" with scenarios {
  name = "a\u{1b}[2J"
  with_shelves("Tea,1,1,,{name},1\nJam,1,1,,{name},1\n", "", "{name},1,{each(1, 3)}\n", () => {
    ran = run_command(by_shelves)
    expect (ran.stdout + ran.stderr).contains("[2J")
    expect not (ran.stdout + ran.stderr).contains("\u{1b}")
  })
}
