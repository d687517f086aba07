// How files may be spelled, how mistakes in them are refused, and the warning of a cut file.
import server/scenarios { CommandResult, run_command, write_file }
import ./scene { Store, by_shelves, cut_warning, example, refusal, shelved_store, with_store }

const noted_products = "name,demand,margin,protected,note\n"

// Valid files, each with a column that's ignored.
table Input   | path: Str | text: Str {
  shelves     | "h.csv"   | "note,shelf,space,least\nx,A,2,\nx,B,1,1\n"
  products    | "p.csv"   | "name,demand,margin,note,protected,shelf,width\na,9,1,x,,A,2\nb,5,1,x,,A,2\n\nc,1,1,x,yes,B,1\n"
  substitutes | "s.csv"   | "from,to,chance,note\nb,a,0.3,x\nb,c,0.6,x\na,b,0.1,x\n"
}

const noted_store = Store {
  products: Input.products.text,
  substitutes: Input.substitutes.text,
  shelves: Input.shelves.text,
}

test "files are read as a spreadsheet writes them, with their columns in any order" with scenarios {
  products = "\u{feff}Margin,Aisle, Name ,PROTECTED,Demand\r\n"
    + "0.50,4,\"Jam, plum\",No,10\r\n\r\n1,4, Honey ,,4e1\r\n0.80,4,Marmalade,YES,20\r\n"
  substitutes =
    "\u{feff}Chance,To,From\r\n0.20,Honey,\"Jam, plum\"\r\n0.10,Marmalade,\"Jam, plum\"\r\n"
  with_store(Store { products, substitutes }, () => {
    report = """
      Keep 2 of 3 products.

      Demand                     70.00
      Purchases                  63.00
      Departures                  7.00
      Margin of the full range   61.00
      Margin of the final range  58.80

      Final range  Demand  Purchases  Earns
      Honey         40.00      42.00  42.00
      Marmalade     20.00      21.00  16.80  protected

      Drop 1: Jam, plum, losing 2.20 of margin. Of its 10.00 shoppers:
        3.00  30.00%  go to 2 other products
        7.00  70.00%  leave

      """

    expect run_command("p.csv s.csv -c 2 --top 0") == CommandResult { exit_code: 0, stdout: report }
  })
}

test "a cell may have quotes and commas in it, if they're spelled as CSV has them" with scenarios {
  ditto = `""""`
  products = "{noted_products}A,9,1,,\"local, 12\"\" box\"\nB,5,1,,{ditto}\nC,1,1,yes,{ditto}\n"
  substitutes = "from,to,chance,note\r\nB,A,0.3,{ditto}\r\nB,C,0.6,{ditto}\r\n"
  with_store(Store { products, substitutes }, () => {
    report = """
      Keep 2 of 3 products.

      Demand                     15.00
      Purchases                  14.50
      Departures                  0.50
      Margin of the full range   15.00
      Margin of the final range  14.50

      Final range  Demand  Purchases  Earns
      A              9.00      10.50  10.50
      C              1.00       4.00   4.00  protected

      Drop 1: B, losing 0.50 of margin. Of its 5.00 shoppers:
        3.00  60.00%  buy C
        1.50  30.00%  buy A
        0.50  10.00%  leave

      """

    expect run_command("p.csv s.csv --capacity 2") == CommandResult { exit_code: 0, stdout: report }
  })
}

test "a refusal says what's wrong and where, and prints no plan" with scenarios {
  with_store(example, () => {
    expect run_command("p.csv s.csv -c 0")
      == refusal(1, "the capacity is 0, but the protected products need 1")
    expect run_command("p.csv x.csv -c 4") == refusal(2, "x.csv: no such file or folder")
    expect run_command("s.csv p.csv -c 4")
      == refusal(2, "s.csv: the header has no column called name")

    write_file("s.csv", "from,to,chance\nCola,Iced tea,0.5\n")
    expect run_command("p.csv s.csv -c 4")
      == refusal(2, `s.csv: line 2: there's no product called "Iced tea"`)
  })
}

test "a mistake in any file is refused with its place, even if a shelf can't be met"
    with scenarios {
  with_store(shelved_store("Tea,1,1,,Bay,1\n", "Tea,Jam,1\n", "Bay,5,2\n"), () => {
    expect run_command(by_shelves) == refusal(2, "s.csv: line 2: there's no product called Jam")
    write_file("h.csv", "shelf,space,least\nEnd,5,2\n")
    expect run_command(by_shelves) == refusal(2, "p.csv: line 2: there's no shelf called Bay")
    write_file("h.csv", "shelf,space,least\nBay,5,2\nBay,5,2\n")
    expect run_command(by_shelves) == refusal(2, "h.csv: line 3: the shelf Bay is already listed")
    expect run_command("p.csv s.csv --shelves x.csv") == refusal(2, "x.csv: no such file or folder")
  })
}

test "a missing column is refused, with the header's line only if it's about shelves"
    with scenarios {
  with_store(shelved_store("", "", "Bay,5,\n"), () => {
    write_file("p.csv", "name,demand,margin\nTea,10,1\n")
    expect run_command("p.csv s.csv --capacity 1")
      == refusal(2, "p.csv: the header has no column called protected")

    write_file("p.csv", "name,demand,margin,protected,shelf\nTea,10,1,,Bay\n")
    expect run_command(by_shelves)
      == refusal(2, "p.csv: line 1: the header has no column called width")
  })
}

test "a width has to be whole" with scenarios {
  products = "Tea,10,1,,Hot drinks,10\nCoffee,20,1,,Hot drinks,7.5\n"
  with_store(shelved_store(products, "", "Hot drinks,10,\n"), () => {
    expect run_command(by_shelves) == refusal(
      2,
      "p.csv: line 3: the width must be a whole number from 1 to 1000000000, in digits, not 7.5",
    )
  })
}

test "a file that isn't UTF-8 is refused with the line that isn't" with scenarios {
  with_store(example, () => {
    write_file("p.csv", concat(["name,demand,margin,protected\nTea,1,1,\nCaf", [0xe9], ",1,1,\n"]))
    expect run_command("p.csv s.csv -c 1") == refusal(2, "p.csv: line 3: the text isn't UTF-8")
  })
}

// Blank lines come first, so a row's line isn't just its number.
table Sample  | path: Str | top: Str                                     | row: Str {
  products    | "p.csv"   | "name,demand,margin,protected,x\n\na,1,1,,\"\"\n\n" | "b,1.5,2,no,"
  substitutes | "s.csv"   | "from,to,chance,x\r\n\r\nb,a,1,\"\"\r\n\r\n" | "a,b,0.5,"
}

test "whatever byte spoils a row, the refusal names its file and line" (
  sample: Sample,
  stray: u8,
  place: Size,
  is_last: Bool,
) with scenarios {
  with_store(Store { products: "{Sample.products.top}{Sample.products.row}" }, () => {
    var row = copy sample.row.bytes
    row[place % row.size] = stray
    write_file(sample.path, concat([sample.top, row, if is_last { "" } else { "\n" }]))

    ran = run_command("p.csv s.csv -c 1")
    if ran.exit_code == 0 { return }
    line = if row[0] == '\n' { 6 } else { 5 }
    expect ran.exit_code == 2 and ran.stdout == ""
    expect ran.stderr.starts_with("shelf-range: {sample.path}: ")
    expect ran.stderr.contains("line {line}")
  })
}

fn line_break_refusal(path: Str, line: Int) -> CommandResult {
  refusal(
    2,
    "{path}: line {line}: a quote isn't closed before a line break, which no cell may have",
  )
}

test "ditto marks don't swallow a protected product" with scenarios {
  products = "{noted_products}A,9,1,,local\nB,5,1,,\"\nC,1,1,yes,\"\n"
  with_store(Store { products }, () => {
    expect run_command("p.csv s.csv --capacity 2") == line_break_refusal("p.csv", 3)
  })
}

test "ditto marks don't swallow a chance" with scenarios {
  products = "name,demand,margin,protected\nA,9,1,\nB,5,1,\nC,1,1,yes\n"
  substitutes = "from,to,chance,note\nB,A,0.3,\"\nB,C,0.6,\"\n"
  with_store(Store { products, substitutes }, () => {
    expect run_command("p.csv s.csv --capacity 2") == line_break_refusal("s.csv", 2)
  })
}

// Ways for a cell to run past the end of its line. A # stands for what it had in it.
table Overrun | spelling: Str {
  ditto       | `"`
  unclosed    | `"#`
  leading     | "\"\n#\""
  trailing    | "\"#\r\n\""
  lone_return | "\"#\r\""
  many_lines  | "\"#\"\"\n\n,\n\""
  extra_cell  | "\"#\n\",#"
  stray_text  | "\"\n\"#."
}

data Spoiled { line: Size, column: Size, overrun: Overrun }

test "a cell that runs past its line is refused where it starts, in any file, row or column" (
  file: Input,
  first: Spoiled,
  second: Spoiled?,
  has_returns: Bool,
) with scenarios {
  var rows = file.text.lines().map(line => line.split(',').map(cell => "{cell}"))
  var first_line = rows.size
  for spoiled in [first, second else first] {
    line = spoiled.line % rows.size
    if rows[line].any(cell => cell.has('"')) { continue }  // A second quote would close the first.
    edit cell = rows[line][spoiled.column % rows[line].size]
    cell = spoiled.overrun.spelling.replace("#", cell)
    first_line = min(first_line, line + 1)
  }

  ending = if has_returns { "\r\n" } else { "\n" }
  with_store(noted_store, () => {
    write_file(file.path, rows.map(row => row.join(",") + ending).join(""))
    expect run_command(by_shelves) == line_break_refusal(file.path, first_line)
  })
}

test "a file that may be cut short is planned from, with a warning" with scenarios {
  products = "name,demand,margin,protected\nB,5,1,\nA,3,0.1,"
  with_store(Store { products }, () => {
    report = """
      Keep 1 of 2 products.

      Demand                     8.00
      Purchases                  5.00
      Departures                 3.00
      Margin of the full range   5.30
      Margin of the final range  5.00

      Final range  Demand  Purchases  Earns
      B              5.00       5.00   5.00

      Drop 1: A, losing 0.30 of margin. Of its 3.00 shoppers:
        3.00  100.00%  leave

      """

    expect run_command("p.csv s.csv --capacity 1")
      == CommandResult { exit_code: 0, stdout: report, stderr: cut_warning("p.csv") }

    write_file("p.csv", "{products}\n")
    write_file("s.csv", "from,to,chance\nA,B,0.")
    expect run_command("p.csv s.csv --capacity 1")
      == CommandResult { exit_code: 0, stdout: report, stderr: cut_warning("s.csv") }
  })
}

test "wherever a file is cut inside a line, it's either refused or warned of" with scenarios {
  file = each(Input.all)
  text = file.text.replace("\n", each("\n", "\r\n"))
  with_store(noted_store, () => {
    for size in 0..=text.size {
      write_file(file.path, text[..size])
      ran = run_command(by_shelves)
      if ran.exit_code != 0 {
        expect ran.stderr.count("\n") == 1 and not ran.stderr.contains("warning")
      } else if text[..size].ends_with("\n") {
        expect ran.stderr == ""
      } else {
        expect ran.stderr == cut_warning(file.path)
        write_file(file.path, "{text[..size]}\n")
        expect run_command(by_shelves) == CommandResult { ..ran, stderr: "" }
      }
    }
  })
}

test "each file that has no final line end gets one warning, and only with a plan" with scenarios {
  with_store(noted_store, () => {
    var warnings = ""
    for file in Input.all {
      if each(false, true) {
        write_file(file.path, file.text.trim_end())
        warnings.add(cut_warning(file.path))
      }
    }

    expect run_command(by_shelves).stderr == warnings
    expect run_command("{by_shelves} --withdraw c")
      == refusal(1, "the product c is protected, so it can't be withdrawn")
  })
}

test "a file that's given twice with no final line end gets one warning" with scenarios {
  both = "name,demand,margin,protected,shelf,width,space,least\na,1,1,,A,1,1,"
  with_store(Store { products: both }, () => {
    expect run_command("p.csv s.csv --shelves p.csv").stderr == cut_warning("p.csv")
  })
}
