import random
import ./convert

const odd_names: [Str] = [
  "Tea, green",
  `12" pizza`,
  "Café",
  "two lines",
  "a name of more than 16 bytes",
]

fn catalog(count: Size) -> List<Product> {
  List.filled_by(count, i => Product {
    name: odd_names.get(i) else "p{i}",
    demand: 1.0,
    margin: 1.0,
  })
}

fn in_pieces(text: [u8], products: [Product], piece_size: Size) -> Chances? {
  read(
    text.size,
    products,
    piece_size,
    (at, edit into) => into.copy_from(text[at..][..into.size]),
  ) catch _ {
    return none
  }
}

fn plainly(text: [u8], products: [Product]) -> Chances? {
  substitutes_file.read_substitutes(try text.utf8(), products) catch _ { return none }
}

fn rows_of(table: Chances?, count: Size) -> List<List<F64>>? {
  table.map(found => List.filled_by(count, product => convert.row_of(found, product, count + 1)))
}

fn spelled(edit rng: random.Rng, cell: Str) -> Text {
  if cell.find_in(ascii_set(",\"\n")) is not none or rng.chance(0.1) {
    return "\"{cell.replace("\"", "\"\"")}\""
  }

  if rng.chance(0.02) { " {cell} " } else { cell }
}

// A valid file, unless it `may_break`, and then each cell that names product 3 has a line break.
fn random_file(edit rng: random.Rng, products: [Product], may_break: Bool) -> List<u8> {
  var columns: List<Str> = ["from", "to", "chance", "note"]
  columns.truncate(rng.between(3, 4))
  rng.shuffle(edit columns)
  ending = if rng.chance(0.5) { "\n" } else { "\r\n" }
  var lines: List<Text> = [columns.join(",")], listed = Set<(Int, Int)>()
  for _ in 0..rng.below(40) {
    (from, to) = (rng.below(products.size), rng.below(products.size))
    if from == to or listed.has((from, to)) { continue }
    listed.add((from, to))
    var cells = List<Text>()
    for column in columns {
      cell: Text = match column {
        "from" => products[from].name
        "to" => products[to].name
        "chance" => "{rng.float().powi(rng.between(1, 20)) / 40.0}"
        else => ["", "fitted", "é, \"so\"", "x".repeat(600)][rng.below(4)]
      }

      written = if may_break { cell.replace("two lines", "two\nlines") } else { cell }
      cells.push(spelled(edit rng, written))
    }

    lines.push(cells.join(","))
    if rng.chance(0.02) { lines.push("") }
  }

  if lines.size == 1 or rng.chance(0.5) { lines.push("") }
  concat([if rng.chance(0.2) { "\u{feff}" } else { "" }, lines.join(ending)])
}

type Count = Int where 1 <= it <= 60
type PieceSize = Int where 30 <= it <= 400

test "a valid file gives the plain reader's chances" (
  count: Count,
  piece_size: PieceSize,
  seed: Int,
) {
  var rng = random.new(seed)
  products = catalog(count)
  text = random_file(edit rng, products, may_break: false)
  expected = rows_of(plainly(text, products), count)
  expect expected is not none
  expect rows_of(in_pieces(text, products, piece_size), count) == expected
}

test "a damaged file is only accepted as the plain reader accepts it" (
  count: Count,
  piece_size: PieceSize,
  seed: Int,
) {
  var rng = random.new(seed)
  products = catalog(count)
  var text = random_file(edit rng, products, may_break: true)
  strays: [u8] = [',', '"', '\r', '\n', ' ', '-', '9', 0, 0xff]
  for _ in 0..rng.below(3) {
    at = rng.below(text.size)
    match rng.below(3) {
      0 => _ = text.remove(at)
      1 => text.insert(at, strays[rng.below(strays.size)])
      else => text[at] = strays[rng.below(strays.size)]
    }
  }

  found = rows_of(in_pieces(text, products, piece_size), count)
  expect found is none or found == rows_of(plainly(text, products), count)
}

const odd_cells: [Str] = [
  "p5",
  "p6",
  `"p5"`,
  " p5",
  `" p5"`,
  `p5"`,
  `"p5`,
  `"p5"x`,
  `""`,
  "",
  "P5",
  "p5\r",
  "p5\0",
  "\u{feff}p5",
  "Tea, green",
  `"Tea, green"`,
  `12" pizza`,
  `"12"" pizza"`,
  "\"two\nlines\"",
  "\"two\r\nlines\"",
  "0",
  "1",
  "-0",
  "-1",
  "0.5",
  `"0.5"`,
  "0.5 ",
  "+.5",
  "5.0e-01",
  "5.0E-01",
  "1.0e-00",
  "1.0000001",
  "1.00000000000000001",
  "1.0e-151",
  "nan",
  "inf",
  "0x1",
  "0,5",
]

// A random file seldom has a given spelling in a given place, so this tries each everywhere.
test "both readers take or refuse an odd cell, in any column and wherever the pieces are cut" {
  set_time_limit(120s)
  products = catalog(each(8, 60))
  column = each(0..4)
  for cell in odd_cells {
    var cells: List<Str> = ["p7", "p6", "0.25", "note"]
    cells[column] = cell
    for ending in ["", "\n", "\r\n", "\np6,p5,0.125,\n"] {
      text = "from,to,chance,note\np6,p7,0.5,\n{cells.join(",")}{ending}"
      expected = rows_of(plainly(text, products), products.size)
      for piece_size in [20, 21, 24, 100] {
        expect rows_of(in_pieces(text, products, piece_size), products.size) == expected
      }
    }
  }
}

test "a piece can start at any byte, and no row is lost or read twice" {
  products = catalog(each(8, 60))
  text = "from,to,chance\np5,p6,0.25\r\n\np6,p5,1\n\"Tea, green\",p7,0.5\np5,p7,0.125"
  expected = rows_of(plainly(text, products), products.size)
  expect expected is not none
  for blank_lines in 0..15 {
    shifted = text.replace("chance\n", "chance\n{"\n".repeat(blank_lines)}")
    expect rows_of(in_pieces(shifted, products, 15), products.size) == expected
  }
}

type ByteCount { bytes: Int = 0 }

fn ByteCount.add(edit self, count: Size) { @bytes += count }

fn ByteCount.total(self) -> Int { @bytes }

locked port Tally = ByteCount { add, total }

// How many bytes are read to get through a valid file.
fn bytes_read(text: [u8], products: [Product], piece_size: Size) -> Int {
  with Tally = ByteCount {} {
    _ = read(text.size, products, piece_size, (at, edit into) => {
      Tally.add(into.size)
      into.copy_from(text[at..][..into.size])
    })

    Tally.total()
  }
}

test "a line that spans many pieces isn't read again for each of them" {
  text = "from,to,chance,note\np5,p6,0.5,{"x".repeat(200_000)}\n"
  expect bytes_read(text, catalog(8), 1000) < 4 * text.size
}

type LineCount = Int where 1 <= it <= 6

// The search for a line's end may go eight times too far, and reads again what it has passed.
test "the reading is in proportion to the file, however long its lines are" (
  lines: LineCount,
  seed: Int,
) {
  var rng = random.new(seed), text = "from,to,chance,note"
  for line in 0..lines {
    text.add("\np5,p{6 + line},0.1,{"x".repeat(rng.below(1 << rng.between(0, 16)))}")
  }

  expect bytes_read(text, catalog(12), rng.between(1000, 2000)) <= 12 * text.size
}

test "a file with few pairs gets no full matrix, even if it starts with many short lines" {
  text = "from,to,chance{"\n".repeat(200)}p5,p6,0.5\n"
  expect in_pieces(text, catalog(60), 100) is some(:listed(_))
}

test "each mistake is left to the plain reader" {
  rows = each(
    "p5,p6,0\np6,p5,0.1\np5,p6,0\n",
    "p5,p5,0.5\n",
    "p5,p6,1.5\n",
    "p5,p6,-0.5\n",
    "p5,p6,0.6\np5,p7,0.6\n",
    "p5,p6,0.5\np5,p7,0.5000011\n",
    "p5,p6,0.5\r",
    "p5,p6\n0.5,p6,p5,0.5\n",
  )
  text = "from,to,chance\n{rows}"
  products = catalog(each(8, 60))
  expect plainly(text, products) is none and in_pieces(text, products, each(16, 100)) is none
}

test "the usual rows don't need the CSV library" {
  columns = read_columns("to,note,from,chance")
  text = "\np5,,p6,0.25\r\n\"Tea, green\",\"a, b\",\"p5\",1e-3\n"
  expect pairs.read(text + " ".repeat(pairs.padding), 1, u32(text.size), columns, Names(catalog(8)))
    == [Pair { from: 6, to: 5, chance: 0.25 }, Pair { from: 5, to: 0, chance: 0.001 }]
}
