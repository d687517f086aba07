// Reads a long substitutes file a piece at a time, on all cores. If anything is amiss it gives up,
// and leaves the file to the plain reader, which says what's wrong and where.
import cores
import io
import ./catalog { Product }
import ./chances { Chances, Pair }
import ./draft { Draft }
import ./input/cells { number }
import ./input/substitutes_file { Columns, find_columns, named_products }
import ./names { Names }
import ./pairs
import ./sheet

// A piece and all that's made from it fit in the second-level cache.
const default_piece_size = 256 * 1024

// A piece's last line is first looked for in this many more bytes.
const usual_overhang = 512

type GaveUp {}

// What every piece needs to know.
type Layout { header: Text, columns: Columns, names: Names, by_name: Map<Text, Size> }

// Whole lines are in `text[start..end]`, with a line feed before them and padding after.
data Piece { text: List<u8>, start: u32, end: u32 }

// A file's chances, and whether it finishes with a line end.
pub data Contents { table: Chances, has_line_end: Bool }

pub fn read_file(path: Path, products: [Product]) -> Contents? {
  proved require catalog.have_unbroken_names(products)
  claim if result is some(found) { found.table.is_valid(products.size) }

  {
    // Opening a pipe would use up what's in it.
    if io.stat(path)?.kind != :file { return none }
    file = io.open(path)
    file.fail_if_changed(() => {
      size = file.size()
      table = read(size, products, default_piece_size, (at, edit into) => {
        if file.read_at(at, edit into) < into.size { fail GaveUp {} }
      })

      last = file.read_exact(size - 1, 1) else fail GaveUp {}
      Contents { table, has_line_end: last == "\n" }
    })
  } catch _ {
    return none
  }
}

fn read<E: Copy>(
  size: Size,
  products: [Product],
  piece_size: Size,
  read_at: concurrent fn(Int, edit [u8]) fails E,
) -> Chances {
  proved require catalog.have_unbroken_names(products)
  claim if succeeds { result.is_valid(products.size) }

  var first = List.filled(min(size, piece_size), u8(0))
  read_at(0, edit first)
  header_size = 1 + (first.find('\n') else fail GaveUp {})
  header = first[..header_size].utf8() else fail GaveUp {}
  layout = Layout {
    header,
    columns: read_columns(header) catch _ { fail GaveUp {} },
    names: Names(products),
    by_name: catalog.by_name(products),
  }

  starts =
    List.filled_by((size - header_size).ceil_div(piece_size), i => header_size + i * piece_size)
  filled = cores.fold(
    starts,
    :in_order,
    Draft(products.size),
    start => layout.pairs_in(
      read_piece(start, min(start + piece_size, size), size, read_at),
      products,
    ),
    (edit draft, take found) => draft.add(found),
  )

  filled.finish() catch _ { fail GaveUp {} }
}

// Reads the lines that start from `start` up to `end`.
fn read_piece<E: Copy>(
  start: Int,
  end: Int,
  size: Size,
  read_at: concurrent fn(Int, edit [u8]) fails E,
) -> Piece {
  var overhang = usual_overhang
  loop {
    length = min(end + overhang, size) - (start - 1)
    if length > u32.max_value() / 2 { fail GaveUp {} }
    var text = List.filled(length + 1 + pairs.padding, u8(0))
    read_at(start - 1, edit text[..length])
    if end + overhang >= size { text[length] = '\n' }  // The file's last line may lack one.
    first = u32(text.find_or_end('\n') + 1)

    // In the middle of a long line, finding its end is left to the piece where it starts.
    if first > end - start { return Piece { text, start: 1, end: 1 } }
    if text[end - start..].find('\n') is some(at) {
      last = u32(end - start + at + 1)

      // A bare carriage return is a mistake, which that line feed would hide.
      if last > length and text[length - 1] == '\r' { fail GaveUp {} }
      return Piece { text, start: first, end: last }
    }

    overhang *= 8
  }
}

// A piece that ends inside quotes is refused, so each of those that are used begins with a row.
fn Layout.pairs_in(self, piece: Piece, products: [Product]) -> List<Pair> {
  if pairs.read(piece.text, piece.start, piece.end, @columns, @names) is some(found) {
    return found
  }

  lines = piece.text[piece.start..piece.end].utf8() else fail GaveUp {}
  read_pairs("{@header}{lines}", products, @by_name) catch _ { fail GaveUp {} }
}

// Reads unusual rows with the CSV library. It only checks each row by itself.
fn read_pairs(text: Str, products: [Product], known: Map<Text, Size>) -> List<Pair> {
  var rows = sheet.open(text), pairs = List<Pair>()
  columns = find_columns(rows)
  while sheet.next(edit rows, text) {
    (from, to) = named_products(rows, columns, products, known)
    pairs.push(Pair { from, to, chance: number(rows, columns.chance, 0.0, 1.0) })
  }

  pairs
}

fn read_columns(header: Str) -> Columns { find_columns(sheet.open(header)) }
