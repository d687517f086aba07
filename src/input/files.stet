// Reads the planner's files from the disk, and puts a file's name on any mistake in it.
import io
import ../catalog { Limit, Product, Shelf }
import ../chances { Chances }
import ../pieces
import ./errors { InputError }
import ./products_file
import ./shelves_file
import ./substitutes_file

pub data BadFile { message: Text }

// `unended` names the files that didn't finish with a line end, in the order that they were read.
pub type Files { pub readonly unended: Set<Text> }

pub fn Files.new() -> Files { Files { unended: Set() } }

pub fn Files.read_shelves(edit self, path: Path) -> List<Shelf> {
  @read(path, text => shelves_file.read_shelves(text))
}

pub fn Files.read_products(edit self, path: Path, limit: Limit) -> List<Product> {
  shelves = if limit is :shelves(listed) { listed[..] } else { none }
  @read(path, text => products_file.read_products(text, shelves))
}

// The plain reader takes whatever the quick one gives up on.
pub fn Files.read_substitutes(edit self, path: Path, products: [Product]) -> Chances {
  proved require catalog.have_unbroken_names(products)

  if pieces.read_file(path, products) is some(found) {
    if not found.has_line_end { @unended.add("{path}") }
    return take found.table
  }

  @read(path, text => substitutes_file.read_substitutes(text, products))
}

fn Files.read<T: Owned, E: Shown>(edit self, path: Path, parse: fn(Str) -> T fails E) -> T {
  bytes = io.read(path) catch e { fail BadFile { message: e.unquoted() } }
  if not bytes.ends_with("\n") { @unended.add("{path}") }
  parse(decode(bytes)) catch e { fail BadFile { message: "{path}: {e}" } }
}

fn decode(take bytes: List<u8>) -> Text {
  if bytes.utf8() is none {
    var line = 1
    for text in bytes.split('\n') {
      if text.utf8() is none { fail InputError.not_utf8(line) }
      line += 1
    }
  }

  bytes.into_text() else panic("a text is UTF-8 if each of its lines is")
}
