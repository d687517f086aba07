// shelf-range PRODUCTS SUBSTITUTES --capacity N [--top N]
import cli
import cores
import io
import system
import ./catalog { Product }
import ./chances { Chances }
import ./input
import ./pieces
import ./plan
import ./report

const exit_no_plan: u8 = 1
const exit_bad_input: u8 = 2
const exit_lost_report: u8 = 3

// With fewer, the matrix is small enough that huge pages would only cost memory.
const min_products_for_huge_pages = 2000

// Drops the products that cost the least expected margin, one at a time, until the rest fit.
data Options {
  products: cli.File,     // CSV with the columns name, demand, margin and protected
  substitutes: cli.File,  // CSV with the columns from, to and chance
  capacity: Size,         // how many products the shelf holds
  top: Size = 5,          // how many destinations to name for each dropped product
}

Options is cli.Cli {
  products as "PRODUCTS"
  substitutes as "SUBSTITUTES"
  capacity as "-c --capacity N"
  top as "--top N"
}

type BadFile { message: Text }

fn read_text(file: cli.File) -> Text {
  bytes = io.read(file.path()) catch e { fail BadFile { message: e.unquoted() } }
  input.decode(bytes) catch e { fail BadFile { message: "{file.path()}: {e}" } }
}

fn read_products(file: cli.File) -> List<Product> {
  text = read_text(file)
  input.read_products(text) catch e { fail BadFile { message: "{file.path()}: {e}" } }
}

fn read_substitutes(file: cli.File, products: [Product]) -> Chances {
  if pieces.read_file(file.path(), products) is some(table) { return table }
  text = read_text(file)
  input.read_substitutes(text, products) catch e { fail BadFile { message: "{file.path()}: {e}" } }
}

fn complain(exit_code: u8, message: Str) -> u8 {
  io.report(exit_code, "shelf-range: {system.unquoted_line(message)}")
}

fn main() -> u8 {
  // A failure that escaped would exit with 1 too.
  claim succeeds and (result == 1) == (plan.make failed _)
  claim if succeeds and result == 0 { cli.read failed _ or io.with_stdout returned _ }

  options = cli.read<Options>("shelf-range") catch e { return cli.report(e) }
  products = read_products(options.products) catch e { return complain(exit_bad_input, e.message) }
  if products.size >= min_products_for_huge_pages { cores.use_huge_pages() }
  table = read_substitutes(options.substitutes, products) catch e {
    return complain(exit_bad_input, e.message)
  }

  made = plan.make(products, table, options.capacity) catch e {
    return complain(exit_no_plan, "{e}")
  }

  io.with_stdout(add => report.write(products, made, options.top, add)) catch e {
    return complain(exit_lost_report, "the report was lost: {e.unquoted()}")
  }

  0
}
