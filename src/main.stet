// shelf-range PRODUCTS SUBSTITUTES --capacity N [--top N]
import cli
import io
import system
import ./catalog { Product }
import ./input
import ./plan
import ./report

const exit_no_plan: u8 = 1
const exit_bad_input: u8 = 2

// Drops the products that cost the least expected margin, one at a time, until the rest fit.
data Options {
  products: cli.File,     // CSV with the columns name, demand, margin and protected
  substitutes: cli.File,  // CSV with the columns from, to and chance
  capacity: Size,         // how many products the shelf holds
  top: Size = 5,          // how many destinations to name for each dropped product
}

Options is cli.Cli {
  products as "PRODUCTS"
  substitutes as "SUBSTITUTES"
  capacity as "-c --capacity N"
  top as "--top N"
}

type BadFile { message: Text }

fn read_text(file: cli.File) -> Text {
  io.read_text(file.path()) catch e { fail BadFile { message: e.unquoted() } }
}

fn read_catalog(options: Options) -> List<Product> {
  product_text = read_text(options.products)
  var products = input.read_products(product_text) catch e {
    fail BadFile { message: "{options.products.path()}: {e}" }
  }

  substitute_text = read_text(options.substitutes)
  input.read_substitutes(substitute_text, edit products) catch e {
    fail BadFile { message: "{options.substitutes.path()}: {e}" }
  }

  products
}

fn complain(exit_code: u8, message: Str) -> u8 {
  io.report(exit_code, "shelf-range: {system.unquoted_line(message)}")
}

fn main() -> u8 {
  options = cli.read<Options>("shelf-range") catch e { return cli.report(e) }
  products = read_catalog(options) catch e { return complain(exit_bad_input, e.message) }
  made = plan.make(products, options.capacity) catch e { return complain(exit_no_plan, "{e}") }

  io.with_stdout(add => report.write(products, made, options.top, add))
  0
}
