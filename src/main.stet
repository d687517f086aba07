// shelf-range PRODUCTS SUBSTITUTES (--capacity N | --shelves FILE) [--withdraw NAME]... [--top N]
import cli
import cores
import io
import system
import ./catalog { Limit }
import ./input/files { Files }
import ./plan
import ./report
import ./withdrawals

const exit_no_plan: u8 = 1
const exit_bad_input: u8 = 2
const exit_lost_report: u8 = 3

// With fewer, the matrix is small enough that huge pages would only cost memory.
const min_products_for_huge_pages = 2000

// Drops the products that cost the least expected margin, one at a time, until the rest fit.
data Options {
  products: cli.File,     // CSV with the columns name, demand, margin and protected
  substitutes: cli.File,  // CSV with the columns from, to and chance
  capacity: Size?,        // how many products the shelf holds
  // CSV with the columns shelf, space and least; PRODUCTS then needs shelf and width
  shelves: cli.File?,
  withdraw: List<cli.AnyText>,  // a product that you can't get, to drop first
  top: Size = 5,                // how many destinations to name for each dropped product
} where (capacity is none) != (shelves is none), "give either --capacity or --shelves, and not both"

Options is cli.Cli {
  products as "PRODUCTS"
  substitutes as "SUBSTITUTES"
  capacity as "-c --capacity N"
  shelves as "--shelves FILE"
  withdraw as "--withdraw NAME"
  top as "--top N"
}

fn read_limit(options: Options, edit files: Files) -> Limit {
  if options.capacity is some(capacity) { return :capacity(capacity) }
  file = options.shelves else panic("one of the two options is given")
  :shelves(files.read_shelves(file.path()))
}

fn complain(exit_code: u8, message: Str) -> u8 {
  io.report(exit_code, "shelf-range: {system.unquoted_line(message)}")
}

fn warn_of_cut(name: Str) {
  message = "{name}: warning: the last line has no line end, so the file may be cut short"
  Log.line("shelf-range: {system.unquoted_line(message)}")
}

fn main() -> u8 {
  // A failure that escaped would exit with 1 too.
  claim succeeds and (result == 1) == (plan.make failed _)
  claim if succeeds and result == 0 { cli.read failed _ or io.with_stdout returned _ }
  claim before plan.make(withdrawn: given) { withdrawals.find_withdrawn returned given }

  options = cli.read<Options>("shelf-range") catch e { return cli.report(e) }
  var files = Files()
  limit = read_limit(options, edit files) catch e { return complain(exit_bad_input, e.message) }
  products = files.read_products(options.products.path(), limit) catch e {
    return complain(exit_bad_input, e.message)
  }

  names = options.withdraw.map(name => name.text())
  withdrawn = withdrawals.find_withdrawn(names, products) catch e {
    return complain(exit_bad_input, "--withdraw: {e}")
  }

  if products.size >= min_products_for_huge_pages { cores.use_huge_pages() }
  table = files.read_substitutes(options.substitutes.path(), products) catch e {
    return complain(exit_bad_input, e.message)
  }

  made = plan.make(products, table, limit, withdrawn) catch e {
    return complain(exit_no_plan, "{e}")
  }

  for name in files.unended { warn_of_cut(name) }
  io.with_stdout(add => report.write(products, made, options.top, add)) catch e {
    return complain(exit_lost_report, "the report was lost: {e.unquoted()}")
  }

  0
}
