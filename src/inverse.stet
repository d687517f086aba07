// The chain while few enough products are dropped that their system is the smaller one.
//
// With Q for the chances among the dropped products, this holds the dense inverse of I - Q, as the
// product of its factors' inverses. Each drop borders it with a row and a column, and adds their
// outer product to it, a block of drops at a time. The stocked products have no matrix, since their
// own few links lead into the inverse and out of it.
//
// A dropped product is known here by its turn, which is the number of drops before it.
import parallel
import ./chances { Graph, Link }
import ./ledger { Account, Drop }
import ./matrix { Matrix, Packed, lanes, tile_width }
import ./onward { Sums }
import ./shortlist { Batch }
import ./strips

// Rows of the inverse are added together this many columns at a time.
const columns_per_pass = 16 * tile_width

// One core sums over this many dropped products at a time.
const rows_per_sum = 192

// This many rows of the inverse are multiplied by links together.
const strip_width = 2 * lanes

pub type Inverse {
  graph: Frozen<Graph>,

  // By state: its links to dropped products and from them, by turn and in that order.
  to_dropped: List<List<Link>>,
  from_dropped: List<List<Link>>,

  dropped: List<Size> = [],
  max_drops: Size,

  // How often a shopper who misses one dropped product misses each, without the pending drops.
  visits: Matrix = [],

  // A row for each dropped product, and a column for each pending drop, as of that drop. One has
  // the chance that the product leads to it. The other has how often its shoppers miss the product.
  leading: Matrix = [],
  missing: Matrix = [],

  // The same as `missing`, for the products in the latest block.
  listed_missing: Matrix = [],
}

pub fn Inverse.new(take graph: Frozen<Graph>, max_drops: Size) -> Inverse {
  empty = List.filled(graph.sources.size, List<Link>())
  Inverse { graph, to_dropped: empty, from_dropped: empty, max_drops }
}

pub fn Inverse.drops_left(self) -> Size { @max_drops - @dropped.size }

// Returns the block for a shortlist. `margins` is by state.
pub fn Inverse.block(edit self, products: [Size], margins: [F64]) -> Matrix {
  count = products.size
  var outside = margins.map(margin => Sums.of_margin(margin))
  var place_of: List<Size?> = List.filled(margins.size, none)
  for product in @dropped { outside[product] = Sums {} }
  for place, product in products { (outside[product], place_of[product]) = (Sums {}, place) }

  @listed_missing = []
  @listed_missing = @missed_by(products)
  beyond = @sums_beyond(count, outside)
  columns = parallel.map(products, product => {
    var column = matrix.zero_row(count)
    matrix.add_rows(edit column, @listed_missing, 0, @from_dropped[product])
    column
  })

  parallel.filled_by(count, place => {
    var row = matrix.zero_row(shortlist.block_width(count)), sums = copy beyond[place]
    for other, column in columns { row[other] = column[place] }
    for link in @graph.links[products[place]] {
      sums.add(link.chance, outside[link.state])
      if place_of[link.state] is some(other) { row[other] += link.chance }
    }

    shortlist.set_outside(edit row, count, sums)
    matrix.clear_negligible(edit row[..count])
    row
  })
}

// Makes as many of a batch's drops as the ledger confirms. The batch has to come from the latest
// block.
pub fn Inverse.drop_batch(
  edit self,
  batch: Batch,
  edit accounts: List<Account>,
  may_object: [Bool],
) -> List<Drop> {
  proved require ledger.is_forecast(batch.steps, accounts, may_object.size)
  claim ledger.are_made_from(result, batch.steps, old accounts)
  claim ledger.is_settled(old accounts, accounts, result)
  claim if ledger.is_well_chosen(batch.steps, old accounts, may_object) {
    ledger.are_cheapest_drops(result, old accounts)
  }

  products = batch.steps.map(step => step.rank.product)
  missing = @border(products.size, batch.to_exits, (start, end) => {
    @listed_missing[start..end].map(row => batch.places.map(place => row[place]))
  })

  @listed_missing = []
  leading = @leading_to(products, batch.to_arrivals)
  width = @pending()
  for product in products { @link(product) }
  drops = ledger.settle(edit accounts, batch.steps, may_object, (product, edit to, edit from) => {
    matrix.add_rows(edit to, leading, 0, @to_dropped[product])
    matrix.add_rows(edit from, missing, 0, @from_dropped[product])
  })

  for _ in drops.size..products.size { @unlink_latest() }
  @leading = side_by_side(@leading, width, leading, drops.size, @dropped.size)
  @missing = side_by_side(@missing, width, missing, drops.size, @dropped.size)
  drops
}

// Adds the pending drops to the inverse, if there are `block_size` of them.
pub fn Inverse.consider_update(edit self, block_size: Size) {
  depth = @pending()
  if depth == 0 or depth < block_size { return }

  // A row has room from the start for what `reduce` will turn it into, so that it never moves.
  room = matrix.padded(max(@max_drops, @graph.sources.size - @max_drops))
  missing = matrix.pack_columns(@missing, _ => depth)
  leading = replace(edit @leading, [])
  @missing = []
  @visits.grow_to(@dropped.size, [])
  matrix.edit_bands(edit @visits, matrix.row_bands(@dropped.size), (start, edit band) => {
    for edit row in band { row.grow_to(room, 0.0) }
    matrix.add_product(edit band, matrix.from_column(leading[start..][..band.size], 0), missing)
  })
}

// The chain with its dropped products eliminated. Every row has a column for each stocked state.
pub data Reduced {
  dropped: List<Size>,
  exits: Matrix,  // where each dropped product's shoppers first reach the stocked states
  rows: Matrix,   // where some stocked products' shoppers would
}

// `order` is the stocked states. The rows are those of `products`.
pub fn Inverse.reduce(take self, products: [Size], order: [Size]) -> Reduced {
  @consider_update(1)
  var exits = take @visits
  var entrances = List<[Link]>()
  for state in order { entrances.push(@from_dropped[state]) }
  edges = matrix.band_edges(@dropped.size, 4 * tile_width, tile_width)
  matrix.edit_bands(edit exits, edges, (_, edit band) => {
    var strip = List.filled(@dropped.size, [0.0; tile_width])
    for first in 0..band.size by tile_width {
      edit rows = band[first..min(first + tile_width, band.size)]
      strips.join(rows, edit strip)
      for edit row in rows {
        row.truncate(order.size)
        row.grow_to(matrix.padded(order.size), 0.0)
      }

      strips.times_links(strip, entrances, edit rows)
    }
  })

  var column_of: List<Size?> = List.filled(@graph.sources.size, none)
  for column, state in order { column_of[state] = column }
  rows = matrix.by_bands(matrix.row_bands(products.size), (start, end) => {
    var band = matrix.zeros(end - start, order.size)
    for first in 0..order.size by columns_per_pass {
      for i, edit row in band {
        edit cells = row[first..min(first + columns_per_pass, row.size)]
        matrix.add_rows(edit cells, exits, first, @to_dropped[products[start + i]])
        matrix.clear_negligible(edit cells)
      }
    }

    for i, edit row in band {
      for link in @graph.links[products[start + i]] {
        if column_of[link.state] is some(column) { row[column] += link.chance }
      }
    }

    band
  })

  Reduced { dropped: take @dropped, exits, rows }
}

fn Inverse.pending(self) -> Size { @dropped.size - @visits.size }

fn Inverse.link(edit self, product: Size) {
  state = @dropped.size
  @dropped.push(product)
  for link in @graph.links[product] {
    @from_dropped[link.state].push(Link { state, chance: link.chance })
  }

  for link in @graph.sources[product] {
    @to_dropped[link.state].push(Link { state, chance: link.chance })
  }
}

fn Inverse.unlink_latest(edit self) {
  product = @dropped.pop() else panic("nothing has been dropped")
  for link in @graph.links[product] { @from_dropped[link.state].pop() }
  for link in @graph.sources[product] { @to_dropped[link.state].pop() }
}

// Those of a product's links whose dropped products aren't pending.
fn Inverse.applied(self, links: [Link]) -> [Link] {
  from links

  links[..links.partition_point(link => link.state < @visits.size)]
}

// Follows each product's links into a pending factor, and packs the results as columns.
fn Inverse.through(self, factor: Matrix, products: [Size], links: [List<Link>]) -> Packed {
  depth = @pending()
  if depth == 0 { return Packed.empty(products.size, 0) }
  columns = parallel.map(products, product => {
    var column = matrix.zero_row(depth)
    matrix.add_rows(edit column, factor, 0, links[product])
    matrix.clear_negligible(edit column)
    column
  })

  matrix.pack_columns(columns, _ => depth)
}

// For each dropped product, how often the shoppers of each of `products` would miss it.
fn Inverse.missed_by(self, products: [Size]) -> Matrix {
  arrivals = @through(@leading, products, @to_dropped)
  edges = matrix.band_edges(@dropped.size, columns_per_pass, 4 * tile_width)
  matrix.by_bands(edges, (start, end) => {
    var rows = matrix.zeros(products.size, end - start)
    for place, edit row in rows {
      matrix.add_rows(edit row, @visits, start, @applied(@to_dropped[products[place]]))
    }

    var band = matrix.transposed(rows, end - start)
    if @pending() > 0 {
      matrix.add_product(edit band, matrix.from_column(@missing[start..end], 0), arrivals)
    }

    for edit row in band { matrix.clear_negligible(edit row) }
    band
  })
}

// For each product in the latest block, the sums over the ways to go outside it by way of a dropped
// product. `outside` is by state.
fn Inverse.sums_beyond(self, count: Size, outside: [Sums]) -> List<Sums> {
  parts = parallel.filled_by(@dropped.size.ceil_div(rows_per_sum), band => {
    start = band * rows_per_sum
    direct = @dropped[start..min(start + rows_per_sum, @dropped.size)].map(product => {
      var sums = Sums {}
      for link in @graph.links[product] { sums.add(link.chance, outside[link.state]) }
      sums
    })

    var rows = matrix.zeros(3, count)
    missing = @listed_missing[start..]
    matrix.add_rows(edit rows[0], missing, 0, matrix.links_of(direct.size, i => direct[i].chance))
    matrix.add_rows(edit rows[1], missing, 0, matrix.links_of(direct.size, i => direct[i].margin))
    matrix.add_rows(
      edit rows[2],
      missing,
      0,
      matrix.links_of(direct.size, i => direct[i].magnitude),
    )
    rows
  })

  List.filled_by(count, place => {
    var sums = Sums {}
    for rows in parts {
      sums.add(1.0, Sums {
        chance: rows[0][place],
        margin: rows[1][place],
        magnitude: rows[2][place],
      })
    }

    sums
  })
}

// For each dropped product, including those of a batch, its chance of leading to each of the batch.
fn Inverse.leading_to(self, products: [Size], mix: Packed) -> Matrix {
  exits = @through(@missing, products, @from_dropped)
  var entrances = List<[Link]>()
  for product in products { entrances.push(@applied(@from_dropped[product])) }
  @border(products.size, mix, (start, end) => {
    var band = matrix.zeros(end - start, products.size)
    var strip = List.filled(@visits.size, [0.0; strip_width])
    for first in start..min(end, @visits.size) by strip_width {
      rows = @visits[first..min(first + strip_width, @visits.size)]
      strips.join(rows, edit strip)
      strips.times_links(strip, entrances, edit band[first - start..][..rows.size])
    }

    if @pending() > 0 {
      matrix.add_product(edit band, matrix.from_column(@leading[start..end], 0), exits)
    }

    for edit row in band { matrix.clear_negligible(edit row) }
    band
  })
}

// Makes a batch's columns of a factor, from what they'd be if each drop were its only one. `band`
// gives some of those rows, and the batch's own are the identity.
fn Inverse.border(self, steps: Size, mix: Packed, band: pure fn(Size, Size) -> Matrix) -> Matrix {
  earlier = @dropped.size
  matrix.by_bands(matrix.row_bands(earlier + steps), (start, end) => {
    var rows = band(min(start, earlier), min(end, earlier))
    for turn in max(start, earlier)..end {
      rows.push(List.filled_by(steps, step => if earlier + step == turn { 1.0 } else { 0.0 }))
    }

    matrix.product(rows, mix)
  })
}

// The first `height` rows of `right`, with its first `count` columns moved along to make room for
// the first `width` of `left`, which may have fewer rows.
fn side_by_side(
  left: Matrix,
  width: Size,
  take right: Matrix,
  count: Size,
  height: Size,
) -> Matrix {
  right.truncate(height)
  if width > 0 {
    right.parallel_each((turn, edit row) => {
      var joined = matrix.zero_row(width + count)
      if turn < left.size { joined[..width].copy_from(left[turn][..width]) }
      joined[width..][..count].copy_from(row[..count])
      row = joined
    })
  }

  right
}
