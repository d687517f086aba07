// Where each dropped product's shoppers end up: the chain's chances of absorption.
//
// An ending is a kept product or leaving. They're numbered in the catalog's order, with leaving
// last. The share that leaves is solved for like the others, and isn't just what they leave over,
// so that adding them all up is a real check.
import math
import parallel
import ./chances { unless_negligible }
import ./matrix { Matrix, Packed, tile_width }

// Back substitution takes this many columns on each core, and this many rows at a time.
const columns_per_pass = 2 * tile_width
const rows_per_block = 48

// Where the early drops' shoppers first reach the states that were stocked after those drops.
pub data EarlyDrops { dropped: List<Size> = [], exits: Matrix = [], states: List<Size> = [] }

// A dropped product's place among the early or the late ones.
type Place = kept | early(Size) | late(Size)

pub type Destinations {
  place_of: List<Place>,

  // For each ending, the share of each late drop's shoppers that reaches it.
  pub readonly shares: Matrix,
  pub readonly late: List<Size>,

  // The early drops' exits have a column for each ending, and one for each late drop.
  pub readonly early: EarlyDrops,
  ending_columns: List<Size>,
  late_columns: List<Size>,
}

// Takes the states that outlasted the early drops, in the chain's order, and its upper factor,
// which has a row for each of the last ones.
pub fn Destinations.solve(
  take early: EarlyDrops,
  state_at: [Size],
  take upper: Matrix,
) -> Destinations {
  kept = state_at.size - upper.size
  edges = matrix.band_edges(kept, columns_per_pass, tile_width)
  var solved = matrix.by_bands(edges, (start, end) => back_substitute(upper, kept, start, end))

  positions = List.filled_by(kept, at => at).sorted_by(at => state_at[at])
  var shares = Matrix()
  for position in positions { shares.push(replace(edit solved[position], [])) }

  states = state_at.size + early.dropped.size
  var place_of = List.filled(states, Place.kept), column_of: List<Size> = List.filled(states, 0)
  late = copy state_at[kept..]
  for place, product in early.dropped { place_of[product] = :early(place) }
  for place, product in late { place_of[product] = :late(place) }
  for column, state in early.states { column_of[state] = column }
  ending_columns = positions.map(position => column_of[state_at[position]])
  late_columns = late.map(product => column_of[product])
  Destinations { place_of, shares, late, early, ending_columns, late_columns }
}

// For each of some dropped products, the share of its shoppers that reaches each ending.
pub fn Destinations.endings(self, products: [Size]) -> Matrix {
  matrix.by_bands(matrix.band_edges(products.size, tile_width, tile_width), (start, end) => {
    var rows = matrix.zeros(end - start, @shares.size)
    var early = List<Size>(), routes = List<Route>(), late = List<(Size, Size)>()
    for i, product in products[start..end] {
      match @place_of[product] {
        :kept => panic("that product wasn't dropped")
        :late(place) => late.push((i, place))
        :early(place) => {
          early.push(i)
          routes.push(@route_at(place))
        }
      }
    }

    for ending, shares in @shares {
      for (i, place) in late { rows[i][ending] = shares[place] }
    }

    var indirect = matrix.zeros(@shares.size, early.size)
    to_late = matrix.pack_columns(routes.map(route => route.to_late), _ => @late.size)
    matrix.add_product(edit indirect, matrix.from_column(@shares, 0), to_late)
    for j, i in early {
      for ending in 0..@shares.size {
        rows[i][ending] = unless_negligible(routes[j].direct[ending] + indirect[ending][j])
      }
    }

    rows
  })
}

// Where an early drop's shoppers first get to: each ending, and each late drop.
pub data Route { direct: List<F64>, to_late: List<F64> }

// Returns none unless the product was an early drop.
pub fn Destinations.route(self, product: Size) -> Route? {
  :early(place) = @place_of[product] else return none
  @route_at(place)
}

fn Destinations.route_at(self, place: Size) -> Route {
  exits = @early.exits[place]
  Route {
    direct: @ending_columns.map(column => exits[column]),
    to_late: @late_columns.map(column => exits[column]),
  }
}

// The share of an early drop's shoppers that reaches one ending.
pub simd fn Destinations.share(self, route: Route, ending: Size) -> F64 {
  indirect = math.dot(route.to_late, @shares[ending][..route.to_late.size])
  unless_negligible(route.direct[ending] + indirect)
}

// How many of the dropped products' shoppers reach each ending. `demands` is by product.
pub fn Destinations.totals(self, demands: [F64]) -> List<F64> {
  early = matrix.links_of(@early.dropped.size, place => demands[@early.dropped[place]])
  arriving = matrix.weighted_sum(@early.exits, max(@early.states.size, 1), early)
  shoppers = List.filled_by(@late.size, at => demands[@late[at]] + arriving[@late_columns[at]])
  parallel.filled_by(@shares.size, ending => {
    arriving[@ending_columns[ending]] + math.dot(shoppers, @shares[ending][..shoppers.size])
  })
}

// A row of the upper factor says where a product's shoppers went when it was dropped. Some went to
// products that were dropped later, whose rows come before its own. This follows them to the
// endings from `start` to `end`, and returns a row for each of those.
fn back_substitute(upper: Matrix, kept: Size, start: Size, end: Size) -> Matrix {
  width = matrix.padded(end - start)
  var solved = Packed.empty(width, upper.size)
  for first in 0..upper.size by rows_per_block {
    rows = upper[first..min(first + rows_per_block, upper.size)]
    var block = matrix.zeros(rows.size, width)
    for i, row in rows { block[i][..end - start].copy_from(row[start..end]) }
    matrix.add_product(edit block, matrix.from_column(rows, kept), solved)
    for i, row in rows {
      later = matrix.links_of(i, j => row[kept + first + j])
      var endings = replace(edit block[i], [])
      matrix.add_rows(edit endings, block, 0, later)
      matrix.clear_negligible(edit endings)
      block[i] = endings
    }

    solved.push_rows(block, 0)
  }

  solved.columns(end - start)
}
