// Where each dropped product's shoppers end up: the chain's chances of absorption.
//
// An ending is a kept product or leaving. They're numbered in the catalog's order, with leaving
// last. The share that leaves is solved for like the others, and isn't just what they leave over,
// so that adding them all up is a real check.
import math
import parallel
import ./matrix { Matrix, Packed, tile_width }

// Back substitution takes this many columns on each core, and this many rows at a time.
const columns_per_pass = 2 * tile_width
const rows_per_block = 48

pub type Destinations {
  // For each ending, the share of each dropped product's shoppers that reaches it.
  shares: Matrix,
  dropped: List<Size>,
  place_of: List<Size?>,  // a product's place in `dropped`
}

// Takes the states in the chain's order, and its upper factor, which has a row for each of the last
// ones.
pub fn Destinations.solve(state_at: [Size], take upper: Matrix) -> Destinations {
  kept = state_at.size - upper.size
  var solved = matrix.by_bands(kept, columns_per_pass, (start, end) => {
    back_substitute(upper, kept, start, end)
  })

  positions = List.filled_by(kept, at => at).sorted_by(at => state_at[at])
  var place_of: List<Size?> = List.filled(state_at.size, none)
  for place, product in state_at[kept..] { place_of[product] = place }
  var shares = Matrix()
  for position in positions { shares.push(replace(edit solved[position], [])) }
  Destinations { shares, dropped: copy state_at[kept..], place_of }
}

// For each of some dropped products, the share of its shoppers that reaches each ending.
pub fn Destinations.endings(self, products: [Size]) -> Matrix {
  places = products.map(product => @place_of[product] else panic("that product wasn't dropped"))
  var rows = List.filled(products.size, List.filled(@shares.size, 0.0))
  for ending, shares in @shares {
    for i, place in places { rows[i][ending] = shares[place] }
  }

  rows
}

// How many of the dropped products' shoppers reach each ending. `demands` is by product.
pub fn Destinations.totals(self, demands: [F64]) -> List<F64> {
  shoppers = @dropped.map(product => demands[product])
  parallel.map(@shares, shares => math.dot(shoppers, shares[..shoppers.size]))
}

// A row of the upper factor says where a product's shoppers went when it was dropped. Some went to
// products that were dropped later, whose rows come before its own. This follows them to the
// endings from `start` to `end`, and returns a row for each of those.
fn back_substitute(upper: Matrix, kept: Size, start: Size, end: Size) -> Matrix {
  width = matrix.padded(end - start)
  var solved = Packed.empty(width, upper.size)
  for first in 0..upper.size by rows_per_block {
    rows = upper[first..min(first + rows_per_block, upper.size)]
    var block = matrix.zeros(rows.size, width)
    for i, row in rows { block[i][..end - start].copy_from(row[start..end]) }
    matrix.add_product(edit block, matrix.from_column(rows, kept), solved)
    for i, row in rows {
      later = matrix.links_of(i, j => row[kept + first + j])
      var endings = replace(edit block[i], [])
      matrix.add_rows(edit endings, block, 0, later)
      matrix.clear_negligible(edit endings)
      block[i] = endings
    }

    solved.push_rows(block, 0)
  }

  solved.columns(end - start)
}
