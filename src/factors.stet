// The chain as a dense matrix, which is factored into LU in place as products are dropped.
//
// Dropping a product eliminates its state: whoever would have tried it goes straight on to where
// its own shoppers go. A batch of drops works out only its own rows and columns (Crout's method).
// The rest of the matrix is updated, by one matrix product, only when that's likely to save work.
import parallel
import ./ledger { Account, Drop }
import ./matrix { Matrix, Packed, block_depth }
import ./onward { Sums, Weights }
import ./shortlist { Batch }

// One core works out this many columns of a batch's rows at a time.
const columns_per_pass = 6 * matrix.tile_width

// One core works out this many rows of a block at a time.
const listed_per_pass = 24

// Reading the factors for a batch takes about as long as this many more drops in it would.
const batch_overhead = 32

// The states are kept in this order: leaving and the protected products, the other stocked
// products, and then the dropped ones, latest first. A position is a place in that order.
pub type Factors {
  // A stocked product's row has the chances of the next stocked state that its shoppers would
  // reach, without the pending drops. After those it has its chance of leading to each pending
  // drop. A dropped product's row says where its shoppers went. The first states have no rows.
  rows: Matrix,
  state_at: List<Size>,
  position_of: List<Size>,
  first_droppable: Size,
  first_dropped: Size,
  first_applied: Size,  // The drops before this position are pending.

  // For each pending drop, its row's part of the latest block.
  pending_block: Matrix = [],

  // The work of the batches since an update was last considered, in drops, and how many they made.
  drops_worked: Int = 0,
  drops_made: Int = 0,
}

// Takes the states in order, and a padded row for each of the last ones, which can be dropped.
pub fn Factors.new(take state_at: List<Size>, take droppable: Matrix, states: Size) -> Factors {
  count = state_at.size
  first_droppable = count - droppable.size
  var rows = List.filled(first_droppable, List<F64>())
  var position_of: List<Size> = List.filled(states, 0)
  rows.append(droppable)
  for position, state in state_at { position_of[state] = position }
  Factors {
    rows,
    state_at,
    position_of,
    first_droppable,
    first_dropped: count,
    first_applied: count,
  }
}

// Returns the block for a shortlist. `margins` is by state.
pub fn Factors.block(edit self, products: [Size], margins: [F64]) -> Matrix {
  positions = products.map(product => @position_of[product])
  var outside = Weights(@first_dropped)
  for position, state in @state_at[..@first_dropped] {
    outside.set(position, Sums.of_margin(margins[state]))
  }

  for position in positions { outside.set(position, Sums {}) }
  @pending_block = parallel.map(@rows[@first_dropped..@first_applied], row => {
    block_row(row, positions, outside)
  })

  width = shortlist.block_width(positions.size)
  pending = matrix.pack_rows(@pending_block, width)
  edges = matrix.band_edges(positions.size, listed_per_pass, listed_per_pass / 2)
  matrix.by_bands(edges, (start, end) => {
    var band = positions[start..end].map(position => block_row(@rows[position], positions, outside))
    matrix.add_product(edit band, @pending_arrivals(positions[start..end], 0), pending)
    band
  })
}

// Makes as many of a batch's drops as the ledger confirms. The batch has to come from the latest
// block.
pub fn Factors.drop_batch(
  edit self,
  batch: Batch,
  edit accounts: List<Account>,
  may_object: [Bool],
) -> List<Drop> {
  proved require ledger.is_forecast(batch.steps, accounts, may_object.size)
  claim ledger.are_made_from(result, batch.steps, old accounts)
  claim ledger.is_settled(old accounts, accounts, result)
  claim if ledger.is_well_chosen(batch.steps, old accounts, may_object) {
    ledger.are_cheapest_drops(result, old accounts)
  }

  positions = batch.steps.map(step => @position_of[step.rank.product])
  arrivals = @arrivals(batch, positions)
  exits = @exits(batch, positions)
  drops = ledger.settle(edit accounts, batch.steps, may_object, (product, edit to, edit from) => {
    position = @position_of[product]
    to.copy_from(arrivals[position - @first_droppable][..to.size])
    from.copy_from(exits[position][..from.size])
  })

  @store(drops.map(drop => drop.product), arrivals, exits)
  @drops_worked += matrix.padded(positions.size) + batch_overhead
  @drops_made += drops.size
  drops
}

// Applies the pending drops to the stocked rows, if there are `block_size` of them and later
// batches would otherwise do more work on them. Those batches would skip the final range's rows and
// columns, but do some of their work for nothing.
pub fn Factors.consider_update(edit self, block_size: Size, drops_left: Size) {
  if @drops_made < block_size { return }
  kept_share = 1.0 - F64(drops_left) / F64(@first_dropped)
  is_worth_it = F64(@drops_worked) * (1.0 - kept_share * kept_share) > F64(@drops_made)
  (@drops_worked, @drops_made) = (0, 0)
  if is_worth_it { @apply_pending() }
}

// Returns the states in order, and the upper factor, which is the rows of the last ones.
pub fn Factors.into_upper(take self) -> (List<Size>, Matrix) {
  upper = @rows.split_off(@first_dropped)
  (take @state_at, upper)
}

fn block_row(row: [F64], positions: [Size], outside: Weights) -> List<F64> {
  var cells = matrix.zero_row(shortlist.block_width(positions.size))
  shortlist.set_outside(edit cells, positions.size, outside.sums(row))
  for place, position in positions { cells[place] = row[position] }
  cells
}

// Some products' chances of leading to each pending drop, after the latest `skipped`.
fn Factors.pending_arrivals(self, positions: [Size], skipped: Size) -> List<[F64]> {
  from self

  var rows = List<[F64]>()
  for position in positions { rows.push(@rows[position][@first_dropped + skipped..]) }
  rows
}

// For each product that can be dropped, its chance of leading to each of a batch's drops.
fn Factors.arrivals(self, batch: Batch, positions: [Size]) -> Matrix {
  chosen = parallel.map(@pending_block, listed => {
    var row = matrix.zero_row(positions.size)
    for step, place in batch.places { row[step] = listed[place] }
    row
  })

  pending = matrix.pack_rows(chosen, positions.size)
  stocked = @rows[@first_droppable..@first_dropped]
  matrix.by_bands(matrix.row_bands(stocked.size), (start, end) => {
    var columns = matrix.zeros(end - start, positions.size)
    for i, edit cells in columns {
      (row, ahead) = (stocked[start + i], stocked[min(start + i + 1, end - 1)])
      for step, position in positions {
        ahead.prefetch(position)
        cells[step] = row[position]
      }
    }

    matrix.add_product(
      edit columns,
      matrix.from_column(stocked[start..end], @first_dropped),
      pending,
    )
    matrix.product(columns, batch.to_arrivals)
  })
}

// For each stocked state, its chance of following each of a batch's drops.
fn Factors.exits(self, batch: Batch, positions: [Size]) -> Matrix {
  pending = @rows[@first_dropped..@first_applied]
  edges = matrix.band_edges(@first_dropped, columns_per_pass, 2 * matrix.tile_width)
  matrix.by_bands(edges, (start, end) => {
    width = end - start
    var rows = positions.map(position => copy @rows[position][start..][..matrix.padded(width)])
    var part = Packed.empty(width, min(block_depth, pending.size))
    for first in 0..pending.size by block_depth {
      part.clear()
      part.push_rows(pending[first..min(first + block_depth, pending.size)], start)
      matrix.add_product(edit rows, @pending_arrivals(positions, first), part)
    }

    matrix.product(matrix.transposed(rows, width), batch.to_exits)
  })
}

// Swaps each dropped product with the last stocked one, and writes its row and column.
fn Factors.store(edit self, dropped: [Size], arrivals: Matrix, exits: Matrix) {
  end = @first_dropped
  var was_at: List<Size> = List.filled_by(end, position => position), swaps = List<(Size, Size)>()
  for product in dropped {
    @first_dropped -= 1
    (position, last) = (@position_of[product], @first_dropped)
    @position_of.swap(product, @state_at[last])
    @state_at.swap(position, last)
    @rows.swap(position, last)
    was_at.swap(position, last)
    swaps.push((position, last))
  }

  (first, first_dropped) = (@first_droppable, @first_dropped)
  @rows[first..].parallel_chunks(4 * matrix.lanes, (start, edit band) => {
    for i in 0..band.size {
      position = first + start + i
      if first_dropped <= position < end { continue }
      for (at, _) in swaps { band[min(i + 1, band.size - 1)].prefetch(at) }
      edit row = band[i]
      for (at, last) in swaps { row.swap(at, last) }
      if position < first_dropped {
        leading = arrivals[was_at[position] - first]
        for step in 0..dropped.size { row[end - 1 - step] = leading[step] }
      }
    }
  })

  @rows[first_dropped..end].parallel_chunks(matrix.lanes, (start, edit band) => {
    for column in 0..end {
      following = exits[was_at[column]]
      for i, edit row in band { row[column] = following[dropped.size - 1 - start - i] }
    }
  })
}

fn Factors.apply_pending(edit self) {
  (first, end) = (@first_dropped, @first_applied)
  pending = matrix.pack_rows(@rows[first..end], first)
  edges = matrix.row_bands(first - @first_droppable)
  matrix.edit_bands(edit @rows[@first_droppable..first], edges, (_, edit band) => {
    leading = band.map(row => copy row[first..end])
    matrix.add_product(edit band, matrix.from_column(leading, 0), pending)
  })

  @first_applied = first
}
