// The absorbing Markov chain of shoppers, as products are dropped from it one at a time.
//
// Dropping a product eliminates its state: whoever would have tried it goes straight on to where
// its own shoppers go. That's one step of factoring I - P into LU, with the caller choosing the
// pivot. The factoring is blocked. A drop works out only its own row and column, and a block of
// drops reaches the rest of the matrix as one matrix product.
//
// A pivot is the sum of the rest of its row, and never 1 minus the diagonal (the method of
// Grassmann, Taksar and Heyman). So the factors involve no subtraction, and stay accurate in any
// pivot order, even when shoppers go round a loop a billion times.
import math
import ./catalog { Product }
import ./chances { Chances, unless_negligible }
import ./destinations { Destinations }
import ./matrix { Matrix }
import ./onward { Onward }

// Larger blocks speed up the product, but each drop has to read the whole block so far.
const default_block_size = 48

// Leaving is a state like a protected product, with no demand and no margin.
pub const leave_position = 0

// The states are kept in this order: leaving, the protected products, the other stocked products,
// and then the dropped ones, latest first. A position is a place in that order.
pub type Chain {
  // By product. A cost is the expected margin that dropping it now would lose, and has a meaning
  // only for a product that can be dropped.
  pub readonly costs: List<F64>,
  position_of: List<Size>,

  // By position.
  product_at: List<Size?>,
  shoppers: List<F64>,
  margins: List<F64>,
  onward: List<Onward>,
  swapped_from: List<Size>,  // where a dropped product was until its drop
  first_droppable: Size,
  first_dropped: Size,

  // Row i has the chances of the next state, other than a dropped product, that a shopper who
  // missed i would reach. The pending drops have yet to be added to it. A dropped product's
  // row stays as it was at its drop.
  chances: Matrix,

  // A row for each pending drop: each state's chance of leading to it, and of following it.
  arrivals: Matrix,
  exits: Matrix,
  pending: Size = 0,

  block_size: Size,
}

// Starts with every product in stock.
pub fn Chain.new(
  products: [Product],
  table: Chances,
  block_size: Size = default_block_size,
) -> Chain {
  require block_size > 0

  states = products.size + 1
  var chain = Chain {
    costs: List.filled(products.size, 0.0),
    position_of: List.filled(products.size, 0),
    product_at: List.filled(states, none),
    shoppers: List.filled(states, 0.0),
    margins: List.filled(states, 0.0),
    onward: List.filled(states, Onward.of([], [])),
    swapped_from: List.filled(states, 0),
    first_droppable: 1 + products.count(product => product.is_protected),
    first_dropped: states,
    chances: Matrix.zeros(states, states),
    arrivals: Matrix.zeros(block_size, states),
    exits: Matrix.zeros(block_size, states),
    block_size,
  }

  order = List.filled_by(products.size, i => i).sorted_by(i => not products[i].is_protected)
  for place, product in order {
    position = place + 1
    chain.position_of[product] = position
    chain.product_at[position] = product
    chain.shoppers[position] = products[product].demand
    chain.margins[position] = products[product].margin
  }

  for position in chain.first_droppable..states {
    for state, chance in table.row(chain.product(position)) {
      chain.chances.row(position)[chain.position_of.get(state) else leave_position] = chance
    }

    chain.sum_onward(position)
    chain.update_cost(position)
  }

  chain
}

// Takes a stocked, unprotected product off the shelf, and brings the others' costs up to date.
pub fn Chain.drop_product(edit self, product: Size) {
  position = @position_of[product]
  if not (@first_droppable <= position < @first_dropped) { panic("that product can't be dropped") }

  if @pending == @block_size { @apply_pending() }
  @move_to_dropped(position)
  (arrivals, exits) = @eliminate()
  @redirect_shoppers(arrivals, exits)
}

// Ends the dropping, and follows every dropped product's shoppers through the final range.
pub fn Chain.into_destinations(take self) -> Destinations {
  Chain { chances, position_of, swapped_from, first_dropped, block_size, .. } = take self

  // A dropped product's row missed the later swaps of columns, which are quicker a row at a time.
  var factor = chances
  factor.edit_rows(first_dropped, (position, edit row) => {
    for later in reverse first_dropped..position { row.swap(swapped_from[later], later) }
  })

  Destinations.solve(factor, position_of, first_dropped, block_size)
}

fn Chain.product(self, position: Int) -> Size {
  @product_at[position] else panic("leaving isn't a product")
}

// Swaps a state with the last stocked one, and takes its column out as the next row of `arrivals`.
fn Chain.move_to_dropped(edit self, position: Size) {
  last = @first_dropped - 1
  @first_dropped = last
  @swapped_from[last] = position
  @position_of.swap(@product(position), @product(last))
  @product_at.swap(position, last)
  @shoppers.swap(position, last)
  @margins.swap(position, last)
  @onward.swap(position, last)
  for earlier in 0..@pending {
    @arrivals.row(earlier).swap(position, last)
    @exits.row(earlier).swap(position, last)
  }

  @chances.swap_rows(position, last, last + 1)
  edit column = @arrivals.row(@pending)
  for from in @first_droppable..=last {
    edit row = @chances.row(from)
    column[from] = row[position]
    row[position] = row[last]
  }
}

// Returns the latest drop's column and row of the factors, and adds them to the pending ones.
fn Chain.eliminate(edit self) -> (List<F64>, List<F64>) {
  dropped = @first_dropped
  var exits = @current_row(dropped)
  pivot = math.sum(exits)
  for edit chance in exits { chance = unless_negligible(chance / pivot) }

  var arrivals = copy @arrivals.row(@pending)[..dropped]
  @arrivals.sum_rows(0, @exits.column(dropped, @pending), edit arrivals)
  for edit chance in arrivals { chance = unless_negligible(chance) }

  @arrivals.row(@pending)[..dropped].copy_from(arrivals)
  @exits.row(@pending)[..dropped].copy_from(exits)
  @chances.row(dropped)[..dropped].copy_from(exits)
  @pending += 1
  (arrivals, exits)
}

// Sends the latest drop's shoppers on, along with those who would try it after a later drop.
fn Chain.redirect_shoppers(edit self, arrivals: [F64], exits: [F64]) {
  dropped = @first_dropped
  beyond = Onward.of(exits, @margins[..dropped])
  for position in @first_droppable..dropped {
    @shoppers[position] += @shoppers[dropped] * exits[position]
    @onward[position].bypass(
      arrival: arrivals[position],
      dropped_margin: @margins[dropped],
      beyond: beyond,
      back: exits[position],
      own_margin: @margins[position],
    )

    if @onward[position].has_lost_precision() { @sum_onward(position) }
    @update_cost(position)
  }
}

fn Chain.apply_pending(edit self) {
  height = @first_dropped - @first_droppable
  left =
    matrix.left_factor(height, @pending, (row, step) => @arrivals.row(step)[@first_droppable + row])
  right = matrix.right_factor(@pending, @first_dropped, (step, column) => @exits.row(step)[column])
  @chances.add_product(@first_droppable, left, right)
  @pending = 0
}

// A row of `chances`, with the pending drops added.
fn Chain.current_row(self, position: Int) -> List<F64> {
  var row = copy @chances.row(position)[..@first_dropped]
  @exits.sum_rows(0, @arrivals.column(position, @pending), edit row)
  row
}

fn Chain.sum_onward(edit self, position: Int) {
  var row = @current_row(position)
  row[position] = 0.0  // A shopper who comes back to the missing product just sets out again.
  @onward[position] = Onward.of(row, @margins[..row.size])
}

fn Chain.update_cost(edit self, position: Int) {
  loss_per_shopper = @margins[position] - @onward[position].mean_margin()
  @costs[@product(position)] = @shoppers[position] * loss_per_shopper
}
