// What's left on each shelf, which of it may be dropped, and how much needed space that would free.
part proofs/stock

import ./catalog { Product, Shelf, Width, are_shelved, are_unprotected }
import ./ranks { Needed }
import ./rules {
  Choice, available, can_be_met, is_chosen_from, is_too_wide, keeps_protected, meets, needed_space,
  on_shelf, used, width_of,
}

// How a shelf stands. It can't be met without an unprotected product that's under `min_width`.
pub data Crowding { shelf: Size, excess: Int, min_width: Int }

pub inline fn Crowding.needed(self, width: Width) -> Needed {
  if @excess > 0 and width >= @min_width { min(width, @excess) } else { 0 }
}

// A product's place in the store.
pub data Spot { shelf: Size = 0, width: Width = 1, needed: Needed = 1 }

// Allows for a drop, after which its shelf stands as `crowding` says.
pub inline fn Spot.after(self, crowding: Crowding) -> Spot {
  needed = if crowding.shelf == @shelf { crowding.needed(@width) } else { @needed }
  Spot { ..self, needed }
}

// `withdrawn` names the products that were withdrawn from it.
pub data UnmetShelf { name: Text, reason: Reason, withdrawn: List<Text> }

pub type Reason =
  | too_few(products: Size, least: Size)
  | protected_too_wide(width: Int, space: Size)
  | least_too_wide(width: Int, space: Size, least: Size)

pub UnmetShelf is Shown {
  fn text(self) -> LogLine {
    var line: LogLine = match @reason {
      :too_few(products, least) =>
        "the shelf {@name} has to keep at least {least}, but its products number {products}"
      :protected_too_wide(width, space) =>
        "the shelf {@name} has a space of {space}, but its protected products need {width}"
      :least_too_wide(width, space, least) =>
        "the shelf {@name} has a space of {space}, but needs {width} to keep at least {least}"
    }

    for at, product in @withdrawn {
      line = if at == 0 { "{line}, after withdrawing {product}" } else { "{line}, {product}" }
    }

    line
  }
}

// What's left to choose on a shelf, once its protected products are on it.
data Bay {
  optional: List<Size>,  // the unprotected products, narrowest first, whether stocked or not
  room: Int,             // the space that's left for those
  wanted: Size,          // how many of them have to be kept
}

// Every shelf can be met. What never changes is shared, since each forecast works on a copy.
pub type Stock {
  pub readonly products: Frozen<List<Product>>,
  pub readonly shelves: ProofOnly<List<Shelf>>,
  pub readonly is_stocked: List<Bool>,
  pub readonly crowding: List<Crowding>,
  bays: Frozen<List<Bay>>,
}
  claim @is_stocked.size == @products.size and are_shelved(@products, @shelves)
  claim every at in 0..@products.size {
    if @products[at].is_protected { @is_stocked[at] }
  }
  claim @bays.size == @shelves.size and @crowding.size == @shelves.size
  claim every at in 0..@shelves.size {
    @crowding[at].shelf == at
      and @bays[at].is_sound(@products, @shelves, @is_stocked, @crowding[at])
  }

pub spec fn Stock.is_optional(self, product: Int) -> Bool {
  rules.is_optional(@products, @is_stocked, product)
}

pub spec fn Stock.has_all_but(self, products: [Product], shelves: [Shelf], gone: [Size]) -> Bool {
  identical(@products[..], products)
    and identical(@shelves[..], shelves)
    and @is_stocked == available(products, gone)
}

pub spec fn Stock.is_same_store(self, other: Stock) -> Bool {
  identical(@products, other.products) and identical(@shelves, other.shelves)
}

pub spec fn Stock.spot_of(self, product: Int) -> Spot {
  opaque
  item = @products.get(product) else return Spot {}
  crowding = @crowding.get(item.shelf) else return Spot {}
  Spot { shelf: item.shelf, width: item.width, needed: crowding.needed(item.width) }
}

// This is the stock after one more drop, which left its shelf as `crowding` says.
pub spec fn Stock.follows(self, before: Stock, product: Int, crowding: Crowding) -> Bool {
  before.is_optional(product)
    and @is_same_store(before)
    and @is_stocked == before.is_stocked.with_item_at(product, false)
    and every other in 0..@products.size {
      @spot_of(other) == before.spot_of(other).after(crowding)
    }
}

// Starts with every product that isn't withdrawn, or fails for the first shelf that can't be met.
pub fn Stock.new(products: [Product], shelves: [Shelf], withdrawn: [Size] = []) -> Stock {
  proved require are_shelved(products, shelves) and are_unprotected(withdrawn, products)

  spec first = available(products, withdrawn)
  claim fails == any at in 0..shelves.size { not can_be_met(products, shelves, first, at) }
  claim if fails UnmetShelf(unmet) {
    any at in 0..shelves.size {
      unmet.name == shelves[at].name
        and not can_be_met(products, shelves, first, at)
        and every earlier in 0..at { can_be_met(products, shelves, first, earlier) }
    }
  }

  claim if succeeds { result.has_all_but(products, shelves, withdrawn) }

  var members = List.filled(shelves.size, List<Size>())
  for at, product in products {
    invariant members.size == shelves.size and every shelf in 0..shelves.size {
      members[shelf] == range_list(0, at).filter(each => products.get(each)?.shelf == shelf)
    }

    members[product.shelf].push(at)
  }

  is_stocked = flag_available(products, withdrawn)
  var bays = List<Bay>(), crowding = List<Crowding>()
  for at, shelf in shelves {
    invariant bays.size == at and crowding.size == at and every done in 0..at {
      crowding[done].shelf == done
        and bays[done].is_sound(products, shelves, is_stocked, crowding[done])
        and can_be_met(products, shelves, is_stocked, done)
    }

    bay = Bay(products, shelf, members[at])
    proof members_are_parted(products, at, true)
    proof members_are_parted(products, at, false)
    proof in_order_when_sorted(products, at, bay.optional)
    prove bay.is_for(products, shelves, at)
    proof met_by_the_narrowest(bay, products, shelves, at, is_stocked)
    if bay.refusal(products, shelf, bay.left(is_stocked)) is some(reason) {
      gone = withdrawn.map(product => products[product]).filter(product => product.shelf == at)
      fail UnmetShelf { name: shelf.name, reason, withdrawn: gone.map(product => product.name) }
    }

    crowding.push(bay.crowding(at, products, is_stocked))
    bays.push(bay)
  }

  Stock {
    products: Frozen.of(copy products),
    shelves: proof_only(shelves),
    is_stocked,
    bays: Frozen.of(bays),
    crowding,
  }
}

pub fn Stock.is_overfull(self) -> Bool { @crowding.any(shelf => shelf.excess > 0) }

// Takes out the products that are too wide, and returns them. Every shelf can still be met, since
// no choice that met it had any of them.
pub fn Stock.remove_too_wide(edit self) -> List<Size> {
  claim result == rules.too_wide(@products, @shelves, old @is_stocked)
  claim @is_same_store(old self) and lacks_the_too_wide(old self, @is_stocked)

  found = @too_wide()
  var rest = @is_stocked
  for product in found { rest[product] = false }
  proof protected_are_not_too_wide(self, rest)
  var crowding = List<Crowding>()
  for at, bay in @bays {
    invariant crowding.size == at and every done in 0..at {
      crowding[done].shelf == done
        and @bays[done].is_sound(@products, @shelves, rest, crowding[done])
    }

    proof met_without_the_too_wide(self, rest, at)
    crowding.push(bay.crowding(at, @products, rest))
  }

  (@is_stocked, @crowding) = (rest, crowding)
  found
}

// The stocked products that their shelves can't be met with, in the catalog's order.
fn Stock.too_wide(self) -> List<Size> {
  claim result == rules.too_wide(@products, @shelves, @is_stocked)

  max_widths = @bays.map(bay => bay.max_width(@products, @is_stocked))
  var found = List<Size>()
  for at, product in @products {
    invariant found
      == range_list(0, at).filter(each => is_too_wide(@products, @shelves, @is_stocked, each))

    proof too_wide_as_the_rules_say(self, at)
    if @is_stocked[at] and not product.is_protected and product.width > max_widths[product.shelf] {
      found.push(at)
    }
  }

  found
}

// Takes a product that's stocked and unprotected.
pub fn Stock.spot(self, product: Size) -> Spot {
  claim result == @spot_of(product)

  (shelf, width) = (@products[product].shelf, @products[product].width)
  Spot { shelf, width, needed: @crowding[shelf].needed(width) }
}

// No more drops than this are left to make, since it's what dropping the narrowest would take.
pub fn Stock.most_drops(self) -> Size { @count_drops(left => left) }

// Nor fewer than this.
pub fn Stock.fewest_drops(self) -> Size { @count_drops(left => left.reversed()) }

// Makes a permitted drop, and returns how its shelf then stands.
pub fn Stock.remove(edit self, product: Size) -> Crowding {
  proved require @is_optional(product) and @spot_of(product).needed > 0
  claim @follows(old self, product, result)

  shelf = @products[product].shelf
  proof dropping(@bays[shelf], @products, @shelves, @is_stocked, @crowding[shelf], product)
  prove every at in 0..@shelves.size {
    if at != shelf {
      @bays[at].is_sound(
        @products,
        @shelves,
        @is_stocked.with_item_at(product, false),
        @crowding[at],
      )
    }
  } by {
    others_are_unchanged(@bays[at], @products, @shelves, @is_stocked, @crowding[at], product)
  }

  @is_stocked[product] = false
  @crowding[shelf].excess -= @products[product].width
  @crowding[shelf].min_width = @bays[shelf].min_width(@products, @is_stocked)
  prove @bays[shelf].is_sound(@products, @shelves, @is_stocked, @crowding[shelf])
  @crowding[shelf]
}

// How many drops it would take to make every shelf fit, if each one's products went in some order.
fn Stock.count_drops(self, order: fn(List<Size>) -> List<Size>) -> Size {
  var count: Size = 0
  for shelf, bay in @bays {
    var excess = @crowding[shelf].excess
    for product in order(bay.left(@is_stocked)) {
      if excess <= 0 { break }
      excess -= @products[product].width
      count += 1
    }
  }

  count
}

fn flag_available(products: [Product], withdrawn: [Size]) -> List<Bool> {
  claim result == available(products, withdrawn)

  var is_available = List.filled(products.size, true)
  for product in withdrawn { is_available[product] = false }
  is_available
}

// Takes all of a shelf's products.
fn Bay.new(products: [Product], shelf: Shelf, members: [Size]) -> Bay {
  spec kept = members.filter(at => products.get(at)?.is_protected == true)
  claim is_permutation(
    result.optional,
    members.filter(at => products.get(at)?.is_protected == false),
  )
  claim is_sorted_by_width(products, result.optional)
  claim result.room == shelf.space - widths(products, kept)
    and result.wanted == max(shelf.least - kept.size, 0)

  protected = members.filter(at => products[at].is_protected)
  optional = members.filter(at => not products[at].is_protected).sorted_by(at => products[at].width)
  room = shelf.space - total_width(products, protected)
  Bay { optional, room, wanted: max(shelf.least - protected.size, 0) }
}

// Why a shelf can't be met, with its protected products and those that are `left`.
fn Bay.refusal(self, products: [Product], shelf: Shelf, left: [Size]) -> Reason? {
  claim (result is none) == @has_room(products, left)

  missing = @wanted - left.size
  if missing > 0 { return :too_few(shelf.least - missing, shelf.least) }
  taken = shelf.space - @room
  if @room < 0 { return :protected_too_wide(taken, shelf.space) }
  narrowest = total_width(products, left[..@wanted])
  if narrowest > @room {
    return :least_too_wide(taken + narrowest, shelf.space, shelf.least)
  }

  none
}

fn Bay.crowding(self, shelf: Size, products: [Product], is_stocked: [Bool]) -> Crowding {
  excess = total_width(products, @left(is_stocked)) - @room
  Crowding { shelf, excess, min_width: @min_width(products, is_stocked) }
}

// The narrowest choice is the first `wanted` products that are left. If one of those goes, the next
// takes its place, so the one that goes has to be as wide as they all overflow the room together.
fn Bay.min_width(self, products: [Product], is_stocked: [Bool]) -> Int {
  claim result == @least_width(products, flagged(@optional, is_stocked))

  if @wanted == 0 { return 0 }
  total_width(products, @left(is_stocked).first_items(@wanted + 1)) - @room
}

// A product has the most room beside the narrowest that make up the number wanted.
fn Bay.max_width(self, products: [Product], is_stocked: [Bool]) -> Int {
  claim result == @most_width(products, flagged(@optional, is_stocked))

  @room - total_width(products, @left(is_stocked).first_items(max(@wanted - 1, 0)))
}

fn Bay.left(self, is_stocked: [Bool]) -> List<Size> {
  claim result == flagged(@optional, is_stocked)

  @optional.filter(at => is_stocked[at])
}

fn total_width(products: [Product], chosen: [Size]) -> Int {
  claim result == widths(products, chosen)

  chosen.sum(at => products[at].width)
}
