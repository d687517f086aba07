// What's left on each shelf, which of it may be dropped, and how much needed space that would free.
import ./catalog { Product, Shelf, Width, max_whole_number }

// The needed space that dropping a product would free. It's 0 if that drop isn't permitted.
pub type Needed = Int where 0 <= it <= max_whole_number

// How a shelf stands. It can't be met without an unprotected product that's under `min_width`.
pub data Crowding { shelf: Size, excess: Int, min_width: Int }

pub inline fn Crowding.needed(self, width: Width) -> Needed {
  if @excess > 0 and width >= @min_width { min(width, @excess) } else { 0 }
}

// A product's place in the store.
pub data Spot { shelf: Size = 0, width: Width = 1, needed: Needed = 1 }

// Allows for a drop, after which its shelf stands as `crowding` says.
pub inline fn Spot.after(self, crowding: Crowding) -> Spot {
  needed = if crowding.shelf == @shelf { crowding.needed(@width) } else { @needed }
  Spot { ..self, needed }
}

pub data UnmetShelf { name: Text, reason: Reason }

pub type Reason =
  | too_few(products: Size, least: Size)
  | protected_too_wide(width: Int, space: Size)
  | least_too_wide(width: Int, space: Size, least: Size)

pub UnmetShelf is Shown {
  fn text(self) -> LogLine {
    match @reason {
      :too_few(products, least) =>
        "the shelf {@name} has to keep at least {least}, but its products number {products}"
      :protected_too_wide(width, space) =>
        "the shelf {@name} has a space of {space}, but its protected products need {width}"
      :least_too_wide(width, space, least) =>
        "the shelf {@name} has a space of {space}, but needs {width} to keep at least {least}"
    }
  }
}

// What's left to choose on a shelf, once its protected products are on it.
data Bay {
  optional: List<Size>,  // the unprotected products, narrowest first, whether stocked or not
  room: Int,             // the space that's left for those
  wanted: Size,          // how many of them have to be kept
}

// Every shelf can be met. What never changes is shared, since each forecast works on a copy.
pub type Stock {
  pub readonly products: Frozen<List<Product>>,
  pub readonly is_stocked: List<Bool>,
  bays: Frozen<List<Bay>>,
  crowding: List<Crowding>,
}

// Starts with every product in stock, or fails for the first shelf that can't be met.
pub fn Stock.new(products: [Product], shelves: [Shelf]) -> Stock {
  var members = List.filled(shelves.size, List<Size>())
  for at, product in products { members[product.shelf].push(at) }

  is_stocked = List.filled(products.size, true)
  var bays = List<Bay>(), crowding = List<Crowding>()
  for at, shelf in shelves {
    bay = Bay(products, shelf, members[at])
    excess = total_width(products, members[at]) - shelf.space
    crowding.push(Crowding { shelf: at, excess, min_width: bay.min_width(products, is_stocked) })
    bays.push(bay)
  }

  Stock { products: Frozen.of(copy products), is_stocked, bays: Frozen.of(bays), crowding }
}

pub fn Stock.is_overfull(self) -> Bool { @crowding.any(shelf => shelf.excess > 0) }

// Takes a product that's stocked and unprotected.
pub fn Stock.spot(self, product: Size) -> Spot {
  (shelf, width) = (@products[product].shelf, @products[product].width)
  Spot { shelf, width, needed: @crowding[shelf].needed(width) }
}

// No more drops than this are left to make, since it's what dropping the narrowest would take.
pub fn Stock.most_drops(self) -> Size { @count_drops(left => left) }

// Nor fewer than this.
pub fn Stock.fewest_drops(self) -> Size { @count_drops(left => left.reversed()) }

// Makes a permitted drop, and returns how its shelf then stands.
pub fn Stock.remove(edit self, product: Size) -> Crowding {
  shelf = @products[product].shelf
  @is_stocked[product] = false
  @crowding[shelf].excess -= @products[product].width
  @crowding[shelf].min_width = @bays[shelf].min_width(@products, @is_stocked)
  @crowding[shelf]
}

// How many drops it would take to make every shelf fit, if each one's products went in some order.
fn Stock.count_drops(self, order: fn(List<Size>) -> List<Size>) -> Size {
  var count: Size = 0
  for shelf, bay in @bays {
    var excess = @crowding[shelf].excess
    for product in order(bay.left(@is_stocked)) {
      if excess <= 0 { break }
      excess -= @products[product].width
      count += 1
    }
  }

  count
}

// Takes all of a shelf's products, and fails if it can't be met.
fn Bay.new(products: [Product], shelf: Shelf, members: [Size]) -> Bay {
  protected = members.filter(at => products[at].is_protected)
  optional = members.filter(at => not products[at].is_protected).sorted_by(at => products[at].width)
  taken = total_width(products, protected)
  wanted = max(shelf.least - protected.size, 0)
  if wanted > optional.size {
    fail UnmetShelf { name: shelf.name, reason: :too_few(members.size, shelf.least) }
  }

  if taken > shelf.space {
    fail UnmetShelf { name: shelf.name, reason: :protected_too_wide(taken, shelf.space) }
  }

  narrowest = taken + total_width(products, optional[..wanted])
  if narrowest > shelf.space {
    fail UnmetShelf {
      name: shelf.name,
      reason: :least_too_wide(narrowest, shelf.space, shelf.least),
    }
  }

  Bay { optional, room: shelf.space - taken, wanted }
}

// The narrowest choice is the first `wanted` products that are left. If one of those goes, the next
// takes its place, so the one that goes has to be as wide as they all overflow the room together.
fn Bay.min_width(self, products: [Product], is_stocked: [Bool]) -> Int {
  if @wanted == 0 { return 0 }
  total_width(products, @left(is_stocked).first_items(@wanted + 1)) - @room
}

fn Bay.left(self, is_stocked: [Bool]) -> List<Size> { @optional.filter(at => is_stocked[at]) }

fn total_width(products: [Product], chosen: [Size]) -> Int { chosen.sum(at => products[at].width) }
