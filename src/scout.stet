// Guesses which products will be dropped next. It follows only direct links, which is rough, but a
// wrong guess costs nothing but time.
//
// Taking the cheapest products as they stand guesses badly while drops gain margin, because a best
// seller's shoppers then make its substitutes the next to go.
import ./chances { Graph }
import ./ledger { Account }
import ./ranks { Needed, Rank }

// Links by way of dropped products add to each effect, so this allows for some of them.
const indirect_allowance = 1.2

data Guess { shoppers: F64, loss: F64, product: Size, needed: Needed }

// Takes the places of the cheapest accounts, in order, and returns as many places, starting with
// the same one.
pub fn next_drops(graph: Graph, accounts: [Account], cheapest: [Int]) -> List<Int> {
  var place_of = List.filled(graph.sources.size, -1)
  var guesses = accounts.map(account => {
    Guess {
      shoppers: account.shoppers,
      loss: account.loss(),
      product: account.product,
      needed: account.spot.needed,
    }
  })

  for place, account in accounts { place_of[account.product] = place }
  var queue = Heap.of(cheapest.map(place => guesses[place].rank()), Rank.is_before)
  highest = cheapest.last().map(place => guesses[place].rank().rate()) else 0.0
  var chosen = List<Int>()
  while chosen.size < cheapest.size and queue.pop(Rank.is_before) is some(next) {
    place = place_of[next.product]
    if place < 0 { continue }

    // A product is only queued again when its cost falls, so it may have risen since.
    dropped = guesses[place]
    if dropped.rank().rate() > next.rate() {
      queue.push(dropped.rank(), Rank.is_before)
      continue
    }

    chosen.push(place)
    place_of[next.product] = -1
    for link in graph.links[next.product] {
      other = place_of[link.state]
      if other < 0 { continue }
      edit guess = guesses[other]
      guess.shoppers += indirect_allowance * link.chance * dropped.shoppers
      if guess.loss < 0.0 and guess.rank().rate() < highest {
        queue.push(guess.rank(), Rank.is_before)
      }
    }

    for link in graph.sources[next.product] {
      other = place_of[link.state]
      if other < 0 { continue }
      edit guess = guesses[other]
      guess.loss += indirect_allowance * link.chance * dropped.loss
      if dropped.loss < 0.0 and guess.rank().rate() < highest {
        queue.push(guess.rank(), Rank.is_before)
      }
    }
  }

  chosen
}

inline fn Guess.rank(self) -> Rank {
  Rank { cost: @shoppers * @loss, product: @product, needed: @needed }
}
