import ./chances { Link }
import ./onward { Onward, Sums }

fn account(product: Size, shoppers: F64, loss: F64) -> Account {
  Account { product, shoppers, margin: loss, onward: Onward.of(Sums { chance: 1.0 }) }
}

test "a best seller's substitute is guessed to follow it" {
  accounts = [account(0, 1000.0, -1.0), account(1, 5.0, -1.0), account(2, 1.0, -1.0)]
  graph = Graph([[Link { state: 2, chance: 0.5 }], [], []])
  expect next_drops(graph, accounts, [0, 1]) == [0, 2]
}
