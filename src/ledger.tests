import ./convert

// A product whose shoppers all leave if it's missing.
fn lone(product: Size, shoppers: F64, margin: F64) -> Account {
  Account { product, shoppers, margin, onward: Onward.of(Sums.of_margin(0.0)) }
}

fn step_of(account: Account) -> Step {
  Step {
    rank: account.rank(),
    shoppers: account.shoppers,
    gain: -account.margin,
    growth: -account.margin.abs(),
    crowding: Crowding { shelf: 0, excess: 10 - account.product, min_width: 0 },
    stock: proof_only(convert.stock_of([], 0)),
  }
}

// Products 0, 1 and 3 are shortlisted, and forecast to go at costs of 1, 2 and 3. `rival` isn't,
// and gets a share `exit` of the first one's shoppers. Returns the accounts that are left.
fn settled_beside(rival: Account, exit: F64) -> List<Account> {
  listed = [lone(0, 1.0, 1.0), lone(1, 1.0, 2.0), lone(3, 1.0, 3.0)]
  bystanders = List.filled_by(each(0, 5, 300), at => lone(5 + at, 1.0, 9.0))
  var accounts = bystanders + listed + [rival]
  may_object = List.filled_by(5 + bystanders.size, product => not [0, 1, 3].has(product))
  steps = listed.map(account => step_of(account))
  _ = settle(edit accounts, steps, may_object, (product, edit _, edit exits) => {
    if product == rival.product { exits[0] = exit }
  })

  expect accounts[..bystanders.size] == bystanders
  copy accounts[bystanders.size..]
}

fn left_beside(product: Size, cost: F64) -> List<Size> {
  settled_beside(lone(product, 1.0, cost), 0.0).map(account => account.product)
}

test left_beside {
  2, 3.5 => [2]
  2, 2.5 => [3, 2]
  2, 1.5 => [1, 3, 2]
  2, 3.0 => [3, 2]  // Of equal costs, the first listed goes.
  4, 3.0 => [4]
}

test "a product whose cost isn't a number objects to a forecast" {
  expect left_beside(2, F64.nan()) == [1, 3, 2]
}

test "a product objects at the step where it becomes the cheapest, and keeps only what was made" {
  // It has no shoppers at first, and then loses money on each one that it gains.
  rival = lone(2, 0.0, -4.0)
  left = settled_beside(rival, 0.5)
  expect left.size == 3 and left[2] == Account { ..rival, shoppers: 0.5, has_objected: true }
}

test "a product that has lost precision objects, however dear it seems" {
  var rival = lone(2, 1.0, 100.0)
  rival.onward.sums.chance = 1e-9
  expect settled_beside(rival, 0.0).size == 3
}

test "a product whose sum of margins has canceled objects, if rounding could hide a cheaper cost" {
  var rival = lone(2, 1.0, 100.0)
  rival.onward.peak_magnitude = 1e20
  expect settled_beside(rival, 0.0).size == 3
  rival.onward.peak_magnitude = 1e3
  expect settled_beside(rival, 0.0).size == 1
}

test "a wide product objects once its shelf's excess has fallen enough to make it the cheapest" {
  // The steps' rates are all -1. Each takes 1 from the excess, of which the rival would free all.
  listed = [lone(0, 1.0, -1.0), lone(1, 1.0, -1.0), lone(2, 1.0, -1.0)]
  var accounts =
    listed[..] + [Account { ..lone(3, 1.0, -9.5), spot: Spot { width: 20, needed: 11 } }]
  steps = listed.map(account => step_of(account))
  drops = settle(edit accounts, steps, [false, false, false, true], (_, edit _, edit _) => {})
  expect drops.map(drop => drop.product) == [0, 1]
}

test "a product that may not be dropped doesn't object, even if it has lost precision" {
  var rival = Account { ..lone(2, 1.0, each(-5.0, F64.nan())), spot: Spot { shelf: 1, needed: 0 } }
  rival.onward.sums.chance = each(1.0, 1e-9)
  expect settled_beside(rival, 0.0).size == 1
}
