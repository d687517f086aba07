type Small = Int where 0 <= it <= 6

test "the least items are those that a sort puts first" (items: List<Small>, count: Small) {
  expect of(items, count, (a, b) => a < b) == items.sorted().first_items(count)
}
