// Picks the first few of many items in some order, without sorting them all.

// Returns the `count` items that come first, in order.
pub fn of<T: Plain>(items: [T], count: Size, before: fn(T, T) -> Bool) -> List<T> {
  split = min(count, items.size)
  var chosen = Heap.of(copy items[..split], (a, b) => before(b, a))
  for item in items[split..] {
    if chosen.peek() is some(last) and before(item, last) {
      chosen.replace_first(item, (a, b) => before(b, a))
    }
  }

  var ranked = chosen.into_list()
  ranked.sort_with(before)
  ranked
}
