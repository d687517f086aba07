// A lemma about lists, for the proofs that rest on the rules.
part of rules

pub proof fn filters_join(
  items: [Int],
  first: fn(Int) -> Bool,
  second: fn(Int) -> Bool,
  both: fn(Int) -> Bool,
) {
  require every item in items { both(item) == (first(item) and second(item)) }
  claim items.filter(first).filter(second) == items.filter(both)

  if items.size > 0 { filters_join(items[..items.size - 1], first, second, both) }
}
