// A table of chances while the quick reader is filling it.
import parallel
import ./chances { Chances, Link, Pair, chance_among, lists_hold, times_linked, times_paired }
import ./estimates { max_pairs_per_link }
import ./matrix { Matrix }

// Stands for a pair that hasn't been listed.
const unlisted = -1.0

// The pairs are held as they come, until there are enough of them for a matrix.
type Table = few(List<Pair>) | full(Matrix)

pub type Draft {
  table: Table = :few([]),
  pub readonly count: Size,
  pub readonly pairs: ProofOnly<List<Pair>> = proof_only([]),  // all that have been added
}
  claim match @table {
    :few(held) => identical(held, @pairs)
    :full(rows) => rows.size == @count and rows_hold(rows, @pairs)
  }

  // Memory is in proportion to the products and the pairs that have really been read.
  claim if @table is :full(_) { @count * @count <= @pairs.size * max_pairs_per_link }

pub type RepeatedPair {}

pub fn Draft.new(count: Size) -> Draft {
  claim result.count == count and result.pairs.size == 0

  Draft { count }
}

// A pair that's repeated is refused either here or by `finish`.
pub fn Draft.add(edit self, found: [Pair]) {
  claim @count == old @count
  claim if succeeds { identical(@pairs, old @pairs + found) }

  var added = found.size
  match edit @table {
    :few(held) => held.extend(found)
    :full(rows) => added = add_to_rows(edit rows, found, @pairs)
  }

  @pairs = proof_only(@pairs + found[..added])
  if added < found.size { fail RepeatedPair {} }
  if @table is :few(held) and held.size * max_pairs_per_link >= @count * @count {
    @table = :full(rows_of(held, @count))
  }
}

pub fn Draft.finish(take self) -> Chances {
  claim if succeeds { result.holds(old @pairs, old @count) }

  match take @table {
    :full(rows) => Chances.of_rows(rows)
    :few(held) => {
      lists = lists_of(held, @count)
      refuse_repeats(lists)
      Chances.of_lists(lists)
    }
  }
}

fn lists_of(pairs: [Pair], count: Size) -> List<List<Link>> {
  claim result.size == count and lists_hold(result, pairs)

  var lists = List.filled(count, List<Link>())
  for at, pair in pairs {
    check_products(pair, count)
    chances.add_link(edit lists, pair, proof_only(pairs[..at]))
  }

  lists
}

fn rows_of(pairs: [Pair], count: Size) -> Matrix {
  claim if succeeds { result.size == count and rows_hold(result, pairs) }

  matrix.check_memory(count * count)
  var rows = parallel.filled_by(count, _ => List.filled(matrix.padded(count + 1), unlisted))
  if add_to_rows(edit rows, pairs, proof_only([])) < pairs.size { fail RepeatedPair {} }
  rows
}

// Stops at a pair that's repeated, and returns how many it added.
fn add_to_rows(edit rows: [List<F64>], found: [Pair], earlier: ProofOnly<List<Pair>>) -> Size {
  proved require rows_hold(rows, earlier)
  claim result <= found.size and rows_hold(rows, earlier + found[..result])

  for at, pair in found {
    invariant rows_hold(rows, earlier + found[..at])

    check_products(pair, rows.size)
    edit cell = rows[pair.from][pair.to]
    if cell != unlisted { return at }
    cell = pair.chance
  }

  found.size
}

// A padded row has room for more than the products, so no index would catch this.
inline fn check_products(pair: Pair, count: Size) {
  if pair.from >= count or pair.to >= count { panic("a pair names a product that isn't listed") }
}

fn refuse_repeats(lists: [List<Link>]) {
  claim if succeeds {
    every links in lists {
      every to in 0..lists.size { times_linked(links, to) <= 1 }
    }
  }

  var last_from = List.filled(lists.size, -1)
  for from, links in lists {
    for at, link in links {
      invariant last_from.size == lists.size and every to in 0..lists.size {
        times_linked(links[..at], to) <= Int(last_from[to] == from)
      }

      if replace(edit last_from[link.state], from) == from { fail RepeatedPair {} }
    }
  }
}

// Each pair is there once, and has its chance in its cell. The other cells are unlisted.
spec fn rows_hold(rows: [List<F64>], pairs: [Pair]) -> Bool {
  every from, row in rows {
    row.size > rows.size and row[from] == unlisted and every to in 0..rows.size {
      if row[to] == unlisted {
        times_paired(pairs, from, to) == 0
      } else {
        times_paired(pairs, from, to) == 1
          and 0.0 <= row[to] <= 1.0
          and identical(row[to], chance_among(pairs, from, to))
      }
    }
  }
}
