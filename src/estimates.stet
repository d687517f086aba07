// Estimates the work and the memory that a chain's drops will take, before any is made.
import ./catalog { Product }
import ./chances { Link }

// With at least one pair in this many linked, following links is slower than a dense matrix.
pub const max_pairs_per_link = 32

// The work of making one cell of the late drops' matrix, counted in a matrix product's operations.
// Some is fixed, and some is for each link that a product has. Both were only found by timing.
const work_per_cell = 100.0
const work_per_cell_and_link = 8.0

// How many of the drops to make early, to do the least arithmetic.
pub fn early_drops(links: [List<Link>], drops: Size) -> Size {
  count = links.sum(outgoing => outgoing.size)
  if count * max_pairs_per_link >= links.size * links.size { return 0 }

  // Early drops take 2/3 of their number cubed. The late ones do too, and also have a row, a
  // column and a back substitution for each kept product. This many late ones make that sum least.
  (all, kept) = (F64(drops), F64(links.size - drops))
  late = (all * all / (2.0 * all + 3.0 * kept + 1.0)).floor()

  // Their matrix has to be made first, which can take more than they save.
  cell_work = work_per_cell + work_per_cell_and_link * F64(count) / F64(links.size)
  making = (kept + late).powi(2) * cell_work
  split = 2.0 / 3.0 * ((all - late).powi(3) + late.powi(3)) + 3.0 * kept * late * late + making
  if split < 2.0 / 3.0 * all.powi(3) { drops - late.to_int_clamped(0, drops) } else { drops }
}

// How many cells the matrices hold at their largest, if there are `drops` drops. More drops never
// need fewer.
pub fn cells_needed(products: [Product], max_early: Size, drops: Size) -> Int {
  early = min(max_early, drops)
  stocked = products.size + 1 - early  // Leaving is a state too.

  // The inverse is square, with a row for each early drop. `Inverse.reduce` then rewrites each row
  // in place with a column for each stocked state, so a row has room for whichever is wider.
  inverse = early * max(early, stocked)
  late = drops - early
  if late == 0 { return inverse }

  // Protected products have no rows. The kept ones' are freed before the shares are solved.
  factors = (products.count(product => not product.is_protected) - early) * stocked
  shares = late * (stocked - late)
  inverse + max(factors, late * stocked + shares)
}
