# Shelf range planner

Decides which products a small store should keep. A shopper who misses a product tries another or
leaves, and goes on until they find one that's stocked. The planner follows those chains, and drops
the product that loses the least expected margin, again and again, until the range fits the shelf.
Each drop is the best at its step, so the result needn't be the best of all possible ranges.

## Running it

Build it with `stet build`, which writes tmp/main.

    $ tmp/main example/products.csv example/substitutes.csv --capacity 4
    Keep 4 of 7 products.

    Demand                     342.00
    Purchases                  300.24
    Departures                  41.76
    Margin of the full range   130.05
    Margin of the final range  123.05

    Final range      Demand  Purchases  Earns
    Cola             120.00     151.19  60.47
    Diet cola         80.00      80.00  33.60
    Cloudy lemonade   15.00      49.05  26.98
    Still water       20.00      20.00   2.00  protected

    Drop 1: Lemonade, losing 0.75 of margin. Of its 50.00 shoppers:
      25.77  51.55%  buy Cloudy lemonade
       5.67  11.34%  buy Cola
      18.56  37.11%  leave

    Drop 2: Own-brand cola, losing 1.69 of margin. Of its 45.00 shoppers:
      25.52  56.70%  buy Cola
       3.48   7.73%  buy Cloudy lemonade
      16.01  35.57%  leave

    Drop 3: Ginger beer, losing 4.56 of margin. Of its 12.00 shoppers:
      4.80  40.00%  buy Cloudy lemonade
      7.20  60.00%  leave

A drop's loss is measured when it's made, and its shoppers are followed through the final range.
Each drop names up to five products and adds the rest together. `--top N` changes that number.

Both files are CSV in UTF-8, with a header. Columns may come in any order, and others are ignored,
but no heading may be repeated.

| File | Column | Meaning |
|-|-|-|
| products | `name` | Different for each product |
| | `demand` | Shoppers whose first choice it is, 0 or more |
| | `margin` | Earned on each purchase, and may be negative |
| | `protected` | `yes` if it must be kept, or else `no` or blank |
| substitutes | `from`, `to` | Two different products. List a pair at most once |
| | `chance` | From 0 to 1, that a shopper who misses `from` tries `to` |

Whatever a product's chances fall short of 1 is the chance of leaving.

It exits with 1 if the protected products don't fit, with 2 for a mistake in the arguments or the
files, with 3 if the report can't be written, and with 102 if memory runs out.

## What's proved, checked and tested

The proofs are about runs that end without a panic or running out of memory.

**Proved of every plan** (`plan.make`):
- Planning is refused if the protected products outnumber the capacity, and for no other reason.
- The range has exactly as many products as the shelf holds, or all of them if they fit. Every
  protected product is kept, and every product is either kept or dropped, once. This follows from
  how drops are chosen, and not from a check. The kept products are in the catalog's order.
- Each drop has the least computed cost of all the unprotected products that are stocked at that
  point, on the shortlist (see below) or off it. None of those costs is NaN, and a tie goes to the
  product that's listed first. If a product's running sums lose precision partway through a batch,
  its computed cost is the least that it could be. That the computed costs are the true ones is only
  tested.
- Every batch makes at least one drop. The code that confirms drops and makes up the range
  (src/ranks.stet, src/ledger.stet, src/replay.stet, src/range.stet) can't panic, though the matrix
  code that it calls isn't covered.

**Proved of reading the files,** from the CSV library's definition of a text's rows:
- The products are the file's rows, in order, with their names and numbers. A product is protected
  just when its row says `yes`. Names aren't blank or repeated, and numbers are in range.
- The plain reader's chances are the file's, and 0 for a pair that isn't listed or is under 1e-150.
  It accepts no file with an unknown product, a chance out of range or a pair that's listed twice.
- Neither of those reports a mistake in a row's names or values unless some row has one. The line
  number, and the refusal of a header, of malformed CSV or UTF-8, or of chances that total over 1,
  are only tested. So is the size of the chance of leaving, which is only proved to be above 0.
- Whichever reader is used, the planner is given at most one chance for each pair, from 0 to 1, and
  none from a product to itself. The quick reader's table holds just the pairs that are added to it,
  and is refused if one is added twice (src/draft.stet). It's a full matrix only once 1 pair in 32
  has been added. That it finds the same pairs in a file as the plain reader is only tested.

**Also proved:**
- The command exits with 1 just when planning is refused. Once its arguments are accepted, it
  exits with 0 only if none of its output was lost.
- The matrix product's inner loop gives the same bits with and without AVX-512.

**Checked on every run,** which stops with 101 if a check fails:
- Before each batch, every cost is a number.
- Before anything is printed, purchases plus departures equal the demand within **one billionth** of
  it (or of one shopper, if the demand is below 1).
- Before each drop is printed, its shares aren't negative, and add up to 1 within a billionth. A
  share that was solved by itself lies within its bounds. The report then rounds each figure to two
  places.

**Only tested,** besides what's named above: where shoppers end up, which destinations are named,
the report, the other exit codes, and that a valid catalog passes those checks and never panics or
hangs.
- The numbers are compared with a model that solves each range afresh (src/model.tests) and with the
  method in its plain form (src/plain.tests).
- The built program is compared with shoppers who are followed step by step, on 2,000 products
  (test/large.py) and 10,000 (slow/largest.sh).
- The quick reader is compared with the plain one on generated, damaged and oddly spelled files
  (src/pieces.tests, test/readers.sh).
- A catalog whose matrices are larger than the machine exits with 102, whether it has few
  substitutes (test/memory.py) or many (slow/dense_memory.py). That check counts only the matrices,
  and doesn't see a container's limit or what other programs hold. So a catalog that only just
  doesn't fit may be killed by the system instead.

## How it works

Dropping a product is one step of factoring the chain's dense matrix, with the cheapest product as
the pivot. Most of the time goes to a SIMD matrix product that runs on every core (src/matrix.stet).

- **Batches** (src/chain.stet). The next drops are forecast on a shortlist of cheap products, and
  factored together. Every other product's cost is then worked out at each drop, and a batch is
  cut short where the forecast was wrong (src/shortlist.stet, src/replay.stet, src/ledger.stet).
- **Two stages.** If products have few substitutes, the early drops update the dense inverse of the
  dropped products' system, which starts empty (src/inverse.stet). Once the stocked products' matrix
  is the cheaper one, it's factored into LU (src/factors.stet).
- **Destinations** come from a blocked back substitution (src/destinations.stet). An early drop's
  are bounded first, and only those that the report could name are solved (src/outcomes.stet).
- **The substitutes** are read in pieces on every core (src/pieces.stet). A pipe, or a file with a
  mistake, is left to the plain reader (src/input.stet).

On four shared 2 GHz cores with AVX-512, with files from bench/make_load.py:

| Products | Kept | Substitutes each | Time | Memory |
|-:|-:|-:|-:|-:|
| 2,000 | 400 | 50 | 0.12 s | 38 MB |
| 3,000 | 750 | 2,999 | 0.55 s | 101 MB |
| 12,000 | 3,000 | 50 | 4 s | 650 MB |
| 20,000 | 4,000 | 50 | 15 s | 1.8 GB |
