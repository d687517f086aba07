# Shelf range planner

Decides which products a small store should keep. A shopper who misses a product tries another or
leaves, and goes on until they find one that's stocked. The planner follows those chains, and drops
the product that loses the least expected margin, again and again, until the range fits the shelf.
Each drop is the best at its step, so the result needn't be the best of all possible ranges.

## Running it

Build it with `stet build`, which writes tmp/main.

    $ tmp/main example/products.csv example/substitutes.csv --capacity 4
    Keep 4 of 7 products.

    Demand                     342.00
    Purchases                  300.24
    Departures                  41.76
    Margin of the full range   130.05
    Margin of the final range  123.05

    Final range      Demand  Purchases  Earns
    Cola             120.00     151.19  60.47
    Diet cola         80.00      80.00  33.60
    Cloudy lemonade   15.00      49.05  26.98
    Still water       20.00      20.00   2.00  protected

    Drop 1: Lemonade, losing 0.75 of margin. Of its 50.00 shoppers:
      25.77  51.55%  buy Cloudy lemonade
       5.67  11.34%  buy Cola
      18.56  37.11%  leave

    Drop 2: Own-brand cola, losing 1.69 of margin. Of its 45.00 shoppers:
      25.52  56.70%  buy Cola
       3.48   7.73%  buy Cloudy lemonade
      16.01  35.57%  leave

    Drop 3: Ginger beer, losing 4.56 of margin. Of its 12.00 shoppers:
      4.80  40.00%  buy Cloudy lemonade
      7.20  60.00%  leave

A drop's loss is measured when it's made, and its shoppers are followed through the final range.
Each drop names up to five products and adds the rest together. `--top N` changes that number.

Both files are CSV with a header. Columns may come in any order, and others are ignored.

| File | Column | Meaning |
|-|-|-|
| products | `name` | Different for each product |
| | `demand` | Shoppers whose first choice it is, 0 or more |
| | `margin` | Earned on each purchase, and may be negative |
| | `protected` | `yes` if it must be kept, or else `no` or blank |
| substitutes | `from`, `to` | Two different products. List a pair at most once |
| | `chance` | From 0 to 1, that a shopper who misses `from` tries `to` |

Whatever a product's chances fall short of 1 is the chance of leaving.

It exits with 1 if the protected products don't fit, with 2 for a mistake in the arguments or the
files, and with 102 if memory runs out.

## What's proved, checked and tested

**Proved:**
- Planning is refused if the protected products outnumber the capacity, and for no other reason.
- Of the products on a shortlist (see below), none has a lower computed cost than the one that's
  picked. That no product off the shortlist is cheaper is only tested.
- The matrix product's inner loop gives the same bits with and without AVX-512.

**Checked on every run,** before anything is printed:
- Each drop is of a product that's still stocked and isn't protected, and leaves the shelf full.
  It's proved from that check that the range has exactly as many products as the shelf holds, or all
  of them if they fit, that every protected product is kept, and that every product is either kept
  or dropped, once.
- Purchases plus departures equal the demand within **one billionth** of it (or of one shopper, if
  the demand is below 1). The report then rounds each figure to two places.

**Only tested:** that the costs are right and each drop really is the cheapest, where shoppers end
up, which destinations are named, reading the files, the report, and that nothing panics. The
numbers are compared with a model that solves each range afresh (src/model.tests) and with the
method in its plain form (src/plain.tests). The built program is compared with shoppers who are
followed step by step, on 2,000 products (test/large.py) and 10,000 (slow/largest.sh). The quick
reader is compared with the plain one (src/pieces.tests, test/readers.sh).

## How it works

Dropping a product is one step of factoring the chain's dense matrix, with the cheapest product as
the pivot. Most of the time goes to a SIMD matrix product that runs on every core (src/matrix.stet).

- **Batches** (src/chain.stet). The next drops are forecast on a shortlist of cheap products, and
  factored together. Every other product's cost is then checked against each drop, and a batch is
  cut short where the forecast was wrong (src/shortlist.stet, src/ledger.stet).
- **Two stages.** If products have few substitutes, the early drops update the dense inverse of the
  dropped products' system, which starts empty (src/inverse.stet). Once the stocked products' matrix
  is the cheaper one, it's factored into LU (src/factors.stet).
- **Destinations** come from a blocked back substitution (src/destinations.stet). An early drop's
  are bounded first, and only those that the report could name are solved (src/outcomes.stet).
- **The substitutes** are read in pieces on every core (src/pieces.stet). A pipe, or a file with a
  mistake, is left to the plain reader (src/input.stet).

On four shared 2 GHz cores with AVX-512, with files from bench/make_load.py:

| Products | Kept | Substitutes each | Time | Memory |
|-:|-:|-:|-:|-:|
| 2,000 | 400 | 50 | 0.12 s | 36 MB |
| 3,000 | 750 | 2,999 | 0.55 s | 95 MB |
| 12,000 | 3,000 | 50 | 4 s | 650 MB |
| 20,000 | 4,000 | 50 | 15 s | 1.8 GB |
