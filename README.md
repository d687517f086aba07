# Shelf range planner

Decides which products a small store should keep. A shopper who misses a product tries another or
leaves, and goes on until they find one that's stocked. The planner follows those chains, and drops
the product that loses the least expected margin, again and again, until the range fits the shelf.
Each drop is the best at its step, so the result needn't be the best of all possible ranges.

## Running it

Build it with `stet build`, which writes tmp/main.

    $ tmp/main example/products.csv example/substitutes.csv --capacity 4
    Keep 4 of 7 products.

    Demand                     342.00
    Purchases                  300.24
    Departures                  41.76
    Margin of the full range   130.05
    Margin of the final range  123.05

    Final range      Demand  Purchases  Earns
    Cola             120.00     151.19  60.47
    Diet cola         80.00      80.00  33.60
    Cloudy lemonade   15.00      49.05  26.98
    Still water       20.00      20.00   2.00  protected

    Drop 1: Lemonade, losing 0.75 of margin. Of its 50.00 shoppers:
      25.77  51.55%  buy Cloudy lemonade
       5.67  11.34%  buy Cola
      18.56  37.11%  leave

    Drop 2: Own-brand cola, losing 1.69 of margin. Of its 45.00 shoppers:
      25.52  56.70%  buy Cola
       3.48   7.73%  buy Cloudy lemonade
      16.01  35.57%  leave

    Drop 3: Ginger beer, losing 4.56 of margin. Of its 12.00 shoppers:
      4.80  40.00%  buy Cloudy lemonade
      7.20  60.00%  leave

A drop's loss is measured when it's made, and its shoppers are followed through the final range.
Each drop names up to five products and adds the rest together. `--top N` changes that number.

Both files are CSV with a header. Columns may come in any order, and others are ignored.

| File | Column | Meaning |
|-|-|-|
| products | `name` | Different for each product |
| | `demand` | Shoppers whose first choice it is, 0 or more |
| | `margin` | Earned on each purchase, and may be negative |
| | `protected` | `yes` if it must be kept, or else `no` or blank |
| substitutes | `from`, `to` | Two different products. List a pair at most once |
| | `chance` | From 0 to 1, that a shopper who misses `from` tries `to` |

Whatever a product's chances fall short of 1 is the chance of leaving.

It exits with 1 if the protected products don't fit, with 2 for a mistake in the arguments or the
files, and with 102 if memory runs out.

## What's proved, checked and tested

**Proved,** of every plan that's made:
- The range has exactly as many products as the shelf holds, or all of them if they fit.
- Every protected product is kept, and every product is either kept or dropped, once.
- Planning is refused if the protected products outnumber the capacity, and for no other reason.
- The search for the next drop finds an unprotected product, and no other has a lower computed cost.

The matrix product's inner loop is also proved to give the same bits with and without AVX-512.

**Checked on every run,** before anything is printed: purchases plus departures equal the demand
within **one billionth** of it (or of one shopper, if the demand is below 1). The report then rounds
each figure to two places.

**Only tested:** that the costs are right and so each drop really is the cheapest, where shoppers
end up, reading the files, the report, and that nothing panics. The numbers are compared with a
plain model that solves each range afresh (src/model.tests), and the built program with shoppers who
are followed step by step, on 2,000 products (test/large.py) and 10,000 (slow/largest.sh).

## How it works

Dropping a product is one step of factoring the chain's dense matrix into LU, with the cheapest
product as the pivot. So all the drops together take one factoring (src/chain.stet), and one back
substitution then says where shoppers go (src/destinations.stet). Both are blocked, and spend their
time in a SIMD matrix product that runs on every core (src/matrix.stet).

Keeping a fifth of the range, on four 2 GHz cores with AVX-512:

| Products | Substitutes each | Time | Memory |
|-:|-:|-:|-:|
| 2,000 | 50 | 0.2 s | 41 MB |
| 3,000 | 2,999 | 1.7 s | 380 MB |
| 10,000 | 50 | 9 s | 780 MB |
| 20,000 | 50 | 56 s | 3 GB |
