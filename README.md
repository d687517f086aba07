# Shelf range planner

This command decides which products a small store should keep, when it can't stock them all. You
give it each product's demand and margin, and the chance that a shopper who misses it tries each
other product. It tells you the range to keep, and where each dropped product's shoppers go.

A shopper who misses a product tries another or leaves, and goes on until they find one that's
stocked. The planner follows those chains, and drops the product that loses the least expected
margin, again and again, until the range fits. The range has to fit either a number of products, or
real shelves with a length each. Each drop is the best at its step, so the result needn't be the
best of all possible ranges.

## Running it

Build it with `stet build`, which writes tmp/main. It reads two CSV files. The first lists the
products. Here 120 shoppers come for Cola, each purchase of it earns 0.40, and Still water is
protected, so it must be kept. The last two columns only matter when you plan for shelves.

    $ cat example/products.csv
    name,demand,margin,protected,shelf,width
    Cola,120,0.40,,Colas,20
    Diet cola,80,0.42,,Colas,10
    Own-brand cola,45,0.30,,Colas,40
    Lemonade,50,0.35,,Other drinks,10
    Cloudy lemonade,15,0.55,,Other drinks,10
    Ginger beer,12,0.60,,Other drinks,7
    Still water,20,0.10,yes,Other drinks,18

The second lists the substitutes. Of the shoppers who miss Cola, 30% try Diet cola, 35% try
Own-brand cola, and the rest leave.

    $ cat example/substitutes.csv
    from,to,chance
    Cola,Diet cola,0.30
    Cola,Own-brand cola,0.35
    Diet cola,Cola,0.25
    Diet cola,Still water,0.15
    Own-brand cola,Cola,0.55
    Own-brand cola,Lemonade,0.15
    Lemonade,Cloudy lemonade,0.50
    Lemonade,Own-brand cola,0.20
    Cloudy lemonade,Lemonade,0.50
    Cloudy lemonade,Ginger beer,0.25
    Ginger beer,Cloudy lemonade,0.40

This plans a range of four of those seven products:

    $ tmp/main example/products.csv example/substitutes.csv --capacity 4
    Keep 4 of 7 products.

    Demand                     342.00
    Purchases                  300.24
    Departures                  41.76
    Margin of the full range   130.05
    Margin of the final range  123.05

    Final range      Demand  Purchases  Earns
    Cola             120.00     151.19  60.47
    Diet cola         80.00      80.00  33.60
    Cloudy lemonade   15.00      49.05  26.98
    Still water       20.00      20.00   2.00  protected

    Drop 1: Lemonade, losing 0.75 of margin. Of its 50.00 shoppers:
      25.77  51.55%  buy Cloudy lemonade
       5.67  11.34%  buy Cola
      18.56  37.11%  leave

    Drop 2: Own-brand cola, losing 1.69 of margin. Of its 45.00 shoppers:
      25.52  56.70%  buy Cola
       3.48   7.73%  buy Cloudy lemonade
      16.01  35.57%  leave

    Drop 3: Ginger beer, losing 4.56 of margin. Of its 12.00 shoppers:
      4.80  40.00%  buy Cloudy lemonade
      7.20  60.00%  leave

A drop's loss is measured when it's made, and its shoppers are followed through the final range.
Each drop names up to five products and adds the rest together. `--top N` changes that number.

### Shelves

Give `--shelves FILE` in place of `--capacity`, and not both. Shoppers still substitute across
shelves, so it's one plan for the whole store. The file gives each shelf's space, and the least
number of products that it may keep. In the reports below, `...` stands for lines that are left out.

    $ cat example/shelves.csv
    shelf,space,least
    Colas,45,
    Other drinks,36,3

    $ tmp/main example/products.csv example/substitutes.csv --shelves example/shelves.csv
    Keep 5 of 7 products.
    ...
    Shelf         Space  Used  Products  Earns
    Colas            45    30         2  94.07
    Other drinks     36    35         3  33.54

    Final range      Shelf         Width  Demand  Purchases  Earns
    Cola             Colas            20  120.00     151.19  60.47
    Diet cola        Colas            10   80.00      80.00  33.60
    Cloudy lemonade  Other drinks     10   15.00      44.25  24.34
    Ginger beer      Other drinks      7   12.00      12.00   7.20
    Still water      Other drinks     18   20.00      20.00   2.00  protected

    Drop 1: Own-brand cola, 40 wide on Colas, losing 1.24 of margin. Of its 45.00 shoppers:
      25.52  56.70%  buy Cola
       3.48   7.73%  buy Cloudy lemonade
      16.01  35.57%  leave
    ...

- A shelf's *excess* is its stocked products' total width minus its space. It's *overfull* if that's
  above 0.
- A shelf *can be met* if some choice of its stocked products has all its protected ones, numbers at
  least its `least`, and fits. If one can't at the start, there's no plan, and the first is named.
- A product is *too wide* if no such choice includes it. That's judged once, just after any
  withdrawals. Those products go next, whatever they cost, in the order of the products file, as in
  `Drop 1: Sack, 30 wide on Rice, too wide, losing 100.00 of margin.` With `--capacity`, nothing is
  too wide.
- A drop is *permitted* if the product is unprotected, its shelf is overfull, and that shelf can
  still be met without it.
- A drop frees *needed space*: its width, or its shelf's excess if that's smaller. The permitted
  product that loses least for that goes next. The report gives its whole loss.
- Dropping stops once no shelf is overfull. **Nothing is put back, even if it would now fit,** since
  stores fill spare space with extra facings.

### Withdrawing a product

If you can't get a product any more, leave its rows in the files and give `--withdraw NAME`, with
either `--capacity` or `--shelves`. Repeat it for each product.

    $ tmp/main example/products.csv example/substitutes.csv --capacity 4 --withdraw Cola
    ...
    Drop 1: Cola, withdrawn, losing 20.28 of margin. Of its 120.00 shoppers:
      42.00  35.00%  buy Own-brand cola
      36.00  30.00%  buy Diet cola
      42.00  35.00%  leave
    ...

- Withdrawn products are the first drops, in the order that you give them, whatever they cost and
  even if the range already fits. Planning then goes on from what's left, with their room free.
- They still count in the number of products, the demand and the margin of the full range.
- A name is matched exactly, apart from spaces around it. One that isn't a product's, or a product
  that's named twice, is a mistake in the arguments.
- **There's no plan if a withdrawn product is protected, or its shelf can't be met without it.**
  Clear its `protected` cell, or lower the shelf's `least`.

### The files

The files are CSV in UTF-8, with a header. Columns may come in any order, and others are ignored,
but no heading may be repeated. **No cell may have a line break in it,** even a heading or one in an
ignored column, since two ditto marks (`"`) would otherwise swallow the rows between them. To have a
ditto mark in a cell, write `""""`.

| File | Column | Meaning |
|-|-|-|
| products | `name` | Different for each product |
| | `demand` | Shoppers whose first choice it is, 0 or more |
| | `margin` | Earned on each purchase, and may be negative |
| | `protected` | `yes` if it must be kept, or else `no` or blank |
| | `shelf` | One of the shelves. Ignored with `--capacity` |
| | `width` | From 1. Ignored with `--capacity` |
| substitutes | `from`, `to` | Two different products. List a pair at most once |
| | `chance` | From 0 to 1, that a shopper who misses `from` tries `to` |
| shelves | `shelf` | A name, different for each shelf |
| | `space` | Its length, from 0 |
| | `least` | The fewest products that it may keep, counting its protected ones. Blank means 0 |

A width, a space and a least number are whole, in digits alone, and at most 1,000,000,000.
Whatever a product's chances fall short of 1 is the chance of leaving.

A file or a pipe that doesn't finish with a line end may have been cut short. It's still planned
from, with the same report and exit code, but the plan comes with a warning on standard error:

    shelf-range: p.csv: warning: the last line has no line end, so the file may be cut short

**A cut between lines goes unnoticed.**

### Exit codes

| Code | Meaning |
|-|-|
| 0 | The plan was made and printed. |
| 1 | There's no plan: the protected products don't fit, one is withdrawn, or a shelf can't be met. |
| 2 | There's a mistake in the arguments or the files. |
| 3 | The report couldn't be written. |
| 101 | The planner failed one of its own checks, which is a bug. |
| 102 | Memory ran out. |

### Memory

The planner has one method, whose matrices grow with the square of the number of products. **If they
don't fit in memory, it exits with 102, and there's no slower method to fall back on.** On a machine
with 25 GB, that can happen from about 56,000 products, if few of them are protected or if the
substitutes file lists at least 1 pair in 32. That figure is worked out from the code, and wasn't
measured. Protected products take no rows in the matrices, unless an ordinary file (not a pipe)
lists that many pairs, since it's then read into a row for every product.

A plan whose matrices are larger than the machine stops at once. That check counts only the
matrices, and doesn't see a container's limit or what other programs hold. So a catalog that only
just doesn't fit may be killed by the system instead. With shelves, the check counts the fewest
drops that could make them fit, so a plan that needs many more may be killed too.

## What's proved, and what's only tested

The proofs cover which products are kept and dropped. **That the losses, purchases and shares are
the right numbers is only tested.** The proofs are about runs that end without a panic (exit code
101) or running out of memory.

### The rules of a plan

These are proved of every plan. They're written out in src/rules.stet, and claimed by `plan.make`.

- **The range fits.** With a capacity, it has exactly that many products, or all that aren't
  withdrawn if they fit. With shelves, each ends within its space and with at least its least
  number, and none is left empty if one of its products that isn't withdrawn would fit on it.
- **Every protected product is kept, and no withdrawn one is.** Every product is either kept or
  dropped, once. The kept products are in the order of the products file.
- **A plan is refused only when there's none.** That's if a protected product is withdrawn, if the
  protected products outnumber the capacity, or if some shelf can't be met without its withdrawn
  products. The command exits with 1 in just those cases. A shelf that's named is the first that
  can't be met, but the rest of the message is only tested.
- **The withdrawn products are the first drops,** in the order given. With shelves, the next are
  just those that are too wide, in the order of the products file. So nothing is dropped to make
  room for one of those.
- **Each later drop is permitted,** so none is from a shelf that already fits. While a shelf is
  overfull, some drop is permitted. A capacity counts as one shelf of products that are 1 wide.
- **Each later drop is the permitted one that loses least** for the needed space that it frees.
  That's proved of the losses as the planner works them out, or of its lower estimate where rounding
  leaves one in doubt. An exact tie goes to the product that's listed first, whatever its shelf, but
  rounding can part two losses that are equal on paper.

That no shopper is lost or invented is **checked on every run,** which stops with 101 if it fails.

- Before anything is printed, purchases plus departures must equal the demand within **one
  billionth** of it (or of one shopper, if the demand is below 1). The demand includes the withdrawn
  products'.
- Before each drop is printed, its shares must not be negative, and must add up to 1 within a
  billionth. The report then rounds each figure to two places.

### Reading your files

These proofs take a file's rows to be what the CSV library says they are.

- No cell or heading of a products or shelves file that's accepted has a line break in it.
- The products are the file's rows, in order, with their names and numbers. A product is protected
  just when its row says `yes`. Names aren't blank or repeated, and numbers are in range.
- The shelves are their file's rows, in the same way. With shelves, each product has the shelf and
  the width that its row gives, and with a capacity those cells have no effect.
- The products to withdraw are the ones that are named, in order. The names are refused just when
  one isn't a product's or a product is named twice.
- The planner is given at most one chance for each pair, from 0 to 1, and none from a product to
  itself. The chance of leaving is above 0.
- A row's names or values are called a mistake only if some row has one.

The substitutes can run to millions of rows, so they have two readers. A *quick reader* takes an
ordinary file, and a *plain reader* takes a pipe, or a file that the quick one gives up on. **These
are proved only of the plain reader,** and that the quick one agrees with it is only tested:

- The chances are the file's, with 0 for a pair that isn't listed or is under 1e-150.
- A file with an unknown product, a chance out of range, a repeated pair or a line break in a cell
  or heading is refused.

### What's only tested

- The losses, purchases and shares are only tested, and so is that the chance of leaving is what the
  other chances fall short of 1.
- Taking the options from the command line and printing the report are only tested. That includes
  which destinations are named, the words "withdrawn" and "too wide", and the warnings.
- The line number of a mistake is only tested, and so is refusing a bad header, malformed CSV or
  UTF-8, or chances that total over 1.
- The exit codes other than 1 are only tested, except that once its arguments are accepted, the
  command is proved to exit with 0 only if none of its output was lost.
- It's only tested that valid files pass the checks, and never cause a panic or a hang, and that the
  check on memory stops the right plans.

## How it works

Dropping a product is one step of factoring the chain's dense matrix, with the cheapest product as
the pivot. Most of the time goes to a SIMD matrix product that runs on every core (src/matrix.stet).

- **Batches** (src/chain.stet). The next drops are forecast on a shortlist of cheap products, and
  factored together. Every other product's cost is then worked out at each drop, and a batch is
  cut short where the forecast was wrong (src/shortlist.stet, src/replay.stet, src/ledger.stet).
- **Shelves** (src/stock.stet). A shelf's excess, and the least width that may go from it, give all
  its products' needed spaces. Each forecast drop carries those two numbers, so a batch goes on when
  they change.
- **Forced drops,** of products that are withdrawn or too wide, are batches whose order is given, so
  nothing cuts them short. Those products leave the stock before any drop is made (src/range.stet).
- **Two stages.** If products have few substitutes, the early drops update the dense inverse of the
  dropped products' system, which starts empty (src/inverse.stet). Once the stocked products' matrix
  is the cheaper one, it's factored into LU (src/factors.stet). An estimate of the work decides when
  (src/estimates.stet).
- **Destinations** come from a blocked back substitution (src/destinations.stet). An early drop's
  are bounded first, and only those that the report could name are solved (src/outcomes.stet).
- **The files** each have a reader in src/input/. The quick reader of substitutes takes the file in
  pieces, on every core (src/pieces.stet).

These times are from four shared 2 GHz cores with AVX-512, with files from bench/make_load.py:

| Products | Kept | Substitutes each | Time | Memory |
|-:|-:|-:|-:|-:|
| 2,000 | 400 | 50 | 0.12 s | 38 MB |
| 3,000 | 750 | 2,999 | 0.55 s | 101 MB |
| 12,000 | 3,000 | 50 | 4 s | 650 MB |
| 20,000 | 4,000 | 50 | 15 s | 1.8 GB |

With those 12,000 products on 60 shelves, or with 300 of them withdrawn, it takes about as long.

### What's proved and checked inside it

- It's proved that the matrix product's inner loop gives the same bits with and without AVX-512, and
  that every batch after the forced ones makes at least one drop.
- It's proved that the lines that confirm drops and make up the range can't panic (src/ranks.stet,
  src/ledger.stet, src/replay.stet, src/range.stet). The code that they call can, and that's most of
  the planner.
- Every run checks that each batch of forced drops has at least one, that every permitted drop's
  loss is a number before each later batch, and that a share which was first estimated lies within
  that estimate's bounds.

### The tests

Run `stet prove --thorough` for the proofs, and `stet test --thorough --scripts` for the tests. The
scripts in slow/ are run by hand, and each takes the built program as its argument.

- The whole command is tested in src/command/, which has a file for each subject.
- The numbers are compared with a model that solves each range afresh (src/model.tests), and with
  the method in its plain form (src/plain.tests). The model finds the permitted drops by a search
  over the choices of a shelf's products, with no sorting.
- The built program is compared with shoppers who are followed step by step, on 2,000 products
  (test/large.py, test/large_shelves.sh, test/large_withdrawals.sh), and on 10,000 and 12,000
  (slow/largest.sh).
- The quick reader is compared with the plain one on generated, damaged and oddly spelled files
  (src/pieces.tests, test/readers.sh).
- A plan whose matrices are larger than the machine has to exit at once with 102, whether it has few
  substitutes (test/memory.py) or many (slow/dense_memory.py). One whose matrices fit mustn't be
  stopped in advance (src/chain.tests, slow/protected_memory.py).
