# Notes

## Open questions
- **What does the capacity count?** The spec gives products no widths, so each takes one place, and
  the capacity is a number of products.
- **Should dropping go on once the range fits?** A drop can raise the margin, by sending shoppers to
  a better earner. The planner still stops as soon as the range fits, so the shelf is left full.
- **What if shoppers can only go round dropped products for ever?** That happens when two products
  send everyone to each other, and both go. The drop is permitted, and those shoppers count as
  departures, since they never buy.
- **How coarsely are the chances rounded?** A product's may add up to 0.000001 over 1, and they're
  then scaled to 1. So six sixths written as 0.166667 are refused. A wider limit would take such
  exports, and would also scale away a small real mistake.
- **May the columns that aren't used share a heading?** Any repeated heading is refused, even two
  called `note`. The alternative is to refuse only the repeats of a column that's used.
- **Should a catalog that nearly fits in memory be refused at the start?** It's refused only if its
  matrices alone are larger than the machine, and a run can need a third more than those. So it may
  be killed partway. A stricter limit would also refuse some that fit.

## Rules that must always hold
1. The range never has more products than my shelf holds, and no more are dropped than need be.
2. A product that I protected is never dropped. If the protected ones don't fit, I get no plan.
3. Each drop is the unprotected product whose loss costs me the least expected margin at that point,
   within rounding.
4. No shopper is lost or invented: purchases plus departures equal the original demand, within a
   billionth of it. The same goes for each dropped product's own shoppers.
5. Every product is either kept or dropped, once, and a dropped product's shoppers are shown where
   their chain of second choices really ends.
6. A mistake in my files is refused with its place, and never planned around.

## Other rules
- Shoppers have no memory. One who is sent back to a product that they missed chooses again.
- Every missing product loses at least 1 shopper in 10^100, so those who would need about that many
  tries or more count as departures.
- Of drops with exactly equal computed costs, the product that's listed first goes. Costs that are
  equal only on paper can differ by rounding, and so can a figure that's exactly halfway between two
  printed ones.
- A report is printed as it's worked out, so a run that doesn't exit with 0 may have printed part of
  one.
- Chances are held to about 16 digits. So a product's that fall short of 1 by 2e-16 or less count as
  adding up to 1, and a chance of leaving near that size is only roughly right.
- A demand or a margin can't be larger than 1e100, so that no total overflows.
- Names are matched exactly, apart from spaces around them. Headers, `yes` and `no` ignore case.
- The `protected` column has to be there, even if it's all blank.
- The final range is listed in the order of the products file.
