# Notes

## Open questions
- **Should the planner fall back on a slower method when that would fit in memory?** What a plan
  "really needs" is taken to be the matrices that its usual, quickest method makes. So from about
  56,000 products on a 25 GB machine, a plan can still be refused that a slower one could make: if
  few products are protected, or if an ordinary file lists at least 1 pair in 32.

## Rules that must always hold
1. With a capacity, the range never has more products than that, and apart from those that I
   withdrew, no more are dropped than need be. With shelves, each one ends within its space and with
   at least its least number.
2. A product that I protected is never dropped. I'm refused a plan only when no range keeps those
   and meets rules 1 and 7.
3. The products that I withdrew are the first drops, in the order that I gave them. With a capacity,
   each later drop is the unprotected product whose loss costs me the least expected margin at that
   point, within rounding. With shelves, those that are too wide go next, in the order of my file.
   Each drop after that is the permitted one that loses least for the needed space that it frees,
   so nothing else is dropped from a shelf that already fits.
4. No shopper is lost or invented, whichever shelves they cross: purchases plus departures equal the
   original demand, within a billionth of it. The same goes for each dropped product's own shoppers,
   so each of a withdrawn product's buys something or leaves.
5. Every product is either kept or dropped, once, and a dropped product's shoppers are shown where
   their chain of second choices really ends.
6. A mistake in my files is refused with its place, and never planned around.
7. No plan that I'm given stocks a product that I withdrew.
8. No row of my files is ever swallowed by another.
9. With shelves, none is left empty if one of its products that I haven't withdrawn would fit on it.
10. No product is dropped to make room for one that's too wide.

## Other rules
- Dropping stops as soon as the range fits, even if another drop would raise the margin.
- Shoppers have no memory. One who is sent back to a product that they missed chooses again.
- Shoppers who can only go round dropped products for ever count as departures, and the drop that
  traps them is permitted.
- Every missing product loses at least 1 shopper in 10^100, so those who would need about that many
  tries or more count as departures.
- Of drops with exactly equal computed costs for their needed space, the product that's listed first
  goes, whatever its shelf. Costs that are equal only on paper can differ by rounding, and so can a
  figure that's exactly halfway between two printed ones.
- A report is printed as it's worked out, so a run that doesn't exit with 0 may have printed part of
  one.
- A product's chances may add up to 0.000001 over 1, and they're then scaled to 1.
- Chances are held to about 16 digits. So a product's that fall short of 1 by 2e-16 or less count as
  adding up to 1, and a chance of leaving near that size is only roughly right.
- A demand or a margin can't be larger than 1e100, so that no total overflows.
- The names of products and shelves are matched exactly, apart from spaces around them. Headers,
  `yes` and `no` ignore case.
- A space, a width or a least number may have spaces around it, and zeros in front.
- The `protected` and `least` columns have to be there, even if they're all blank.
- A carriage return between quotes is a line break too. A quote that's still open at the end of its
  line is reported as a line break, even if it's never closed.
- Only the first mistake is reported. The shelves are read first, then the products, then the names
  to withdraw, and then the substitutes.
- Warnings of a missing line end come before the report, in that same order, and not with a refusal.
  A file that's given twice by one name gets one.
- If a plan is refused for several reasons, the first protected product that I withdrew is named,
  ahead of the capacity or any shelf.
- The argument after `--withdraw` is always a name, even if it starts with a dash.
- A shelf's least number counts its protected products too.
- The final range is listed in the order of the products file.
