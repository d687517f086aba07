# Notes

## Rules that must always hold
1. With a capacity, the range never has more products than that. With shelves, each one ends within
   its space and with at least its least number, and none is left empty if one of its products that
   I haven't withdrawn would fit on it.
2. A product that I protected is never dropped, and one that I withdrew is never stocked.
3. I'm refused a plan only when no range meets rules 1 and 2.
4. The products that I withdrew are the first drops, in the order that I gave them. With shelves,
   those that are too wide go next, in the order of my file, so no product is dropped to make room
   for one of those.
5. Each later drop is the cheapest at that point, within rounding. With a capacity, that's the
   unprotected product whose loss costs me the least expected margin. With shelves, it's the
   permitted one that loses least for the needed space that it frees. No such drop is made from a
   range or a shelf that already fits, even if it would raise the margin.
6. Every product is either kept or dropped, once, and a dropped product's shoppers are shown where
   their chain of second choices really ends.
7. No shopper is lost or invented: purchases plus departures equal the original demand, within a
   billionth of it. The same goes for each dropped product's own shoppers.
8. A mistake in my files is refused with its place, and never planned around, so no row is ever
   swallowed by another.

## Other rules
Shoppers and figures:
- Shoppers have no memory. One who is sent back to a product that they missed chooses again.
- Shoppers who can only go round dropped products for ever count as departures, and the drop that
  traps them is permitted.
- Every missing product loses at least 1 shopper in 10^100, so those who would need about that many
  tries or more count as departures.
- A product's chances may add up to 0.000001 over 1, and they're then scaled to 1.
- Chances are held to about 16 digits. So a product's that fall short of 1 by 2e-16 or less count as
  adding up to 1, and a chance of leaving near that size is only roughly right.
- A figure that's exactly halfway between two printed ones may be rounded either way.

Files and arguments:
- A demand or a margin can't be larger than 1e100, so that no total overflows.
- In the files, the names of products and shelves are matched exactly, apart from spaces around
  them. Headings, `yes` and `no` ignore case.
- A space, a width or a least number may have spaces around it, and zeros in front.
- The `protected` and `least` columns have to be there, even if they're all blank.
- A carriage return between quotes is a line break too. A quote that's still open at the end of its
  line is reported as a line break, even if it's never closed.
- The argument after `--withdraw` is always a name, even if it starts with a dash.

Messages:
- Only the first mistake is reported. The shelves are read first, then the products, then the names
  to withdraw, and then the substitutes.
- Warnings of a missing line end come before the report, in that same order, and not with a refusal.
  A file that's given twice by one name gets one.
- If a plan is refused for several reasons, the first protected product that I withdrew is named,
  ahead of the capacity or any shelf.
- A report is printed as it's worked out, so a run that doesn't exit with 0 may have printed part of
  one.
