# Reviews

## 2027-01-08, of f95a106

**No bug was found.**

### What was tried
- About 49,000 generated catalogs, most of them small and a few of over 1,000 products, against a
  separate model in extended precision. It checked refusals, each drop's permission, rank and loss,
  purchases, departures and every printed share. They mixed capacities, shelves, least numbers,
  withdrawals of none to all, closed loops, ties, negative margins and zero demands. All agreed.
- About 22,000 more with amounts up to 1e100 and chances down to 1e-160. None panicked. Some losses
  differ from the model's, as they may when chances under 1e-150 count as 0, but by no more than
  rounding plus 1e-48 of the total demand times the largest margin.
- 1,871 substitutes files, read both as a file and through a pipe, with quotes, line breaks in
  cells, repeats, damage and cuts. The reports and the messages were the same.
- Withdrawing names with commas, quotes, line breaks and dashes (`--help`, `--`). Ragged rows, a
  link, a file replaced during a run, a report piped back in, and a full disk.
- 110 awkward stores of 12,000 products, on up to 3,000 shelves. The slowest took 18 s. One of
  20,000, with closed loops and every margin negative, took 52 s, where README.md's usual load of
  that size takes 15 s.
- Not tried: running out of memory.

### For the owner to decide
None of these breaks a rule, but each could hurt a user.

1. **A shelf can be left empty though products would fit on it.** Take a shelf with a space of 20
   and a blank `least`, no substitutes, and three products with a margin of 1: Sack (30 wide,
   demand 100), Basmati (10 wide, 20) and Risotto (10 wide, 12). Sack can never fit, but it's the
   dearest to drop, so the other two go first and then it goes too. The plan keeps nothing, earns
   0.00 and exits with 0. Basmati and Risotto would fill the shelf exactly and earn 32.00. With a
   `least` of 1, only Basmati is kept. That's the ticket's order of drops, with nothing put back,
   but an empty shelf has nothing to give extra facings to. Should a product that can't be in any
   range that fits go first, or should the report warn of it?
2. **A file that's cut short is planned from if its last row still reads.** A last row of
   `A,3,0.1,yes` that's cut after its last comma leaves A unprotected, and it was dropped. A chance
   that's cut to `0.` is read as 0. Only the missing line end shows it, and whole files often lack
   that too. Should a file with no final line end get a warning?
3. **A tie on paper needn't go to the product that's listed first.** With A (demand 3, margin 0.1)
   and then B (demand 1, margin 0.3), no substitutes and `--capacity 1`, B goes, though both lose
   0.30. NOTES.md allows it, and no margin is lost at that drop, but the order of the file can't be
   relied on to settle ties. Is that enough?
