# Reviews

## 2027-01-08, of f95a106

**No bug was found.**

### What was tried
- About 49,000 generated catalogs, most of them small and a few of over 1,000 products, against a
  separate model in extended precision. It checked refusals, each drop's permission, rank and loss,
  purchases, departures and every printed share. They mixed capacities, shelves, least numbers,
  withdrawals of none to all, closed loops, ties, negative margins and zero demands. All agreed.
- About 22,000 more with amounts up to 1e100 and chances down to 1e-160. None panicked. Some losses
  differ from the model's, as they may when chances under 1e-150 count as 0, but by no more than
  rounding plus 1e-48 of the total demand times the largest margin.
- 1,871 substitutes files, read both as a file and through a pipe, with quotes, line breaks in
  cells, repeats, damage and cuts. The reports and the messages were the same.
- Withdrawing names with commas, quotes, line breaks and dashes (`--help`, `--`). Ragged rows, a
  link, a file replaced during a run, a report piped back in, and a full disk.
- 110 awkward stores of 12,000 products, on up to 3,000 shelves. The slowest took 18 s. One of
  20,000, with closed loops and every margin negative, took 52 s, where README.md's usual load of
  that size takes 15 s.
- Not tried: running out of memory.

### For the owner to decide
None of these breaks a rule, but each could hurt a user.

1. **A shelf can be left empty though products would fit on it.** Take a shelf with a space of 20
   and a blank `least`, no substitutes, and three products with a margin of 1: Sack (30 wide,
   demand 100), Basmati (10 wide, 20) and Risotto (10 wide, 12). Sack can never fit, but it's the
   dearest to drop, so the other two go first and then it goes too. The plan keeps nothing, earns
   0.00 and exits with 0. Basmati and Risotto would fill the shelf exactly and earn 32.00. With a
   `least` of 1, only Basmati is kept. That's the ticket's order of drops, with nothing put back,
   but an empty shelf has nothing to give extra facings to. Should a product that can't be in any
   range that fits go first, or should the report warn of it?
2. **A file that's cut short is planned from if its last row still reads.** A last row of
   `A,3,0.1,yes` that's cut after its last comma leaves A unprotected, and it was dropped. A chance
   that's cut to `0.` is read as 0. Only the missing line end shows it, and whole files often lack
   that too. Should a file with no final line end get a warning?
3. **A tie on paper needn't go to the product that's listed first.** With A (demand 3, margin 0.1)
   and then B (demand 1, margin 0.3), no substitutes and `--capacity 1`, B goes, though both lose
   0.30. NOTES.md allows it, and no margin is lost at that drop, but the order of the file can't be
   relied on to settle ties. Is that enough?

## 2027-01-08, a second review, of c7f8c48

**One bug was found,** and it takes a very large catalog. No wrong plan was found.

### Bug: a plan that needs under half the machine's memory is stopped as out of memory
The input is 69,000 products, two thirds of them protected, on a machine with 25 GB and no swap:

    python3 - <<'END'
    n = 69000
    with open("P.csv", "w") as p, open("S.csv", "w") as s:
        print("name,demand,margin,protected", file=p)
        print("from,to,chance", file=s)
        for i in range(n):
            print(f"p{i},{1 + i % 97},{1 + i % 7},{'yes' if i % 3 else ''}", file=p)
            print(f"p{i},p{(i + 1) % n},0.3\np{i},p{(i + 3) % n},0.3", file=s)
    END
    tmp/main P.csv S.csv --capacity 47000

- **The right answer** is a plan that keeps 47,000, with a final margin of 11655068.33. A scratch
  build without the memory check made it in 40 s, with a peak of 11.6 GB. NOTES.md's rule 2 refuses a
  plan only when no range fits, and README.md has 102 for when memory runs out, or the matrices are
  larger than the machine. Neither is so here.
- **The program** exits at once with 102 and "The program ran out of memory", having used 40 MB. So
  it does with `--capacity 46100`, and with one shelf of that space. With `n = 66000` and
  `--capacity 45000` it plans, in 9.5 GB.
- The size that shows it depends on the machine's memory.

### What else was tried
- 1,623 catalogs of 200 to 2,600 products, against a separate plain elimination, with `--top` from 0
  to all. It checked each drop's permission, rank and loss, purchases, departures and every printed
  share. They had rings, ladders, grids, trees, hubs and closed groups, flat and zero margins, up to
  half protected, up to 200 shelves and up to a third withdrawn. All agreed.
- 1,067 such stores of 5,000 products were timed, and the slowest kinds were run at 12,000 (18 s at
  worst) and two of them at 20,000 (33 s). The slowest all have chances that add up to 1.
- 200,000 products with a few hundred drops, 11,000 withdrawals from 12,000, and 12,000 shelves.
  Each took under 2 s.
- Four plans gave the same bytes on one, three and four cores, and under valgrind, without AVX-512.
- Nine limits on memory, on 12,000 products. Each gave either the same report, or 102 and no report.
- UTF-16, bare carriage returns, a spreadsheet's empty rows and columns, a file joined to itself,
  swapped and empty files, odd arguments and a closed output. Each was read rightly or refused.

### For the owner to decide
This follows on from the three above, which are still open.

4. **Ditto marks in an ignored column can swallow rows without warning.** With a `note` column, the
   rows `B,5,1,,"` and `C,1,1,yes,"` are read as one, whose note has a line break in it. So the
   protected C is neither kept nor dropped, its demand is missing, and the exit code is 0. That
   needs C to be in no substitutes row. In the substitutes file, `B,A,0.3,"` and then `B,C,0.6,"`
   lose the second chance, so 70% of B's shoppers leave, and not 10%. It's valid CSV, and
   only a file that's typed by hand would have it. Should a cell that spans lines get a warning?
