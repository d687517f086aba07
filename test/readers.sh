#!/bin/sh
# A file is read in pieces on all cores, and a pipe by the plain reader. Both must give the same
# report, on any number of cores, warn of a missing line end, and refuse the same mistake.
set -e
make_load=$(dirname "$0")/../bench/make_load.py

compare() {
  python3 "$make_load" . "$1" "$2" shuffled digits
  "$PROGRAM" products.csv substitutes.csv -c "$3" > from_file.txt
  STET_CORES=1 "$PROGRAM" products.csv substitutes.csv -c "$3" | cmp - from_file.txt
  cat substitutes.csv | "$PROGRAM" products.csv /dev/stdin -c "$3" | cmp - from_file.txt

  printf %s "$(cat substitutes.csv)" > cut.csv
  for name in cut.csv /dev/stdin; do
    cat cut.csv | "$PROGRAM" products.csv "$name" -c "$3" 2> warning.txt | cmp - from_file.txt
    echo "shelf-range: $name: warning: the last line has no line end, so the file may be cut short" |
      cmp - warning.txt
  done

  sed -n 2p substitutes.csv > repeated.txt
  cat repeated.txt >> substitutes.csv
  status=0
  "$PROGRAM" products.csv substitutes.csv -c "$3" 2> refusal.txt || status=$?
  test "$status" = 2
  grep -q "line $(wc -l < substitutes.csv): the chance from .* is already listed" refusal.txt
}

compare 300 all 75
compare 1200 20 300
