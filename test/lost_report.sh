#!/bin/sh
# A report that can't be written has an exit code of its own, whether it's short enough to be lost
# only when it's flushed, or is lost partway. A reader that stops early isn't an error to report.
set -e
if [ ! -c /dev/full ]; then
  echo "this system has no /dev/full" > "$SKIP_FILE"
  exit
fi

plan() {
  status=0
  "$PROGRAM" products.csv substitutes.csv -c "$1" 2> errors.txt || status=$?
  echo "$status" > status.txt
}

ended_with() {
  ended="$(cat status.txt) $(cat errors.txt)"
  test "$ended" = "$1" || { echo "expected: $1" >&2; echo "got: $ended" >&2; exit 1; }
}

for count in 10 2000; do
  python3 "$(dirname "$0")/../bench/make_load.py" . "$count" 5
  plan $((count / 4)) > /dev/full
  ended_with "3 shelf-range: the report was lost: standard output: the disk is full"
done

plan 500 | head -n 1 > first_line.txt
ended_with "141 "
