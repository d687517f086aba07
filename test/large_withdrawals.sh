#!/bin/sh
# Runs test/large.py with several batches of withdrawals, for a capacity and for shelves.
set -e
"$(dirname "$0")/large.py" 2000 0 400
"$(dirname "$0")/large.py" 2000 30 200
