#!/bin/sh
# Runs test/large.py with shelves.
exec "$(dirname "$0")/large.py" 2000 30
