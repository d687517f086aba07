#!/bin/sh
# Runs test/large.py on 10,000 products, and on 12,000 with 60 shelves, and then withdraws 300 of
# 12,000. Its argument is the built program.
set -e
PROGRAM=$(realpath "$1")
export PROGRAM
script=$(realpath "$(dirname "$0")/../test/large.py")
folder=$(mktemp -d)
trap 'rm -r "$folder"' EXIT
cd "$folder"
"$script" 10000
"$script" 12000 60
"$script" 12000 0 300
"$script" 12000 60 300
