#!/bin/sh
# A book is composed 16 puzzles at a time, so this one runs into a second batch.
set -eu
. "$(dirname "$0")/book_checks.sh"

"$PROGRAM" book long --from 2 --each 17
expect_book long $(names_in_each_grade $(seq 2 18))
"$PROGRAM" puzzle easy 18 | cmp - long/easy-18.svg
