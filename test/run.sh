#!/bin/sh
# Tries the built program, $PROGRAM, in an empty folder.
set -eu
. "$(dirname "$0")/book_checks.sh"

# A book has every kind of file for every grade, and its page shows the answers last.
"$PROGRAM" book winter --from 3 --each 2
puzzles=$(names_in_each_grade 3 4)
expect_book winter $puzzles

# What's made later, by itself, fits the book.
"$PROGRAM" example | cmp - winter/example.svg
"$PROGRAM" puzzle hard 4 | cmp - winter/hard-4.svg
"$PROGRAM" answer medium 3 | cmp - winter/medium-3-answer.svg
"$PROGRAM" steps medium 4 | cmp - winter/medium-4-steps.txt
"$PROGRAM" sound easy 3 -o solo.wav
cmp solo.wav winter/easy-3.wav

# A file is named for the puzzle that it holds.
for name in $puzzles; do
  caption="No. ${name#*-} · ${name%-*} ·"
  grep -q ">$caption" "winter/$name.svg"
  grep -q ">Answer to $caption" "winter/$name-answer.svg"
  grep -q "^$caption" "winter/$name-steps.txt"
done

# The largest number works too.
"$PROGRAM" book last --from 9223372036854775807 --each 1
grep -q 'No. 9223372036854775807' last/hard-9223372036854775807.svg

# Checking this one for a second solution once took minutes.
timeout 90 "$PROGRAM" steps hard 205 | grep -q '1st: ACHKNQMPTW to the bell'
