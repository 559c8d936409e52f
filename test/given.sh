#!/bin/sh
# Starts the built program off with one breath given. steps.sh has its whole walkthroughs.
set -eu

# The sheet names the route as the usual answer sheet does.
"$PROGRAM" puzzle medium 7 --given 3rd > printed
grep -q '>No. 7 · medium · Ram.*s horn · 3rd breath given<' printed
grep -q '>3rd: ABDFHKNM to hole J<' printed
"$PROGRAM" answer medium 7 | grep -q '>3rd: ABDFHKNM to hole J<'

"$PROGRAM" puzzle medium 7 --given 5th -o p.svg > printed
test ! -s printed
grep -q '>5th: ABDC to hole F<' p.svg

# Where the given breath leaves an easier puzzle, the sheet says which grade is left.
"$PROGRAM" puzzle hard 7 --given 5th -o p.svg > printed
test ! -s printed
grep -q '>No. 7 · hard · Trumpet · easy with the 5th breath given<' p.svg

# A refusal leaves a sheet that's already there alone.
cp p.svg before.svg
code=0
"$PROGRAM" puzzle medium 7 --given 7th -o p.svg > printed 2> said || code=$?
test "$code" -eq 2
test ! -s printed
cmp p.svg before.svg
test "$(cat said)" = "trumpet: can't give 7th: this puzzle's breaths are written 1st to 6th"

# The largest number works too, with the last breath of the longest solo.
"$PROGRAM" puzzle hard 9223372036854775807 --given 7th | grep -q '7th breath given<'
"$PROGRAM" steps hard 9223372036854775807 --given 7th | grep -q '^Given: the 7th breath goes'
