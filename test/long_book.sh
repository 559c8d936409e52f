#!/bin/sh
# A book is composed 16 puzzles at a time, so this one runs into a second batch.
set -eu

"$PROGRAM" book long --from 2 --each 17
test "$(ls long | wc -l)" -eq $((3 * 17 * 4 + 2))

puzzles=$(for grade in easy medium hard; do seq -f "$grade-%g" 2 18; done | xargs)
answers=$(for name in $puzzles; do printf ' %s-answer' "$name"; done)
shown=$(sed -n "s|.*src=.\./\(.*\)\.svg.*|\1|p" long/book.html | xargs)
test "$shown" = "example $puzzles$answers"

"$PROGRAM" puzzle easy 18 | cmp - long/easy-18.svg
