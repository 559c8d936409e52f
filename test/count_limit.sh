#!/bin/sh
# A count above 1000 is refused at once, and no book is made.
set -eu

for count in 1001 1000000 99999999999999999999; do
  code=0
  timeout 20 "$PROGRAM" book b --each "$count" > printed 2> said || code=$?
  test "$code" -eq 2
  test ! -s printed
  test ! -e b
  grep -qw 1000 said
done
