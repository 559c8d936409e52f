#!/bin/sh
# A count that a book can't sensibly finish is refused at once.
set -eu

for count in 1001 1000000 99999999999999999999; do
  code=0
  timeout 20 "$PROGRAM" book b --each "$count" > printed 2> said || code=$?
  test "$code" -eq 2
  test ! -s printed
  test ! -e b
  grep -qw 1000 said
done
