#!/bin/sh
# A book leaves out each number whose puzzle it already has, and says so.
set -eu
. "$(dirname "$0")/book_checks.sh"

# Makes a book in a folder of its own, and compares what it prints with standard input.
book() {
  folder="from-$1-each-$2"
  "$PROGRAM" book "$folder" --from "$1" --each "$2" > printed
  diff - printed
}

book 613 4 <<END
hard 616 repeats hard 613, so it's left out.
hard ends at 617.
END
expect_book "$folder" $(names easy 613 614 615 616) $(names medium 613 614 615 616) \
  $(names hard 613 614 615 617)
"$PROGRAM" puzzle hard 617 | cmp - "$folder/hard-617.svg"

# Only a puzzle that's in this book counts.
book 613 3 < /dev/null
book 616 1 < /dev/null
expect_book "$folder" easy-616 medium-616 hard-616
book 9223372036854775807 1 < /dev/null

# Easy 8538 is easy 8537 with its tubes bent. A file that's already there stays.
mkdir from-8537-each-2
echo mine > from-8537-each-2/easy-8538.svg
book 8537 2 <<END
easy 8538 repeats easy 8537, so it's left out.
easy ends at 8539.
END
test "$(cat "$folder/easy-8538.svg")" = mine
rm "$folder/easy-8538.svg"
expect_book "$folder" easy-8537 easy-8539 medium-8537 medium-8538 hard-8537 hard-8538

# One puzzle repeats three times, and in more than one batch.
book 3500 19 <<END
easy 3506 repeats easy 3500, so it's left out.
easy 3512 repeats easy 3500, so it's left out.
easy 3516 repeats easy 3504, so it's left out.
easy 3518 repeats easy 3500, so it's left out.
easy ends at 3522.
END
expect_book "$folder" $(names easy $(seq 3500 3522 | grep -v -e 3506 -e 3512 -e 3516 -e 3518)) \
  $(names medium $(seq 3500 3518)) $(names hard $(seq 3500 3518))

# These 60 numbers end with the largest, so none is left to stand in for a repeat.
code=0
"$PROGRAM" book past --from 9223372036854775748 --each 60 > printed 2> complaint || code=$?
test "$code" -eq 1
test ! -s printed
test ! -e past/book.html
test ! -e past/easy-9223372036854775802.svg
diff - complaint <<END
trumpet: easy 9223372036854775802 repeats easy 9223372036854775748, and leaving it out would take the book past the largest number
END
