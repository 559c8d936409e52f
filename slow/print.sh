#!/bin/sh
# Prints a long book to a PDF, and says how long that took. It takes about two minutes. Run it in an
# empty folder, with the built program in PROGRAM. Any arguments go to Chromium.
set -eu

"$PROGRAM" book b --each 20
start=$(date +%s)
chromium --headless --disable-gpu --user-data-dir=profile --no-pdf-header-footer "$@" \
  --print-to-pdf=b.pdf "file://$PWD/b/book.html" 2> said

# Chromium saves a filtered group as a picture with a mask.
pictures=$(grep -ac '^/SMask [0-9]' b.pdf)
bytes=$(wc -c < b.pdf)
echo "$(($(date +%s) - start)) seconds, $bytes bytes, $pictures pictures"

# The example and the 60 answers have a painting each.
test "$pictures" -eq 61
test "$bytes" -le 142000000
