#!/bin/sh
# Compares whole walkthroughs, word for word, with those in test/walkthroughs.
set -eu

# Takes the arguments of `steps`, which also name the file.
expect_steps() {
  "$PROGRAM" steps "$@" > printed
  diff "$(dirname "$0")/walkthroughs/$1-$2${4:+-given-$4}.txt" printed
}

expect_steps easy 8538  # A book may leave this one out.
expect_steps medium 7   # It has both ways to sum up a breath's routes.
expect_steps hard 7     # It has every grade of step.

# These breaths leave a puzzle of the same grade.
expect_steps easy 1 --given 2nd
expect_steps medium 2 --given 4th
expect_steps medium 7 --given 3rd
expect_steps medium 7 --given 6th
expect_steps hard 7 --given 3RD

# These leave an easier one.
expect_steps medium 7 --given 4th
expect_steps hard 7 --given 5th
expect_steps hard 7 --given 6th
