#!/bin/sh
# Asks the built program for hints.
set -eu

# The round in README.md.
printf '2nd: crosses ABG\n5th: ABDC to hole F\n6th: A to hole B\n' > marks
test "$("$PROGRAM" hint medium 7 < marks)" = "Line 1 is wrong about G."

printf '2nd: crosses ABE\n5th: ABDC to hole F\n6th: A to hole B\n' > marks
for _ in 1 2; do
  "$PROGRAM" hint medium 7 -o hint < marks
  cat hint >> round
  tail -n +2 hint >> marks
done
diff - round <<'END'
To melt A's 6 layers, the 1st, 3rd and 4th breaths must cross it.
1st: crosses A
3rd: crosses A
4th: crosses A
To melt B's 5 layers, the 1st, 3rd and 4th breaths must cross it.
1st: crosses B
3rd: crosses B
4th: crosses B
END

# A whole puzzle, from nothing.
: > marks
for _ in $(seq 50); do
  "$PROGRAM" hint easy 2 < marks > hint
  if [ "$(cat hint)" = Solved. ]; then break; fi
  tail -n +2 hint >> marks
done
test "$(cat hint)" = Solved.

# A refusal says why, and prints nothing.
refuses() {
  code=0
  printf "$1" | "$PROGRAM" hint medium 7 > printed 2> error || code=$?
  test "$code" -eq 2
  test ! -s printed
  grep -q "$2" error
}

refuses '1st: misses A\n\n7th: crosses A\n' 'line 3: this puzzle has no 7th breath'
refuses '1st: misses A\n2nd: crosses ABU\n' 'line 2: this puzzle has no chamber U'

# There's no limit on the number of lines.
seq 500000 | sed 's/.*/1st: not ABDGJLPQS to the bell/' > long
"$PROGRAM" hint medium 7 < long > printed
"$PROGRAM" hint medium 7 < /dev/null | cmp - printed
echo '1st: misses A' >> long
test "$("$PROGRAM" hint medium 7 < long)" = "Line 500001 is wrong about A."
