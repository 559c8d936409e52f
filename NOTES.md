# Notes

## Open questions about the spec
Another answer to any of these would change which puzzle a number gives, and so break rule 7. The
counts are from the first thousand puzzles of each grade.

- **Does the hole that a breath escapes by count in its note?** Here it doesn't, since it has no
  layer left to lose. Nor do the mouthpiece and the bell. So the notes add up to the ice.
- **When has a breath "reached" a hole?** Here, when it steps into it. It may pass alongside a hole,
  or along the bell, and may still leave by the bell after the first chamber has worn through.
  Every answer passes alongside a hole, and about two in three use the bell after there is one.
- **Is the way out part of the one solution?** Here it is, so no breath ends beside two ways out.
  That's why the horns have gaps in their honeycomb.
- **May a breath cross a chamber twice?** Here it may not.
- **May two numbers give the same puzzle?** Here they may, even in one book: easy 33 is easy 99, and
  hard 613 is hard 616. In all, 78 easy ones repeat an earlier one, as do 8 medium and 23 hard.
- **Is a squeak a medium step if its breath has only one route left?** Here it is. Eleven medium
  puzzles, such as 75, have no other medium step, and would otherwise be easy.
- **May a climbing tune dip?** Here it may, and about three in five do.

## Rules that must always hold
1. The answer obeys the rules on the sheet, and its final note uses up the last ice.
2. My puzzle has exactly one solution, down to the order of the chambers and the way out.
3. I never have to guess: each step follows from the sheet and the steps before it.
4. The grade is that of the hardest deduction that I need, no more and no less.
5. The tune climbs, and a lower note always travels farther.
6. I can read every number in gray print, and the puzzle sheet gives nothing away.
7. The same grade and number always give the same puzzle, so an answer printed later still fits.

## Other rules
- A tune may dip or repeat a note. But each note is higher than the one two before it, and the last
  is the highest. The worked example is made by hand, and has an early squeak.
- A note of one chamber is high A, and each further chamber is one white key lower, down to middle C.
- A horn starts with no holes, and has at most 24 chambers, lettered without I and O.
- No two breaths of a solo cross the same chambers in the same order.
- A puzzle's number picks its mold and its palette in rotation.
- Changing the composer, the molds or the solver changes which puzzle a number gives, and so breaks
  rule 7 for sheets that are already printed.
