# Notes

## Open questions
None.

## Rules that must always hold
1. The answer obeys the rules on the sheet, and its final note uses up the last ice.
2. My puzzle has exactly one solution, down to the order of the chambers and the way out.
3. I never have to guess: each step follows from the sheet and the steps before it.
4. A caption's last grade is that of the hardest deduction that I need from what's on that sheet: no
   step is harder, and easier deductions can't finish it in any order.
5. The tune climbs, and a lower note always travels farther.
6. I can read every number in gray print, and the puzzle sheet gives nothing away but a breath that
   I asked for.
7. The same grade and number always give the same puzzle, so an answer printed later still fits.
   That holds in a book or alone, and with or without a given breath.
8. A finished book has as many puzzles of each grade as I asked for, and no two are the same.
9. A number is left out of a book only if that book already has its puzzle.
10. A mistaken line never earns a step or `Solved.`, and a right one is never blamed.
11. Every hinted step follows from the sheet and my marks, adds a mark that I didn't have, and is no
    harder than the puzzle's grade.
12. From any marks with no mistake, adding each hint's marks always brings me to `Solved.`
13. A given route, drawn or named, is that breath's own, so the usual answer sheet still fits.
14. With a breath given, each step follows from the sheet, that breath and the steps before it, and
    together they leave one route for each breath.
15. A step that says "anything but" names exactly the chambers that its breath may still cross after
    that step.

## Other rules
- The hole that a breath escapes by doesn't count in its note. Nor do the mouthpiece and the bell.
- A breath reaches a hole only by stepping into it. It may pass beside a hole or the bell, and may
  use the bell after a hole exists.
- The way out is part of the one solution, and no breath crosses a chamber twice.
- A squeak is a medium step, even with one route left.
- A climbing tune may dip, or repeat a note. But each note is higher than the one two before it, and
  the last is the highest. The worked example is made by hand, and has an early squeak.
- Two numbers may give the same puzzle.
- A book that runs out of numbers stops at the first repeat that it can't replace, and names that one
  on standard error alone. What it has saved stays, and so does an older book.html.
- A note of one chamber is high A, and each further chamber is one white key lower, down to middle C.
- A horn starts with no holes, and has at most 24 chambers, lettered without I and O.
- No two breaths of a solo cross the same chambers in the same order.
- A step says "anything but" if the chambers that it newly rules out outnumber all the others, even
  those that were already ruled out, by more than two.
- A step sums up two routes with "Either way,", and three with "In each case,".
- A hard step names a chamber for each route that it lists: the first, alphabetically, that this
  route and the struck one would melt too much or too little whatever the rest do, or that the later
  would cross after the earlier escaped by it. They're named once each, alphabetically.
- A hint is the step that `steps` would take from my marks, so from nothing the hints go through
  `steps` in order. When none is left, it's "One route is left" for my latest unsettled breath.
- Only a settled route settles a breath, and then no step lists another order or way out for it.
  That later breaths miss its hole still takes a step.
- Under a hint, one route left gives a settled route, and a hard step a struck one. Other steps give
  a line for each breath and kind, earliest first, `crosses` before `misses`, with only the letters
  that are new to me, alphabetically.
- A route that the sheet forbids is a mistake even if I strike it. Its length is checked first, and
  then each move, way out included, where coming back goes before not touching.
- The sheet forbids a route for those three reasons alone. So it's right to strike a route to a hole
  that can't have worn through yet, and settling one just "is wrong".
- A false `crosses` or `misses` is blamed for its first wrong letter, in my order.
- A mark's letters are one word, which may repeat a letter. Tabs count as spaces, spaces around the
  colon are optional, and a breath has to be spelled properly, so `2th` is refused.
- A given breath's small horn keeps every letter, has one arrow, at its way out, and rings its hole.
  It doesn't show the ice that the breath met, or any other hole, which would give earlier breaths
  away.
- There's clear paper between every note, with its dab of paint, and its number.
- An answer's painting, with its splashes, stays between the heading's rule and the staff.
- Sheets are A4, and there's no layout for US Letter.
- A puzzle's number picks its mold and its palette in rotation.
- Changing the composer, the molds or the solver changes which puzzle a number gives, and so breaks
  rule 7 for sheets that are already printed.
