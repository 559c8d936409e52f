# Notes

## Open questions
None.

## Rules that must always hold
- **One solution.** My puzzle has exactly one solution, down to the order of the chambers and the way
  out. It obeys the rules on the sheet, and its final note uses up the last ice.
- **No guessing.** Each step, in `steps` or in a hint, follows from the sheet, any given breath or
  marks of mine, and the steps before it. Together, the steps leave one route for each breath.
- **A true grade.** A caption's last grade is that of the hardest deduction that I need from what's on
  that sheet: no step is harder, and easier deductions can't finish it in any order. No hint is
  harder than the puzzle's grade.
- **A climbing tune.** The tune climbs, and a lower note always travels farther.
- **A fair sheet.** I can read every number in gray print, and the puzzle sheet gives nothing away but
  a breath that I asked for.
- **An answer sheet always fits.** The same grade and number always give the same puzzle, in a book or
  alone, and with or without a given breath. A given route, drawn or named, is that breath's own.
  Changing the composer, the molds or the solver would break this for sheets that are already printed.
- **A full book.** A finished book has as many puzzles of each grade as I asked for, and no two are
  the same. A number is left out only if that book already has its puzzle.
- **Fair blame.** A mistaken line never earns a step or `Solved.`, and a right one is never blamed.
- **Hints that help.** Every hinted step adds a mark that I didn't have. From any marks with no
  mistake, adding each hint's marks always brings me to `Solved.`
- **An exact "anything but".** A step that says it names exactly the chambers that its breath may
  still cross after that step.

## Other rules

### Puzzles
- The hole that a breath escapes by doesn't count in its note. Nor do the mouthpiece and the bell.
- A breath reaches a hole only by stepping into it. It may pass beside a hole or the bell, and may
  use the bell after a hole exists. It never crosses a chamber twice.
- A climbing tune may dip, or repeat a note. The worked example has an early squeak.
- A note of one chamber is high A, and each further chamber is one white key lower, down to middle C.
- A horn has at most 24 chambers, lettered without I and O.
- A puzzle's number picks its mold and its palette in rotation.

### Steps
- A squeak is a medium step, even with one route left.
- A step says "anything but" if the chambers that it newly rules out outnumber all the others, even
  those that were already ruled out, by more than two.
- A step sums up two routes with "Either way,", and three with "In each case,".
- A hard step names a chamber for each route that it lists: the first, alphabetically, that this
  route and the struck one would melt too much or too little whatever the rest do, or that the later
  would cross after the earlier escaped by it. They're named once each, alphabetically.

### Marks and hints
- A mark's letters are one word, which may repeat a letter. Tabs count as spaces, spaces around the
  colon are optional, and a breath has to be spelled properly, so `2th` is refused.
- A hint is the step that `steps` would take from my marks. When none is left, it's "One route is
  left" for my latest unsettled breath.
- Only a settled route settles a breath, and then no step lists another order or way out for it.
  That later breaths miss its hole still takes a step.
- Under a hint, one route left gives a settled route, and a hard step a struck one. Other steps give
  a line for each breath and kind, earliest first, `crosses` before `misses`, with only the letters
  that are new to me, alphabetically.
- A route that the sheet forbids is a mistake even if I strike it. Its length is checked first, and
  then each move, way out included, where coming back goes before not touching. Nothing else forbids
  a route, so it's right to strike one to a hole that can't have worn through yet, and settling that
  one just "is wrong".
- A false `crosses` or `misses` is blamed for its first wrong letter, in my order.

### Sheets and books
- A given breath's small horn keeps every letter, has one arrow, at its way out, and rings its hole.
  It doesn't show the ice that the breath met, or any other hole, which would give earlier breaths
  away.
- An answer's painting, with its splashes, stays between the heading's rule and the staff.
- A book that runs out of numbers stops at the first repeat that it can't replace, and names that one
  on standard error alone. What it has saved stays, and so does an older book.html.
