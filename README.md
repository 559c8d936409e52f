# Solo for Melting Trumpet

Printable logic puzzles in which you trace each breath of a solo through a trumpet of ice. Each note
says how many chambers its breath crossed, and each of those loses a layer. Breath leaves by the
bell, or by a chamber that has worn through, and the final note uses up the last ice. The answer
sheet paints the breaths as a watercolor.

## Running it

Build it with `stet build -o trumpet`. Then:

    ./trumpet book winter                     # three puzzles of each grade, with all that's below
    ./trumpet book spring --from 4 --each 2
    ./trumpet example -o example.svg          # the rules and a worked example: start here
    ./trumpet puzzle medium 12 -o puzzle.svg
    ./trumpet puzzle medium 12 --given 3rd    # the same, with one breath drawn in
    ./trumpet answer medium 12 -o answer.svg
    ./trumpet steps medium 12                 # the reasoning, a line at a time, and the answer
    ./trumpet hint medium 12 < marks.txt      # one hint from your own marks, if you're stuck
    ./trumpet sound medium 12 -o solo.wav

Open winter/book.html in a browser to print the whole book, answers last. Sheets are A4, and the
book shrinks them by 7% on US Letter. Without `-o`, a command prints what it makes, and a file
that's already there is replaced. A hard puzzle usually takes a second or two to compose, and now
and then fifteen. The exit code is 2 for a wrong command line, a refused mark or a breath that
can't be given, and 1 if something can't be saved or standard input fails.

`--each` may be at most 1000. A larger count is refused at once, and nothing is printed or saved.

Printing a book takes about 1.3 seconds for each puzzle, nearly all of it for the answer's painting.
Chromium, with no GPU, prints the default book in about 12 seconds, to a PDF of 17 MB, and
`--each 20` in about 80 seconds, to one of 108 MB. slow/print.sh times that on your machine.

A book never has the same puzzle twice. For each grade it takes the numbers in order from `--from`,
leaves out any whose puzzle it already has, and goes on until it has `--each`. So
`book b --from 613 --each 4` has hard 613, 614, 615 and 617, and prints:

    hard 616 repeats hard 613, so it's left out.
    hard ends at 617.

Two puzzles are the same if their notes are, in order, and their chambers pair off with the same
thickness, neighbors and openings on the mouthpiece and the bell. Letters, positions, mold and
palette don't matter. Separate books may share a puzzle, even if their numbers don't overlap, and
the other commands take every number. A book removes no file from its folder. If leaving a number
out would take it past the largest, it says so, saves no book.html and exits with 1.

| Grade | Notes | The hardest deduction that it needs |
|-|-|-|
| easy | 5 | A chamber is too far for a note, a chamber's layers are all accounted for, or a breath has one route left |
| medium | 6 | A breath's last two or three routes agree on a chamber, or a squeak shows when a hole was made |
| hard | 7 | A route leaves no way for another breath, where each has at most four routes left |

## Starting with one breath given

To show a newcomer what a finished breath looks like, add `--given BREATH` to `puzzle` or `steps`.
Spell the breath as in a mark, in either case. `puzzle medium 7 --given 3rd` draws that breath's
route in its small horn, labels it `3rd: ABDFHKNM to hole J`, and says so in the caption. It's the
same puzzle, so the usual answer sheet fits. `steps` then starts from that breath:

    $ ./trumpet steps medium 7 --given 3rd
    No. 7 · medium · Ram's horn · 3rd breath given

    Given: the 3rd breath goes ABDFHKNM to hole J.

     1. To melt A's 6 layers, the 1st, 2nd, 4th, 5th and 6th breaths must cross it.

The steps go on as `hint` would from that one settled mark, and end by listing every breath. A breath
that can't be given, such as `third`, or `7th` in a puzzle of six notes, is refused, and nothing is
printed or saved.

A given breath may leave an easier puzzle. Then the caption says which grade is left, on the sheet
and in `steps`. Its first grade is still the one that finds the answer sheet:

    No. 7 · hard · Trumpet · easy with the 5th breath given

## Hints

Write your pencil marks in a file, one on a line, in any order and in either case:

    2nd: crosses ABE
    2nd: misses CF
    5th: ABDC to hole F
    1st: not ABDGJLPQS to the bell

The third form settles a route, and the fourth strikes one. `hint` points out your first mistaken
line, or says `Solved.` once you've settled every breath, or else gives one step and the marks to
paste in. It refuses a line that it can't read, or that names a breath or chamber the puzzle lacks.
Here's a short round:

    $ cat marks.txt
    2nd: crosses ABG
    5th: ABDC to hole F
    6th: A to hole B
    $ ./trumpet hint medium 7 < marks.txt
    Line 1 is wrong about G.

Change that G to E, and ask again:

    $ ./trumpet hint medium 7 < marks.txt
    To melt A's 6 layers, the 1st, 3rd and 4th breaths must cross it.
    1st: crosses A
    3rd: crosses A
    4th: crosses A

Paste those three marks into the file, and go on:

    $ ./trumpet hint medium 7 < marks.txt
    To melt B's 5 layers, the 1st, 3rd and 4th breaths must cross it.
    1st: crosses B
    3rd: crosses B
    4th: crosses B

## How sure it is

**Checked for every puzzle, by checks that are proved.** If one of these failed, the program would
stop and draw nothing for that puzzle. That they always pass is only tested.

- The answer obeys the rules, and there's no other solution, not even another order of chambers or
  another way out. The rules are `solves` in src/rules.stet.
- You never have to guess. Each step follows from the sheet and the steps before it, a step that
  lists a breath's routes lists all that are left, and the steps leave one route for each breath.
- Each route that a hard step lists conflicts with the struck one at a chamber that the step names.
  That it names just the first such chamber for each is only tested.
- The grade is right. No step is harder than it, and the deductions of an easier grade can't finish
  the puzzle, in any order. The deductions are those in the table, which `follows` in
  src/deductions.stet spells out. A person may see a shortcut that isn't among them.

**Checked for every hint that gives a step, in the same way.**

- The step follows from the sheet and your marks, and is no harder than the puzzle's grade.
- It gives at least one mark, and each is right and new to you. That they're the marks which the
  step speaks of is only tested.

**Checked whenever a breath is given, for a sheet or for `steps`, in the same way.**

- Each step follows from the sheet, that breath and the steps before it. The steps leave one route
  for each breath, and it's the answer's.
- The grade that's left is right, and is no harder than the puzzle's. No step is harder than it, and
  the deductions of an easier grade can't finish from that breath, in any order. That the caption
  shows this grade is only tested.

**Proved.**

- The table's deductions never rule out a solution, so none of them is a guess in disguise.
- A composed tune has the table's number of notes, of 1 to 13 chambers each. Each note is higher
  than the one two before it, and the last is the highest.
- A note that crosses more chambers is lower on the scale.
- For each grade, a finished book chooses as many puzzles as you asked for, and no two are the same.
  Each is the puzzle that its number gives alone, and a number is skipped only if one of them is the
  same as its puzzle. The definition is `are_same` in src/sameness.stet.
- If any of your marks is mistaken, a hint blames the first of them, and it never blames a right one.
  It says `Solved.` exactly when all are right and every breath is settled. The definition is
  `is_right` in src/mistakes.stet. The reason that it gives for a mistake is only tested.
- A given route is the one that the answer has for that breath, including its way out.

None of these checks and proofs covers what goes in or comes out. So these jobs are only tested:
reading and numbering your lines, reading or refusing the breath after `--given`, and all drawing,
wording, sound and saving. Which hexagons touch is only tested too, and so is the worked example,
which is made by hand.

**Only tested.**

- Composing comes to an end, a horn starts with no holes, and no two breaths are alike.
- A number keeps its puzzle. The compiler ensures that composing reads no clock, file or fresh
  random number, and test/printed.txt pins 53 puzzles, in every grade and mold.
- The paper shows the puzzle that was checked. For those 53 and the example, tests read the SVG back
  by where its marks are: walls, thicknesses, letters, arrows, notes, exact routes and washes. They
  don't render it, so they don't see the curves of the cup and bell, or the watercolor filter.
- On the same sheets, each number is uncovered and stands out in gray. No lettering is under
  7 points on A4, which is also checked as it's drawn.
- Every note, with any dab of paint, is at least 1 mm clear of its number.
- The painting stays between the heading's rule and the staff, allowing for how far the filter can
  move it.
- A painting goes through the filter all at once, and its washes are set to mix where they overlap.
- No line of words runs into another or off the page. Sheets use your machine's fonts, and the tests
  go by the widths of DejaVu, which is a wide one.
- The example's advice names each kind of step, under its grade.
- A puzzle sheet is a page of A4 with the rules on it, and its walls show in gray. It doesn't depend
  on the answer or the steps, apart from a breath that's given.
- A given breath changes just the caption and its own small horn, where the route and every letter
  stand out in gray. Its steps are the hints from that one settled mark, less the closing ones. Both
  are tried for every breath of the 53 pinned puzzles.
- `steps` prints every step, in order, with all the breaths, chambers and routes that it's about.
- A step that says "anything but" names just the chambers that its breath may still cross, in `steps`
  and in a hint.
- From no marks, the hints go through `steps` in order. From scattered right marks, pasting in each
  hint's marks ends at `Solved.` Both are tried on the 53 pinned puzzles.
- A count above 1000 is refused.
- A book has files for just the puzzles that it chose, and shows them in order, with the answers
  last. It names each number that it left out, and where that grade ends.
- The sound has the staff's pitches.

## Where things are

- **The puzzle:** horn, rules, and the proved check in routes and uniqueness.
- **Solving:** solver, with notebook, atlas and chambers. wording explains its steps.
- **Checking the steps:** deductions defines them, and soundness proves them safe. referee checks
  that the solver's steps follow, and grading that easier ones wouldn't do.
- **Hints:** pencil reads the marks, mistakes judges them, and hints asks the solver for a step.
- **A given breath:** head_start picks it, and has the solver, referee and grading start from it.
- **Composing:** composer grows a draft backward from the last note, inside one of the molds.
- **Choosing a book's puzzles:** selection leaves out those that sameness finds to be repeats.
- **Output:** sheets lays out horn_art, staff and watercolor, which draw with pen. The rest are
  example, sound and book.
