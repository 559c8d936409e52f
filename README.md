# Solo for Melting Trumpet

This program makes printable logic puzzles, in which you trace each breath of a solo through a
trumpet of ice. Each note says how many chambers its breath crossed, and each of those loses a layer.
Breath leaves by the bell, or by a chamber that has worn through, and the final note uses up the last
ice. The answer sheet paints the breaths as a watercolor.

## Making and printing a book

Build the program in this folder, and then make a book:

    stet build -o trumpet
    ./trumpet book winter

Open winter/book.html in a browser, and print it. It starts with the rules and a worked example, goes
on with three puzzles of each grade, and ends with their answers. The folder also has each puzzle's
reasoning as text, and its solo as a sound. Sheets are A4, and the book shrinks them by 7% on US
Letter.

Printing takes about 1.3 seconds for each puzzle, nearly all of it for the answer's painting.
Chromium, with no GPU, prints that book in about 12 seconds, to a PDF of 17 MB, and one with 20 of
each grade in about 80 seconds, to one of 108 MB. slow/print.sh times that on your machine.

A puzzle is known by its grade and its number, and the same two always give the same puzzle.

| Grade | Notes | The hardest deduction that it needs |
|-|-|-|
| easy | 5 | A chamber is too far for a note, a chamber's layers are all accounted for, or a breath has one route left |
| medium | 6 | A breath's last two or three routes agree on a chamber, or a squeak shows when a hole was made |
| hard | 7 | A route leaves no way for another breath, where each has at most four routes left |

For other puzzles, say which number to start from, and how many you want of each grade. `--each` may
be at most 1000. A larger count is refused at once, and nothing is printed or saved.

    $ ./trumpet book spring --from 613 --each 4
    hard 616 repeats hard 613, so it's left out.
    hard ends at 617.

Two numbers may give the same puzzle, but a book never has it twice. For each grade it takes the
numbers in order, leaves out any whose puzzle it already has, and goes on until it has enough. So this
one has hard 613, 614, 615 and 617. If leaving a number out would take a book past the largest number,
9223372036854775807, it says so, saves no book.html and exits with 1. A book removes no file from its
folder.

Two puzzles are the same if their notes are, in order, and their chambers pair off with the same
thickness, neighbors and openings on the mouthpiece and the bell. Letters, positions, the horn's shape
and the palette don't matter. Separate books may share a puzzle, even if their numbers don't overlap.

## Making one thing at a time

These commands take any number from 1 up, even one that a book would leave out:

    ./trumpet example -o example.svg          # the rules and a worked example
    ./trumpet puzzle medium 12 -o puzzle.svg
    ./trumpet answer medium 12 -o answer.svg
    ./trumpet steps medium 12                 # the reasoning, a line at a time, and the answer
    ./trumpet sound medium 12 -o solo.wav

Without `-o`, a command prints what it makes. With it, a file that's already there is replaced. A hard
puzzle usually takes a second or two to compose, and now and then fifteen. The exit code is 2 for a
wrong command line, a refused mark or a breath that can't be given, and 1 if something can't be saved
or standard input fails.

## Starting with one breath given

To show a newcomer what a finished breath looks like, add `--given BREATH` to `puzzle` or `steps`.
Spell the breath as in a mark, in either case. `puzzle medium 7 --given 3rd` draws that breath's
route in its small horn, labels it `3rd: ABDFHKNM to hole J`, and says so in the caption. It's the
same puzzle, so the usual answer sheet fits. `steps` then starts from that breath:

    $ ./trumpet steps medium 7 --given 3rd
    No. 7 · medium · Ram's horn · 3rd breath given

    Given: the 3rd breath goes ABDFHKNM to hole J.

     1. To melt A's 6 layers, the 1st, 2nd, 4th, 5th and 6th breaths must cross it.

The steps go on as `hint` would from that one settled mark, and end by listing every breath. A breath
that can't be given, such as `third`, or `7th` in a puzzle of six notes, is refused, and nothing is
printed or saved.

A given breath may leave an easier puzzle. Then the caption says which grade is left, on the sheet
and in `steps`. Its first grade is still the one that finds the answer sheet:

    No. 7 · hard · Trumpet · easy with the 5th breath given

## Hints

Write your pencil marks in a file, one on a line, in any order and in either case:

    2nd: crosses ABE
    2nd: misses CF
    5th: ABDC to hole F
    1st: not ABDGJLPQS to the bell

The third form settles a route, and the fourth strikes one. `hint` points out your first mistaken
line, or says `Solved.` once you've settled every breath, or else gives one step and the marks to
paste in. It refuses a line that it can't read, or that names a breath or chamber the puzzle lacks.
Here's a short round:

    $ cat marks.txt
    2nd: crosses ABG
    5th: ABDC to hole F
    6th: A to hole B
    $ ./trumpet hint medium 7 < marks.txt
    Line 1 is wrong about G.

Change that G to E, and ask again:

    $ ./trumpet hint medium 7 < marks.txt
    To melt A's 6 layers, the 1st, 3rd and 4th breaths must cross it.
    1st: crosses A
    3rd: crosses A
    4th: crosses A

Paste those three marks into the file, and go on:

    $ ./trumpet hint medium 7 < marks.txt
    To melt B's 5 layers, the 1st, 3rd and 4th breaths must cross it.
    1st: crosses B
    3rd: crosses B
    4th: crosses B

## How sure it is

### Proved
- The table's deductions never rule out a solution, so none of them is a guess in disguise.
- A composed tune has the table's number of notes, of 1 to 13 chambers each. Each note is higher than
  the one two before it, and the last is the highest. A note that crosses more chambers is lower.
- For each grade, a finished book chooses as many puzzles as you asked for, and no two are the same.
  Each is the puzzle that its number gives alone, and a number is skipped only if it repeats one of them.
- A hint blames the first of your marks that's mistaken, and never a right one. It says `Solved.`
  exactly when all are right and every breath is settled.
- A given breath's route is the one in the answer, including its way out.

### Checked as the program runs
These checks are proved correct, and run on every puzzle, given breath and hinted step. If one
failed, the program would stop rather than show you that puzzle or hint. That they always pass is
only tested.

- The answer obeys the rules, and there's no other solution, not even another order of chambers or
  another way out.
- You never have to guess. Each step follows from the sheet, any given breath or marks of yours, and
  the steps before it. A step that lists a breath's routes lists all that are left, and a hard step
  names a chamber where each of them conflicts with the struck one. A puzzle's steps leave each breath
  just its route in the answer.
- The grade is right, and so is the grade that a given breath leaves, which is never harder. No step
  is harder than it, and the table's easier deductions can't finish in any order, though a person may
  see a shortcut that isn't among them.
- A hinted step is no harder than the puzzle's grade. It gives at least one mark, and each is right
  and new to you.

### Only tested
Nothing above covers reading your command and your marks, or any drawing, wording, sound or saving.
Nor does it cover which hexagons touch, or the worked example, which is made by hand. Most of the
tests for these use the 53 puzzles that test/printed.txt pins, in every grade and shape of horn.

- **Puzzles.** Composing comes to an end, and a number keeps its puzzle. A horn starts with no holes,
  and no two breaths cross the same chambers in the same order.
- **Sheets.** Tests read the SVG back, and find the horn, notes, routes, washes and caption that were
  checked. A puzzle sheet gives nothing away, and a given breath changes just the caption and its own
  small horn. The tests don't render a sheet, so they don't see its curves or the watercolor's grain.
- **Legibility.** Numbers, walls and a given route stand out in gray, and each note is at least 1 mm
  clear of its number. The painting stays in its place, and no words overlap or leave the page in
  DejaVu, which is a wide font. No lettering is under 7 points, which is also checked as it's drawn.
- **Steps and hints.** `steps` prints every step, in order, and each names the right breaths, chambers
  and routes. A hint gives its own step's marks, or the right reason for a mistake. From no marks, or
  a given breath, the hints go through `steps` in order, and from any right marks they reach `Solved.`
- **Books and sound.** A book saves and shows just the puzzles that it chose, names those that it left
  out, and refuses a count above 1000. The sound has the staff's pitches.

To run the proofs and the tests, use `stet prove` and `stet test --scripts`.

## Where things are

The modules are in src/, with their tests beside them. NOTES.md has the rules that a change must keep.

- **The puzzle** is in horn and rules, where `solves` defines a solution. routes and uniqueness check
  that there's only one.
- **Composing** is in composer, which grows a draft backward from the last note, inside one of the molds.
- **Solving** is in solver, which uses notebook, atlas and chambers.
- **The steps' checks** start from deductions, where `follows` spells out the table, and soundness
  proves it safe. referee checks that the solver's steps follow, and grading that easier ones wouldn't
  do. They use none of the solver's reasoning, on purpose.
- **Hints** start from marks, which pencil reads and mistakes judges by `is_right`. Then hints asks the
  solver for a step.
- **A given breath** is picked by head_start, which hands it to the solver and its checks as a premise.
- **Words** are in notation, which spells breaths and marks, in captions, and in sentences, which
  explains a step or a mistake. replies puts together what `steps` and `hint` print.
- **Pictures** are in sheets, which places horn_art, staff and watercolor by layout. They all draw
  with pen, and example has the worked example.
- **The commands** are in main. sound plays a solo, and book saves a folder, for which selection
  leaves out the puzzles that `are_same`, in sameness, calls repeats.
- **The tests' helpers** are in helpers.tests and sheet_helpers.tests, and paper.tests, reading.tests
  and typeface.tests read a sheet back. The scripts in test/ try the built program, and
  test/walkthroughs has what `steps` should print.
