# Solo for Melting Trumpet

Printable logic puzzles in which you trace each breath of a solo through a trumpet of ice. Each note
says how many chambers its breath crossed, and each of those loses a layer. Breath leaves by the
bell, or by a chamber that has worn through, and the final note uses up the last ice. The answer
sheet paints the breaths as a watercolor.

## Running it

Build it with `stet build -o trumpet`. Then:

    ./trumpet book winter                     # three puzzles of each grade, with all that's below
    ./trumpet book spring --from 4 --each 2
    ./trumpet example -o example.svg          # the rules and a worked example: start here
    ./trumpet puzzle medium 12 -o puzzle.svg
    ./trumpet answer medium 12 -o answer.svg
    ./trumpet steps medium 12                 # the reasoning, a line at a time, if you're stuck
    ./trumpet sound medium 12 -o solo.wav

Open winter/book.html in a browser to print the whole book, answers last. Sheets are A4. Without
`-o`, a command prints what it makes, and a file that's already there is replaced. A hard puzzle
usually takes a second or two to compose, and now and then fifteen. The exit code is 2 for a wrong
command line, and 1 if something can't be saved.

| Grade | Notes | The hardest deduction that it needs |
|-|-|-|
| easy | 5 | A chamber is too far for a note, a chamber's layers are all accounted for, or a breath has one route left |
| medium | 6 | A breath's last two or three routes agree on a chamber, or a squeak shows when a hole was made |
| hard | 7 | A route leaves no way for another breath, where each has at most four routes left |

## How sure it is

**Checked for every puzzle, by a check that's proved.** The answer obeys the rules, and there's no
other solution, not even another order of chambers or another way out. A search tries every way to
play the puzzle, and it's proved to miss none. If it found a second solution, the program would stop
and draw nothing for that puzzle. The rules are `solves` in src/rules.stet. Which hexagons touch,
which the rules take as given, is only tested.

**Checked for every puzzle, by code that's only tested.** The solver reaches the answer without
guessing, and its hardest step is of the puzzle's grade. Its steps are tested against every solution
that a slow, plain search finds. A grade is measured by the deductions in the table, and a person
may see a shortcut that isn't among them.

**Only tested.** Composing comes to an end, the tune climbs, and a number gives the same puzzle
each time. The sheets show the puzzle that was checked, their numbers stand out in gray, and the
sound has the staff's pitches. No lettering is under 7 points, which is checked as it's drawn.

## Where things are

- **The puzzle:** horn, rules, and the proved check in routes and uniqueness.
- **Solving:** solver, with notebook, atlas and chambers. wording explains its steps.
- **Composing:** composer grows a draft backward from the last note, inside one of the molds.
- **Output:** sheets lays out horn_art, staff and watercolor, which draw with pen. The rest are
  example, sound and book.
