# Reviews

## 2027-01-07, at 6381187

**No bug found.**

### What I tried
I used the built program, and a checker of my own that knows a puzzle only from its SVG.

- **Puzzles.** In `book b --from 2001 --each 300`, all 900 have one solution by brute force, and it's
  the one on the answer sheet. Each printed step follows from those before it, and the hardest has
  the caption's grade. No two are the same, and the five left-out numbers that I compared are repeats.
- **A given breath.** For 359 of them, with a random breath given, the large horn, notes and label
  are right, and the steps follow and finish. Another 1,527 runs of `steps --given`, on random
  numbers up to 19 digits, all succeeded. The slowest took 18 seconds, with every core busy.
- **Hints.** 1,292 hints from scattered right marks, with up to thousands of struck routes, all
  followed and gave just their step's new marks. Each whole round ended at `Solved.`
- **Odd input.** Misspelled, empty and unprintable breaths, CRLF, a byte-order mark, 100,000 lines of
  marks, the largest number, and the answer from `steps` piped into `hint`.
- **Files.** A link, a full disk, a folder in a file's place, a refusal over an existing file, two
  books into one folder at once, and a book killed partway and run again.
- **Eye and ear.** In Chromium I looked at the example, two answers, 36 large horns, and ten given
  routes in gray. A book of three prints on seven pages. I measured the pitches of three solos.

### For the owner to decide
README.md or NOTES.md names each of these, so none is a bug. But a player could mind them.

1. **A given breath can take away what made a puzzle hard, and the caption still says `hard`.**
   `steps hard 7 --given 5th` has only easy steps. Of 763 runs on hard puzzles with a random breath
   given, 319 had no hard step left, and 64 of those had only easy ones. Should the caption or the
   command say so?
2. **Separate books may share a puzzle, even if their numbers don't overlap.** Easy 8537 and 8538
   are the same, and 19 of easy 2001 to 2319 repeat an earlier one in that range. So someone who
   gets a second volume may meet a puzzle again. Should a book be able to leave out another's?

## 2027-01-07, at f500e1c

**No bug found.**

### What I tried
I used the built program, and looked where the review above didn't.

- **The low numbers.** `steps` succeeded for easy 1 to 5000, medium 1 to 2000 and hard 1 to 1200.
  None needed over 26 MB, and the slowest was hard 24, at 17 seconds.
- **Wrong marks.** For 1,500 sets of marks with a mistake among them, `hint` named the same line and
  reason as a judge of my own, which reads the horn from its SVG. They covered all seven messages.
- **Settled breaths.** Every subset of the breaths of 17 puzzles, 768 in all, got right marks about
  unsettled breaths only, or `Solved.` for the full set.
- **The worked example.** It has one solution by brute force, and its six steps hold.
- **Lettering.** On 421 sheets, 60 of them with a breath given, no words or numbers run into others,
  a wall, an arrow or the page's edge, as Chromium measures them in the Liberation fonts.
- **Sound.** Every note of 180 solos, at all 13 pitches, matches its place on the staff. None clips.
- **Books.** One made on a single core has the same bytes as the separate commands give. The default
  book prints on 19 pages of A4 or Letter, and the answer that I looked at in a PDF kept its painting.
- **Odd input.** Oddly written numbers and options, 30 folder names, links inside a book's folder,
  too few file handles, closed standard streams, and marks in UTF-16 or with no-break spaces. Each
  worked, or was refused with a message.

### For the owner to decide
An owner could fairly want each of these, so neither is a bug.

1. **A long book is slow to print.** Chromium, with no GPU, took 153 seconds to print
   `book b --each 20` to a PDF of 142 MB. The default book takes about 25 seconds and 25 MB. With the
   watercolor filter taken out of the sheets, the long one took 9 seconds and 15 MB. Is the paper's
   grain worth that in a long book?
2. **About one medium puzzle in a hundred may feel easy.** NOTES.md makes a squeak a medium step even
   with one route left. In 22 of medium 1 to 2000, that's the only kind of medium step. In medium 75,
   step 22 settles the 4th breath as `ABEKL to hole G`, and step 23, its one medium step, just adds
   that no later breath crosses G. Should those count as medium? Changing it would change which
   puzzle a number gives.
