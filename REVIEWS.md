# Reviews

## 2027-01-07, at 6381187

**No bug found.**

### What I tried
I used the built program, and a checker of my own that knows a puzzle only from its SVG.

- **Puzzles.** In `book b --from 2001 --each 300`, all 900 have one solution by brute force, and it's
  the one on the answer sheet. Each printed step follows from those before it, and the hardest has
  the caption's grade. No two are the same, and the five left-out numbers that I compared are repeats.
- **A given breath.** For 359 of them, with a random breath given, the large horn, notes and label
  are right, and the steps follow and finish. Another 1,527 runs of `steps --given`, on random
  numbers up to 19 digits, all succeeded. The slowest took 18 seconds, with every core busy.
- **Hints.** 1,292 hints from scattered right marks, with up to thousands of struck routes, all
  followed and gave just their step's new marks. Each whole round ended at `Solved.`
- **Odd input.** Misspelled, empty and unprintable breaths, CRLF, a byte-order mark, 100,000 lines of
  marks, the largest number, and the answer from `steps` piped into `hint`.
- **Files.** A link, a full disk, a folder in a file's place, a refusal over an existing file, two
  books into one folder at once, and a book killed partway and run again.
- **Eye and ear.** In Chromium I looked at the example, two answers, 36 large horns, and ten given
  routes in gray. A book of three prints on seven pages. I measured the pitches of three solos.

### For the owner to decide
README.md or NOTES.md names each of these, so none is a bug. But a player could mind them.

1. **A given breath can take away what made a puzzle hard, and the caption still says `hard`.**
   `steps hard 7 --given 5th` has only easy steps. Of 763 runs on hard puzzles with a random breath
   given, 319 had no hard step left, and 64 of those had only easy ones. Should the caption or the
   command say so?
2. **Separate books may share a puzzle, even if their numbers don't overlap.** Easy 8537 and 8538
   are the same, and 19 of easy 2001 to 2319 repeat an earlier one in that range. So someone who
   gets a second volume may meet a puzzle again. Should a book be able to leave out another's?
