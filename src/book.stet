// Saves a set of puzzles in a folder, with a page that prints them all in order.
import cores
import io
import markup
import ./composer { Composition, Number, compose }
import ./replies
import ./rules { Puzzle }
import ./sameness { are_same }
import ./selection { Count, Entry, Selection, are_all_different }
import ./sheets
import ./solver { Grade }
import ./sound

// How many puzzles are handed to the processor's cores at a time.
const batch_size = 16

// The page is saved last, so it never names a sheet that isn't there.
pub fn save_book(folder: Path, first: Number, count: Count) {
  io.make_folders(folder)
  io.save("{folder}/example.svg", sheets.example_sheet())

  var names = List<Text>()
  for grade in Grade.all {
    names += save_grade(folder, grade, first, count).map(entry => name_of(grade, entry.number))
  }

  io.save(
    "{folder}/book.html",
    print_page(["example"] + names + names.map(name => "{name}-answer")),
  )
}

spec fn covers(entries: [Entry], number: Int, puzzle: Puzzle) -> Bool {
  any entry in entries { entry.number == number or are_same(entry.puzzle, puzzle) }
}

// Returns the puzzles that it saved, and prints which numbers it left out.
fn save_grade(folder: Path, grade: Grade, first: Number, count: Count) -> List<Entry> {
  claim if succeeds { result.size == count }
  claim if succeeds { are_all_different(result) }
  claim if succeeds {
    every entry in result { entry.puzzle == compose(grade, entry.number).puzzle }
  }

  // No number is skipped, unless the book has its puzzle.
  claim if succeeds {
    every later in result {
      every number in first..later.number { covers(result, number, compose(grade, number).puzzle) }
    }
  }

  var chosen = Selection(first, count)
  while chosen.missing > 0 {
    invariant chosen.entries.size + chosen.missing == count
    invariant every entry in chosen.entries {
      entry.number <= chosen.last and entry.puzzle == compose(grade, entry.number).puzzle
    }

    invariant every number in first..=chosen.last {
      covers(chosen.entries, number, compose(grade, number).puzzle)
    }

    var kept = List<Composition>()
    for piece in cores.map(chosen.upcoming(batch_size), number => compose(grade, number)) {
      if chosen.consider(piece) is some(original) {
        io.write_stdout("{grade} {piece.number} repeats {grade} {original}, so it's left out.\n")
      } else {
        kept.push(piece)
      }
    }

    _ = cores.map(kept, piece => save_puzzle(folder, piece))
  }

  has_gaps = chosen.last - first >= count
  if has_gaps { io.write_stdout("{grade} ends at {chosen.last}.\n") }
  chosen.entries
}

// A puzzle's files all begin with this.
fn name_of(grade: Grade, number: Number) -> Text { "{grade}-{number}" }

fn save_puzzle(folder: Path, piece: Composition) {
  name = name_of(piece.grade, piece.number)
  io.save("{folder}/{name}.svg", sheets.puzzle_sheet_of(piece))
  io.save("{folder}/{name}-answer.svg", sheets.answer_sheet_of(piece))
  io.save("{folder}/{name}-steps.txt", replies.walkthrough(piece))
  io.save("{folder}/{name}.wav", sound.record(piece.puzzle.notes))
}

const style: Html = embed "book_style.html"

fn print_page(names: [Text]) -> Text {
  var pictures = List<Html>()
  for name in names { pictures.push("<img src='./{name}.svg' alt='{name}'>\n") }

  page: Html =
    "<!doctype html><meta charset='utf-8'><title>{sheets.title}</title>\n{style}\n{pictures}"
  page.into_text()
}
