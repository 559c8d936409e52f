// Saves a set of puzzles in a folder, with a page that prints them all in order.
import cores
import io
import markup
import ./composer { Number, compose }
import ./rules { Puzzle }
import ./sameness { are_same }
import ./sheets
import ./solver { Grade }
import ./sound
import ./wording

pub type Count = Int where it >= 1

// How many puzzles are handed to the processor's cores at a time.
const batch_size = 16

// The page is saved last, so it never names a sheet that isn't there.
pub fn save_book(folder: Path, first: Number, count: Count) {
  io.make_folders(folder)
  io.save("{folder}/example.svg", sheets.example_sheet())

  var names = List<Text>()
  for grade in Grade.all {
    names += save_grade(folder, grade, first, count).map(entry => name_of(grade, entry.number))
  }

  io.save(
    "{folder}/book.html",
    print_page(["example"] + names + names.map(name => "{name}-answer")),
  )
}

data Entry { number: Number, puzzle: Puzzle }

spec fn are_all_different(entries: [Entry]) -> Bool {
  every at, entry in entries {
    every earlier in entries[..at] { not are_same(earlier.puzzle, entry.puzzle) }
  }
}

// Returns the puzzles that it saved.
fn save_grade(folder: Path, grade: Grade, first: Number, count: Count) -> List<Entry> {
  claim if succeeds { result.size == count }
  claim if succeeds { are_all_different(result) }

  var entries = List<Entry>()
  while entries.size < count {
    done = entries.size
    numbers = List.filled_by(min(batch_size, count - done), i => first + done + i)
    entries += cores.map(numbers, number => save_puzzle(folder, grade, number))
  }

  entries
}

// A puzzle's files all begin with this.
fn name_of(grade: Grade, number: Number) -> Text { "{grade}-{number}" }

fn save_puzzle(folder: Path, grade: Grade, number: Number) -> Entry {
  piece = compose(grade, number)
  name = name_of(grade, number)
  io.save("{folder}/{name}.svg", sheets.puzzle_sheet_of(piece))
  io.save("{folder}/{name}-answer.svg", sheets.answer_sheet_of(piece))
  io.save("{folder}/{name}-steps.txt", wording.walkthrough(piece))
  io.save("{folder}/{name}.wav", sound.record(piece.puzzle.notes))
  Entry { number, puzzle: piece.puzzle }
}

const style: Html = embed "book_style.html"

fn print_page(names: [Text]) -> Text {
  var pictures = List<Html>()
  for name in names { pictures.push("<img src='./{name}.svg' alt='{name}'>\n") }

  page: Html =
    "<!doctype html><meta charset='utf-8'><title>{sheets.title}</title>\n{style}\n{pictures}"
  page.into_text()
}
