// Saves a set of puzzles in a folder, with a page that prints them all in order.
import cores
import io
import markup
import ./composer { Number, compose }
import ./sheets
import ./solver { Grade }
import ./sound
import ./wording

// How many puzzles are handed to the processor's cores at a time.
const batch_size = 16

// The page is saved last, so it never names a sheet that isn't there.
pub fn save_book(folder: Path, first: Number, count: Int) {
  io.make_folders(folder)
  io.save("{folder}/example.svg", sheets.example_sheet())

  var names = List<Text>()
  for grade in Grade.all {
    for done in 0..count by batch_size {
      numbers = List.filled_by(min(batch_size, count - done), i => first + done + i)
      names += cores.map(numbers, number => save_puzzle(folder, grade, number))
    }
  }

  io.save(
    "{folder}/book.html",
    print_page(["example"] + names + names.map(name => "{name}-answer")),
  )
}

// Returns the name that its files begin with.
fn save_puzzle(folder: Path, grade: Grade, number: Number) -> Text {
  piece = compose(grade, number)
  name = "{grade}-{number}"
  io.save("{folder}/{name}.svg", sheets.puzzle_sheet_of(piece))
  io.save("{folder}/{name}-answer.svg", sheets.answer_sheet_of(piece))
  io.save("{folder}/{name}-steps.txt", wording.walkthrough(piece))
  io.save("{folder}/{name}.wav", sound.record(piece.puzzle.notes))
  name
}

const style: Html = embed "book_style.html"

fn print_page(names: [Text]) -> Text {
  var pictures = List<Html>()
  for name in names { pictures.push("<img src='./{name}.svg' alt='{name}'>\n") }

  page: Html =
    "<!doctype html><meta charset='utf-8'><title>{sheets.title}</title>\n{style}\n{pictures}"
  page.into_text()
}
