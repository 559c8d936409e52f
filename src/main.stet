import cli
import io
import ./book { save_book }
import ./composer { Composition, Number, compose }
import ./head_start { HeadStart, NoSuchBreath, give }
import ./hints { hint_for }
import ./pencil { Refusal, read_marks }
import ./replies
import ./selection { Count, max_count }
import ./sheets
import ./solver { Grade }
import ./sound

// Makes printable logic puzzles about a solo that melts an ice trumpet. GRADE is easy, medium or
// hard, NUMBER is any number from 1 up, and the same two always give the same puzzle. To start
// with one breath finished, such as the 3rd, add --given BREATH to puzzle or steps.
type Command =
  // save the sheets, steps and sounds of up to 1000 puzzles of each grade
  | book(folder: cli.File, Contents)
  | example(Output)  // draw the rules and a worked example, as SVG
  | puzzle(grade: Grade, number: Number, Start, Output)  // draw a puzzle sheet, as SVG
  | answer(grade: Grade, number: Number, Output)  // paint its answer sheet, as SVG
  | steps(grade: Grade, number: Number, Start, Output)  // explain how to solve it, step by step
  | sound(grade: Grade, number: Number, Output)  // play its solo, as WAV
  | hint(grade: Grade, number: Number, Output)  // give one hint, from your marks on standard input

data Output {
  out: cli.File?,  // save it there, in place of printing it
}

data Start {
  given: Text?,  // start off with this breath's route, such as 3rd
}

data Contents {
  first: Number = 1,  // the number to start from
  count: Count = 3,   // how many different puzzles of each grade
} where count - 1 <= Int.max_value() - first, "the numbers would run past the largest"

Command is cli.Cli
Contents is cli.Cli { first as "--from", count as "--each" }
Output is cli.Cli { out as "-o --out" }
Start is cli.Cli { given as "--given BREATH" }

fn run(command: Command) {
  match command {
    :book(folder, contents) => save_book(folder.path(), contents.first, contents.count)
    :example(output) => deliver(output, sheets.example_sheet())
    :puzzle(grade, number, start, output) => {
      piece = compose(grade, number)
      deliver(output, sheets.puzzle_sheet_of(piece, start.head_start(piece)))
    }
    :answer(grade, number, output) =>
      deliver(output, sheets.answer_sheet_of(compose(grade, number)))
    :steps(grade, number, start, output) => {
      piece = compose(grade, number)
      deliver(output, replies.walkthrough(piece, start.head_start(piece)))
    }
    :sound(grade, number, output) =>
      deliver(output, sound.record(compose(grade, number).puzzle.notes))
    :hint(grade, number, output) => {
      piece = compose(grade, number)
      lines = read_marks(piece.puzzle, io.read_stdin())
      deliver(output, replies.write_hint(piece.puzzle, hint_for(piece, lines)))
    }
  }
}

fn Start.head_start(self, piece: Composition) -> HeadStart? { give(piece, try @given) }

fn deliver(output: Output, contents: [u8]) {
  io.save_or_print(output.out?.path(), add => add(contents))
}

// cli leaves the limit out of its message if the count is too large even for an Int.
fn with_limit(take error: cli.Error) -> cli.Error {
  is_bad_count = error.reason is :invalid and "{error.name}" == "--each"
  if is_bad_count { cli.invalid("trumpet", "--each must be 1 to {max_count}") } else { error }
}

fn main() -> u8 {
  command = cli.read<Command>("trumpet") catch e { return cli.report(with_limit(e)) }
  run(command) catch e {
    return io.report(if e is Refusal(_) | NoSuchBreath(_) { 2 } else { 1 }, "trumpet: {e}")
  }

  0
}
