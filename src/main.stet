import cli
import io
import ./composer { Composition, Number, compose }
import ./sheets
import ./solver { Grade }
import ./sound
import ./wording

// Makes printable logic puzzles about a solo that melts an ice trumpet. GRADE is easy, medium or
// hard, NUMBER is any number from 1 up, and the same two always give the same puzzle.
type Command =
  | example(Output)                               // draw the rules and a worked example, as SVG
  | puzzle(grade: Grade, number: Number, Output)  // draw a puzzle sheet, as SVG
  | answer(grade: Grade, number: Number, Output)  // paint its answer sheet, as SVG
  | steps(grade: Grade, number: Number, Output)   // explain how to solve it, step by step
  | sound(grade: Grade, number: Number, Output)   // play its solo, as WAV

data Output {
  out: cli.File?,  // save it there, in place of printing it
}

Command is cli.Cli
Output is cli.Cli { out as "-o --out" }

fn run(command: Command) {
  match command {
    :example(output) => deliver(output, sheets.example_sheet())
    :puzzle(grade, number, output) => deliver(output, puzzle_sheet(compose(grade, number)))
    :answer(grade, number, output) => deliver(output, answer_sheet(compose(grade, number)))
    :steps(grade, number, output) => deliver(output, wording.walkthrough(compose(grade, number)))
    :sound(grade, number, output) =>
      deliver(output, sound.record(compose(grade, number).puzzle.notes))
  }
}

fn puzzle_sheet(piece: Composition) -> Text {
  sheets.puzzle_sheet(wording.caption(piece), piece.puzzle)
}

fn answer_sheet(piece: Composition) -> Text {
  sheets.answer_sheet(wording.caption(piece), piece.puzzle, piece.answer, seed: piece.number)
}

fn deliver(output: Output, contents: [u8]) {
  io.save_or_print(output.out?.path(), add => add(contents))
}

fn main() -> u8 {
  command = cli.read<Command>("trumpet") catch e { return cli.report(e) }
  run(command) catch e { return io.report(1, "trumpet: {e}") }
  0
}
