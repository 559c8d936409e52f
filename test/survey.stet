// Composes puzzles in every mold, and checks each against the rules in
// NOTES.md. `compose` itself stops at one that has a second solution.
import cores
import /src/composer { Composition, compose }
import /src/sheets
import /src/solver { Grade, solve }

table how_many(grade: Grade) -> Int {
  :easy   => 30
  :medium => 12
  :hard   => 3
}

fn fault(piece: Composition) -> Str? {
  (puzzle, notes) = (piece.puzzle, piece.puzzle.notes)
  if puzzle.thickness.has(0) { return "the horn starts with a hole" }

  for limit in Grade.all {
    is_solved = solve(puzzle, limit).answer == piece.answer
    if is_solved != (Int(limit) >= Int(piece.grade)) { return "it has the wrong grade" }
  }

  for turn in 2..notes.size {
    if notes[turn] >= notes[turn - 2] { return "the tune doesn't climb" }
  }

  if notes[notes.size - 1] >= notes[notes.size - 2] { return "the last note isn't the highest" }
  if notes.any(note => note > 13) { return "a note is below middle C" }
  if (sheets.puzzle_sheet_of(piece) + sheets.answer_sheet_of(piece)).contains("NaN") {
    return "a sheet has a point that's nowhere"
  }

  none
}

fn main() -> u8 {
  var exit_code: u8 = 0
  for grade in Grade.all {
    numbers = List.filled_by(how_many(grade), i => i + 1)
    for piece in cores.map(numbers, number => compose(grade, number)) {
      if fault(piece) is some(why) {
        Console.print("{grade} {piece.number}: {why}")
        exit_code = 1
      }
    }
  }

  exit_code
}
