// Composes every puzzle in printed.txt, which has some in every mold, so that the checks in
// `compose` run on each. It also checks that each is the one that was printed, starts with no hole,
// has no two breaths alike, has its grade and a climbing tune, and can be drawn.
import cores
import /src/composer { compose }
import /src/sheets
import /src/solver { Grade, solve }
import ./printed { Printed, all_printed }

fn fault(card: Printed) -> Text? {
  piece = compose(card.grade, card.number)
  if not card.matches(piece) { return "it isn't the puzzle that was printed" }

  (puzzle, notes) = (piece.puzzle, piece.puzzle.notes)
  if puzzle.thickness.has(0) { return "the horn starts with a hole" }
  if Set.of(piece.answer.map(breath => breath.chambers)).size < notes.size {
    return "two breaths cross the same chambers in the same order"
  }

  for limit in Grade.all {
    is_solved = solve(puzzle, limit).answer == piece.answer
    if is_solved != (Int(limit) >= Int(piece.grade)) { return "it has the wrong grade" }
  }

  for turn in 2..notes.size {
    if notes[turn] >= notes[turn - 2] { return "the tune doesn't climb" }
  }

  if notes[notes.size - 1] >= notes[notes.size - 2] { return "the last note isn't the highest" }
  if notes.any(note => note > 13) { return "a note is below middle C" }
  if (sheets.puzzle_sheet_of(piece) + sheets.answer_sheet_of(piece)).contains("NaN") {
    return "a sheet has a point that's nowhere"
  }

  none
}

fn main() -> u8 {
  cards = all_printed()
  var exit_code: u8 = 0
  for at, found in cores.map(cards, card => fault(card)) {
    why = found else continue
    Console.print("{cards[at].grade} {cards[at].number}: {why}")
    exit_code = 1
  }

  exit_code
}
