import /test/printed { all_printed, printed }
import ./helpers { every_solution, solo }

test "a puzzle is solved by deductions of its grade, and not by easier ones" {
  set_time_limit(300s)
  grade = each(Grade.all)
  piece = compose(grade, each(1, 2))
  expect printed(grade, piece.number).matches(piece)
  expect piece.puzzle.is_solved_by(piece.answer)
  expect piece.puzzle.thickness.all(layers => layers >= 1)
  expect piece.answer[0].exit is :bell

  for limit in Grade.all {
    expect solve(piece.puzzle, limit).answer
      == if Int(limit) >= Int(grade) { some(piece.answer) } else { none }
  }

  notes = piece.puzzle.notes
  for turn in 2..notes.size { expect notes[turn] < notes[turn - 2] }
  expect notes[notes.size - 1] < notes[notes.size - 2]
}

test "the slow model finds the answer, and no other" {
  piece = compose(:easy, each(4..=7))
  expect every_solution(piece.puzzle) == [piece.answer]
}

// Sheets that are already printed depend on this.
test "a number always gives the same puzzle" {
  expect compose(:easy, 1).answer == solo("ABCEFJLN-bell ABCEGHKMP-bell ABCEFJL-N ABCED-F ABC-E")
}

test "the printed puzzles cover every mold of every grade, and the largest number" {
  grade = each(Grade.all)
  cards = all_printed().filter(card => card.grade == grade)
  expect molds_for(grade).all(mold => cards.count(card => card.horn_name == mold.name) >= 2)
  expect cards.any(card => card.number == Int.max_value())
}
