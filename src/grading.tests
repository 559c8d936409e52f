import ./head_start { HeadStart }
import ./helpers { each_piece }

test "accepts a printed puzzle's grade, and refuses a harder one" {
  piece = each_piece()
  expect needs_its_grade(piece.puzzle, piece.steps, piece.grade)
  for harder in Grade.all[Int(piece.grade) + 1..] {
    expect not needs_its_grade(piece.puzzle, piece.steps, harder)
  }
}

// A solver that overlooked an easier step would take its harder one too soon, like this.
test "refuses a grade that comes from taking a harder step while an easier one is left" {
  piece = each_piece()
  first = piece.steps.find_where(step => step.grade() == piece.grade) else panic("no such step")
  if piece.grade is :easy { return }

  for taken in 0..first {
    expect not needs_its_grade(
      piece.puzzle,
      piece.steps[..taken] + [piece.steps[first]],
      piece.grade,
    )
  }
}

test "from a given breath, refuses any grade that's harder than the one that's left" {
  set_time_limit(120s)
  piece = each_piece()
  start = HeadStart(piece, each(0..piece.answer.size))

  // The whole puzzle's steps still follow, but their hardest may no longer be needed.
  steps = each(start.steps, piece.steps)
  for harder in Grade.all[Int(start.grade) + 1..] {
    expect not needs_its_grade(piece.puzzle, steps, harder, start.given.premises())
  }
}
