import /test/printed { printed }
import ./head_start { give }
import ./helpers { each_piece, marked, piece_of }
import ./notation { write_settled }
import ./paper { Paper }
import ./replies
import ./sheet_helpers { each_head_start }
import ./sheets { puzzle_sheet_of }
import ./solver { Grade, solve }

test "a puzzle's caption has its number, its grade and its horn's name" {
  piece = each_piece()
  expect Paper(puzzle_sheet_of(piece)).labels[1].words
    == "No. {piece.number} · {piece.grade} · {piece.horn_name}"
}

test "a caption says which grade is left, where the given breath leaves an easier puzzle" {
  (grade, name, caption) = each(
    (Grade.hard, "5th", "No. 7 · hard · Trumpet · easy with the 5th breath given"),
    (Grade.hard, "6th", "No. 7 · hard · Trumpet · medium with the 6th breath given"),
    (Grade.hard, "3rd", "No. 7 · hard · Trumpet · 3rd breath given"),
    (Grade.medium, "4th", "No. 7 · medium · Ram's horn · easy with the 4th breath given"),
    (Grade.medium, "3rd", "No. 7 · medium · Ram's horn · 3rd breath given"),
  )
  piece = piece_of(printed(grade, 7))
  start = give(piece, name)
  expect Paper(puzzle_sheet_of(piece, start)).labels[1].words == caption
  expect replies.walkthrough(piece, start).lines()[0] == caption
}

test "a caption's last grade is the easiest that finishes the puzzle from what's on its sheet" {
  set_time_limit(120s)
  (piece, start) = each_head_start()
  caption = Paper(puzzle_sheet_of(piece, start)).labels[1].words
  grades = caption.words().filter_map(name => Grade.from_name(name))
  mark = marked(piece.puzzle, write_settled(start.given.turn, piece.answer[start.given.turn]))
  needed = Grade.all.first_where(limit => solve(piece.puzzle, limit, mark).answer == piece.answer)
  expect grades.first() == piece.grade and grades.last() == needed

  // The steps have the same caption, and the hardest of them is marked with that grade.
  text = replies.walkthrough(piece, start)
  expect text.lines()[0] == caption
  expect (Grade.all.last_where(grade => text.contains(". ({grade}) ")) else :easy) == needed
}
