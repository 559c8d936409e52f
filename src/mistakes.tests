import /test/printed { printed }
import ./helpers { each_piece, piece_of }
import ./pencil { read_marks }
import ./routes { routes_of_length }
import ./sentences { point_out }

// The answer to medium 7 is ABEJLPQTR-bell ABEJLPQS-bell ABDFHKNM-J ABEGMN-K ABDC-F A-B.
fn verdict(text: Str) -> Text {
  piece = piece_of(printed(:medium, 7))
  [line] = read_marks(piece.puzzle, text) else panic("not one mark")
  mistake = mistake_in(piece.puzzle, piece.answer, line.mark) else return "right"
  point_out(line.number, mistake)
}

test "a route that the sheet forbids gets its first reason, whether it's settled or struck" {
  (route, reason) = each(
    ("ABD to hole F", "doesn't fit a note of 4"),
    ("TTTTT to the bell", "doesn't fit a note of 4"),
    ("BDCF to hole H", "can't get from the mouthpiece to B"),
    ("ABCD to hole F", "can't get from B to C"),
    ("ABDK to hole A", "can't get from D to K"),
    ("ABDC to hole T", "can't get from C to T"),
    ("ABDC to the bell", "can't get from C to the bell"),
    ("ABAT to the bell", "comes back to A"),
    ("ABDA to hole B", "comes back to A"),  // D doesn't touch A either.
    ("ABDC to hole A", "comes back to A"),
    ("ABDC to hole C", "comes back to C"),
    ("ABDC to hole D", "comes back to D"),
  )
  expect verdict("5th: {each("", "not ")}{route}") == "Line 1 {reason}."
}

test "any other route is judged by the solution, down to its way out" {
  expect verdict("5th: ABDC to hole F") == "right"
  expect verdict("5th: not ABDC to hole F") == "Line 1 is wrong."

  // The 1st breath finds no holes, but each move of its route is possible.
  (turn, route) =
    each(("5th", "ABDG to hole F"), ("3rd", "ABDFHKNM to hole G"), ("1st", "ABDGJLPQT to hole R"))
  expect verdict("{turn}: {route}") == "Line 1 is wrong."
  expect verdict("{turn}: not {route}") == "right"
}

test "of all the routes for a note, only the answer may be settled, in just its order" {
  piece = each_piece()
  for turn, note in piece.puzzle.notes {
    accepted = routes_of_length(piece.puzzle.horn, note).filter(breath => {
      mistake_in(piece.puzzle, piece.answer, Mark { turn, finding: :settled(breath) }) is none
    })

    expect accepted == [piece.answer[turn]]
  }
}

test "a false `crosses` or `misses` gets its first wrong letter, in the player's order" {
  expect verdict("2nd: crosses ABGD") == "Line 1 is wrong about G."
  expect verdict("2nd: misses CSA") == "Line 1 is wrong about S."
  expect verdict("2nd: crosses SEA") == "right"
  expect verdict("5th: misses F") == "right"  // A breath doesn't cross its hole.
}
