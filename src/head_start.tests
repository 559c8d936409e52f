import ./helpers { each_piece }
import ./referee { routes_left }

test "from any one breath, the steps leave each breath just its route in the answer" {
  set_time_limit(120s)
  piece = each_piece()
  turn = each(0..piece.answer.size)
  start = HeadStart(piece, turn)
  known = start.given.premises() + start.steps
  for other, breath in piece.answer { expect routes_left(piece.puzzle, known, other) == [breath] }
}
