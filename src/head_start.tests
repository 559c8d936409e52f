import ./helpers { each_piece }
import ./referee { routes_left }

test "from any one breath, the steps leave each breath just its route in the answer" {
  set_time_limit(120s)
  piece = each_piece()
  turn = each(0..piece.answer.size)
  steps = HeadStart(piece, turn).steps
  for other, breath in piece.answer { expect routes_left(piece.puzzle, steps, other) == [breath] }
}
