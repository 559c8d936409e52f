// Starts a player off with one breath of the answer.
import ./composer { Composition }
import ./deductions { works_out_from }
import ./pencil { Mark }
import ./referee { needs_no_guess }
import ./rules { Breath }
import ./solver { Step, solve }

pub data HeadStart { turn: Int, breath: Breath }

// The given breath, as a settled mark, and then the deductions that finish the puzzle from there.
pub fn steps_from(piece: Composition, start: HeadStart) -> List<Step> {
  claim result is [:given(mark), ..]
    and mark.turn == start.turn
    and mark.finding == :settled(start.breath)
  claim works_out_from(piece.puzzle, result, piece.grade, given_count: 1)

  settled = Step.given(Mark { turn: start.turn, finding: :settled(start.breath) })
  steps = solve(piece.puzzle, piece.grade, [settled]).steps
  if not needs_no_guess(piece.puzzle, steps, piece.grade, given_count: 1) {
    panic("the solver made a leap from the given breath")
  }

  steps
}
