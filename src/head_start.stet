// Starts a player off with one breath of the answer.
import ./composer { Composition }
import ./deductions { is_left, works_out_from }
import ./pencil { Mark, read_turn }
import ./referee { needs_no_guess }
import ./rules { Breath, solves }
import ./solver { Step, solve }
import ./soundness { given_breath_is_safe }
import ./wording { ordinal }

pub data HeadStart { turn: Int, breath: Breath }

pub data NoSuchBreath { name: Text, note_count: Size }

pub NoSuchBreath is Shown {
  fn text(self) -> LogLine {
    "can't give {@name}: this puzzle's breaths are written 1st to {ordinal(@note_count - 1)}"
  }
}

// The breath's name is spelled as in a mark, such as "3rd".
pub fn give(piece: Composition, name: Str) -> HeadStart {
  claim if succeeds { piece.answer.get(result.turn) == result.breath }

  turn = read_turn(piece.puzzle, name.trim().lower_ascii()) catch _ {
    fail NoSuchBreath { name, note_count: piece.puzzle.notes.size }
  }

  HeadStart { turn, breath: piece.answer[turn] }
}

// The given breath, as a settled mark, and then the deductions that finish the puzzle from there.
pub fn steps_from(piece: Composition, start: HeadStart) -> List<Step> {
  claim result is [:given(mark), ..]
    and mark.turn == start.turn
    and mark.finding == :settled(start.breath)
  claim works_out_from(piece.puzzle, result, piece.grade, given_count: 1)

  // The one route that each breath is left with is the one on the answer sheet.
  claim if solves(piece.puzzle, piece.answer) and piece.answer.get(start.turn) == start.breath {
    every turn, breath in piece.answer { is_left(piece.puzzle, result, turn, breath) }
  }

  settled = Step.given(Mark { turn: start.turn, finding: :settled(start.breath) })
  steps = solve(piece.puzzle, piece.grade, [settled]).steps
  if not needs_no_guess(piece.puzzle, steps, piece.grade, given_count: 1) {
    panic("the solver made a leap from the given breath")
  }

  proof {
    if solves(piece.puzzle, piece.answer) and piece.answer.get(start.turn) == start.breath {
      given_breath_is_safe(piece.puzzle, steps, piece.answer)
    }
  }

  steps
}
