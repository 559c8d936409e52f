// Starts a player off with one breath of the answer.
import ./composer { Composition }
import ./deductions { is_left, works_out }
import ./grading { needs_its_grade }
import ./marks { Mark }
import ./notation { ordinal }
import ./pencil { read_turn }
import ./referee { needs_no_guess }
import ./rules { Breath, solves }
import ./solver { Grade, Step, solve }
import ./soundness { given_breath_is_safe }

// All that a puzzle sheet may show of the answer.
pub data GivenBreath { turn: Int, breath: Breath }

// To the solver and its checks, it's one settled mark.
pub fn GivenBreath.premises(self) -> List<Step> {
  claim result is [:marked(mark)] and mark.turn == @turn and mark.finding == :settled(@breath)

  [:marked(Mark { turn: @turn, finding: :settled(@breath) })]
}

// Only this module can make one, so its grade and steps have always been checked.
pub type HeadStart {
  pub readonly given: GivenBreath,
  // The grade of the puzzle that's left, and the deductions that finish it.
  pub readonly grade: Grade,
  pub readonly steps: List<Step>,
}

pub data NoSuchBreath { name: Text, note_count: Size }

pub NoSuchBreath is Shown {
  fn text(self) -> LogLine {
    "can't give {@name}: this puzzle's breaths are written 1st to {ordinal(@note_count - 1)}"
  }
}

// The breath's name is spelled as in a mark, such as "3rd".
pub fn give(piece: Composition, name: Str) -> HeadStart {
  claim if succeeds { piece.answer.get(result.given.turn) == result.given.breath }

  turn = read_turn(piece.puzzle, name.trim().lower_ascii()) catch _ {
    fail NoSuchBreath { name, note_count: piece.puzzle.notes.size }
  }

  HeadStart(piece, turn)
}

pub fn HeadStart.new(piece: Composition, turn: Int) -> HeadStart {
  require 0 <= turn < piece.answer.size
  claim result.given.turn == turn and result.given.breath == piece.answer[turn]

  // No step is harder than the grade that's left, and no easier steps finish from the same breath.
  claim Int(result.grade) <= Int(piece.grade)
  claim works_out(piece.puzzle, result.steps, result.grade, result.given.premises())
  claim every easier: Grade {
    every other: List<Step> {
      if Int(easier) < Int(result.grade) {
        not works_out(piece.puzzle, other, easier, result.given.premises())
      }
    }
  }

  // The one route that each breath is left with is the one on the answer sheet.
  claim if solves(piece.puzzle, piece.answer) {
    every at, breath in piece.answer {
      is_left(piece.puzzle, result.given.premises() + result.steps, at, breath)
    }
  }

  given = GivenBreath { turn, breath: piece.answer[turn] }
  premises = given.premises()
  attempt = solve(piece.puzzle, piece.grade, premises)
  (steps, grade) = (attempt.steps, attempt.grade())
  if Int(grade) > Int(piece.grade) or not needs_no_guess(piece.puzzle, steps, grade, premises) {
    panic("the solver made a leap from the given breath")
  }

  if not needs_its_grade(piece.puzzle, steps, grade, premises) {
    panic("the solver missed an easier step from the given breath")
  }

  proof {
    if solves(piece.puzzle, piece.answer) {
      given_breath_is_safe(piece.puzzle, premises, steps, piece.answer)
    }
  }

  HeadStart { given, grade, steps }
}
