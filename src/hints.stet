// Chooses one hint from a player's marks.
import ./composer { Composition }
import ./deductions {
  follows, is_allowed, must_cross, must_miss, says_crosses, says_misses, strikes,
}
import ./marks { Mark }
import ./mistakes { Mistake, is_right, mistake_in }
import ./notebook { Route }
import ./numbers { numbers_below }
import ./pencil { Line }
import ./referee { is_sound }
import ./rules { Puzzle, solves }
import ./solver { Step, step_after }

pub type Hint =
  | mistake(line_number: Int, Mistake)
  | solved
  // `known` has the player's marks, which the step rests on.
  | step(known: List<Step>, Step, additions: List<Mark>)

spec fn are_right(piece: Composition, lines: [Line]) -> Bool {
  every line in lines { is_right(piece.puzzle, piece.answer, line.mark) }
}

spec fn as_marked(lines: [Line]) -> [Step] { lines.map(line => Step.marked(line.mark)) }

// The mark says something that the player's lines don't, in any form.
spec fn is_news(lines: [Line], mark: Mark) -> Bool {
  known = as_marked(lines)
  (every line in lines { line.mark != mark }) and match mark.finding {
    :crosses(chambers) => any chamber in chambers { not must_cross(known, mark.turn, chamber) }
    :misses(chambers) => any chamber in chambers { not must_miss(known, mark.turn, chamber) }
    :settled(_) => true
    :struck(breath) => every step in known { not strikes(step, mark.turn, breath) }
  }
}

pub fn hint_for(piece: Composition, lines: [Line]) -> Hint {
  proved require solves(piece.puzzle, piece.answer)
  claim (result is :mistake(_, _)) == not are_right(piece, lines)
  claim if result is :mistake(number, _) {
    any at, line in lines {
      line.number == number
        and not is_right(piece.puzzle, piece.answer, line.mark)
        and are_right(piece, lines[..at])
    }
  }

  claim (result is :solved)
    == (are_right(piece, lines) and every turn, breath in piece.answer {
      any line in lines {
        line.mark.turn == turn and line.mark.finding == :settled(breath)
      }
    })

  claim if result is :step(known, step, _) {
    known == as_marked(lines)
      and follows(piece.puzzle, known, step)
      and is_allowed(step, piece.grade)
  }

  // Pasting a hint's marks always gets the player further, and never earns them the blame.
  claim if result is :step(_, _, additions) {
    additions.size > 0 and every mark in additions {
      is_news(lines, mark) and is_right(piece.puzzle, piece.answer, mark)
    }
  }

  (puzzle, answer) = (piece.puzzle, piece.answer)
  for line in lines {
    if mistake_in(puzzle, answer, line.mark) is some(mistake) {
      return :mistake(line.number, mistake)
    }
  }

  unsettled = numbers_below(answer.size).last_where(turn => {
    not lines.any(line => line.mark.turn == turn and line.mark.finding is :settled(_))
  }) else return :solved

  // The solver only runs out of steps when each breath has one route left.
  known = lines.map(line => Step.marked(line.mark))
  step =
    step_after(puzzle, known, piece.grade) else Step.only_route(unsettled, Route(answer[unsettled]))
  if not is_allowed(step, piece.grade) or not is_sound(puzzle, known, step) {
    panic("the hint made a leap")
  }

  additions = marks_to_add(puzzle, known, step)
  if additions.is_empty() { panic("the hint adds nothing") }
  for mark in additions {
    if not is_new(known, mark) { panic("the hint repeats a mark") }
    if mistake_in(puzzle, answer, mark) is not none { panic("the hint is mistaken") }
  }

  :step(known, step, additions)
}

fn is_new(known: [Step], mark: Mark) -> Bool {
  match mark.finding {
    :crosses(chambers) => chambers.any(chamber => not must_cross(known, mark.turn, chamber))
    :misses(chambers) => chambers.any(chamber => not must_miss(known, mark.turn, chamber))
    :settled(_) => not known.has(:marked(mark))
    :struck(breath) => not known.any(step => strikes(step, mark.turn, breath))
  }
}

fn marks_to_add(puzzle: Puzzle, known: [Step], step: Step) -> List<Mark> {
  match step {
    :only_route(turn, route) => [Mark { turn, finding: :settled(route.breath) }]
    :clash(turn, route, _, _, _) => [Mark { turn, finding: :struck(route.breath) }]
    else => new_letters(puzzle, known, step)
  }
}

fn new_letters(puzzle: Puzzle, known: [Step], step: Step) -> List<Mark> {
  chambers = numbers_below(puzzle.horn.size())
  var marks = List<Mark>()
  for turn in 0..puzzle.notes.size {
    crossed = chambers.filter(chamber => {
      says_crosses(step, turn, chamber) and not must_cross(known, turn, chamber)
    })

    missed = chambers.filter(chamber => {
      says_misses(step, turn, chamber) and not must_miss(known, turn, chamber)
    })

    if not crossed.is_empty() { marks.push(Mark { turn, finding: :crosses(crossed) }) }
    if not missed.is_empty() { marks.push(Mark { turn, finding: :misses(missed) }) }
  }

  marks
}
