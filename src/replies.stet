// All that `steps` and `hint` print.
import ./captions { caption_of }
import ./composer { Composition }
import ./head_start { GivenBreath, HeadStart }
import ./hints { Hint }
import ./notation { ordinal, write_mark, write_route, write_settled }
import ./rules { Puzzle }
import ./sentences { explain, point_out }
import ./solver { Step }

// The whole chain of reasoning, a line for each step, so that a stuck player can read just enough.
pub fn walkthrough(piece: Composition, head_start: HeadStart? = none) -> Text {
  reasoning = match head_start {
    none => numbered(piece.puzzle, piece.steps)
    some(start) =>
      announce(start.given) + numbered(piece.puzzle, start.steps, start.given.premises())
  }

  var text =
    "{caption_of(piece, head_start)}\n\n{reasoning}\nThat leaves one route for each breath:\n"
  for turn, breath in piece.answer { text.add("  {write_settled(turn, breath)}\n") }
  text
}

fn announce(given: GivenBreath) -> Text {
  "Given: the {ordinal(given.turn)} breath goes {write_route(given.breath)}.\n\n"
}

fn numbered(puzzle: Puzzle, steps: [Step], premises: [Step] = []) -> Text {
  var text = "", known = copy premises
  for at, step in steps {
    text.add("{"{at + 1}".pad_start(2)}. {with_grade(puzzle, known, step)}\n")
    known.push(step)
  }

  text
}

pub fn write_hint(puzzle: Puzzle, hint: Hint) -> Text {
  match hint {
    :mistake(line_number, mistake) => "{point_out(line_number, mistake)}\n"
    :solved => "Solved.\n"
    :step(known, step, additions) => {
      var text = "{with_grade(puzzle, known, step)}\n"
      for mark in additions { text.add("{write_mark(mark)}\n") }
      text
    }
  }
}

fn with_grade(puzzle: Puzzle, earlier: [Step], step: Step) -> Text {
  label = if step.grade() is :easy { "" } else { "({step.grade()}) " }
  "{label}{explain(puzzle, earlier, step)}"
}
