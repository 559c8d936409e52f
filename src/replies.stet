// All that `steps` and `hint` print.
import ./captions { caption_of }
import ./composer { Composition }
import ./head_start { HeadStart }
import ./hints { Hint }
import ./notation { ordinal, write_mark, write_route, write_settled }
import ./rules { Puzzle }
import ./sentences { explain, point_out }
import ./solver { Step }

// The whole chain of reasoning, a line for each step, so that a stuck player can read just enough.
pub fn walkthrough(piece: Composition, given: HeadStart? = none) -> Text {
  var text = "{caption_of(piece, given)}\n\n", steps = piece.steps[..], given_count = 0
  if given is some(start) {
    text.add("Given: the {ordinal(start.turn)} breath goes {write_route(start.breath)}.\n\n")
    steps = start.steps[..]
    given_count = 1
  }

  for at in given_count..steps.size {
    sentence = with_grade(piece.puzzle, steps[..at], steps[at])
    text.add("{"{at - given_count + 1}".pad_start(2)}. {sentence}\n")
  }

  text.add("\nThat leaves one route for each breath:\n")
  for turn, breath in piece.answer { text.add("  {write_settled(turn, breath)}\n") }
  text
}

pub fn write_hint(puzzle: Puzzle, hint: Hint) -> Text {
  match hint {
    :mistake(line_number, mistake) => "{point_out(line_number, mistake)}\n"
    :solved => "Solved.\n"
    :step(known, step, additions) => {
      var text = "{with_grade(puzzle, known, step)}\n"
      for mark in additions { text.add("{write_mark(mark)}\n") }
      text
    }
  }
}

fn with_grade(puzzle: Puzzle, earlier: [Step], step: Step) -> Text {
  label = if step.grade() is :easy { "" } else { "({step.grade()}) " }
  "{label}{explain(puzzle, earlier, step)}"
}
