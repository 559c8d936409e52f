// Puts breaths, marks, mistakes and deductions into words.
import ./chambers { Chambers }
import ./composer { Composition }
import ./deductions { must_miss }
import ./head_start { HeadStart }
import ./hints { Hint }
import ./horn { chamber_name }
import ./mistakes { Mistake, Place }
import ./notation { ordinal, write_mark, write_route, write_settled }
import ./notebook { Route }
import ./pencil { Line }
import ./rules { Puzzle }
import ./solver { Step }

pub fn point_out(line_number: Int, mistake: Mistake) -> Text {
  what: Text = match mistake {
    :wrong_length(note) => "doesn't fit a note of {note}"
    :comes_back(chamber) => "comes back to {chamber_name(chamber)}"
    :no_way(from, to) => "can't get from {place_name(from)} to {place_name(to)}"
    :wrong_route => "is wrong"
    :wrong_about(chamber) => "is wrong about {chamber_name(chamber)}"
  }

  "Line {line_number} {what}."
}

fn place_name(place: Place) -> Str {
  match place {
    :mouthpiece => "the mouthpiece"
    :chamber(chamber) => chamber_name(chamber)
    :bell => "the bell"
  }
}

pub fn caption_of(piece: Composition, given: HeadStart? = none) -> Text {
  ending: Text = match given {
    none => ""
    some(start) if start.grade == piece.grade => " · {ordinal(start.turn)} breath given"
    some(start) => " · {start.grade} with {breaths([start.turn])} given"
  }

  "No. {piece.number} · {piece.grade} · {piece.horn_name}{ending}"
}

// The whole chain of reasoning, a line for each step, so that a stuck player can read just enough.
pub fn walkthrough(piece: Composition, given: HeadStart? = none) -> Text {
  var text = "{caption_of(piece, given)}\n\n", steps = piece.steps[..], given_count = 0
  if given is some(start) {
    text.add("Given: {breaths([start.turn])} goes {write_route(start.breath)}.\n\n")
    steps = start.steps[..]
    given_count = 1
  }

  for at in given_count..steps.size {
    sentence = with_grade(piece.puzzle, steps[..at], steps[at])
    text.add("{"{at - given_count + 1}".pad_start(2)}. {sentence}\n")
  }

  text.add("\nThat leaves one route for each breath:\n")
  for turn, breath in piece.answer { text.add("  {write_settled(turn, breath)}\n") }
  text
}

// `lines` are the marks that the hint was chosen for.
pub fn write_hint(puzzle: Puzzle, lines: [Line], hint: Hint) -> Text {
  match hint {
    :mistake(line_number, mistake) => "{point_out(line_number, mistake)}\n"
    :solved => "Solved.\n"
    :step(step, additions) => {
      known = lines.map(line => Step.marked(line.mark))
      var text = "{with_grade(puzzle, known, step)}\n"
      for mark in additions { text.add("{write_mark(mark)}\n") }
      text
    }
  }
}

fn with_grade(puzzle: Puzzle, earlier: [Step], step: Step) -> Text {
  label = if step.grade() is :easy { "" } else { "({step.grade()}) " }
  "{label}{explain(puzzle, earlier, step)}"
}

fn explain(puzzle: Puzzle, earlier: [Step], step: Step) -> Text {
  match step {
    :too_far(turn, chambers) => {
      rest = Chambers.matching(puzzle.horn.size(), chamber => not chambers.has(chamber))
      where_to = if rest.size() + 2 < chambers.size() {
        missed = Chambers.matching(puzzle.horn.size(), chamber => must_miss(earlier, turn, chamber))
        "anything but {either(rest.minus(missed))}"
      } else {
        either(chambers)
      }

      "With a note of {puzzle.notes[turn]}, {breaths([turn])} can't get to {where_to} and out again."
    }
    :needs_all(chamber, turns) =>
      "To melt {layers(puzzle, chamber)}, {breaths(turns)} must cross it."
    :used_up(chamber, turns) =>
      "Other breaths melt {layers(puzzle, chamber)}, so {breaths(turns)} can't cross it."
    :only_route(turn, route) =>
      "One route is left for {breaths([turn])}: {write_route(route.breath)}."
    :squeak(turn, routes, hole) => "The {ordinal(turn)} breath goes {choices(routes)}. So earlier breaths wore {either(hole)} through, and no later one crosses it."
    :fork(turn, routes, crosses, misses) => {
      var facts = List<Text>()
      if not crosses.is_empty() { facts.push("crosses {listed(crosses.names(), "and")}") }
      if not misses.is_empty() { facts.push("misses {listed(misses.names(), "and")}") }
      whichever = if routes.size == 2 { "Either way" } else { "In each case" }
      "The {ordinal(turn)} breath goes {choices(routes)}. {whichever}, it {facts.join(", and ")}."
    }
    :clash(turn, route, other, routes, places) => "The {ordinal(other)} breath goes {choices(routes)}. The ice at {listed(places.names(), "and")} allows none of that if the {ordinal(turn)} goes {write_route(route.breath)}, so strike that route."
    :marked(mark) => write_mark(mark)
  }
}

fn choices(routes: [Route]) -> Text { listed(routes.map(route => write_route(route.breath)), "or") }

fn either(chambers: Chambers) -> Text { listed(chambers.names(), "or") }

fn layers(puzzle: Puzzle, chamber: Int) -> Text {
  "{chamber_name(chamber)}'s {puzzle.thickness[chamber].with_noun("layer", "layers")}"
}

fn breaths(turns: [Int]) -> Text {
  "the {listed(turns.map(turn => ordinal(turn)), "and")} {if turns.size == 1 { "breath" } else { "breaths" }}"
}

fn listed(items: [Text], conjunction: Str) -> Text {
  if items.size <= 1 { return items.join("") }
  "{items[..items.size - 1].join(", ")} {conjunction} {items[items.size - 1]}"
}
