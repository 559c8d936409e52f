// Puts a mistake or a step into words.
import ./chambers { Chambers }
import ./deductions { must_miss }
import ./horn { chamber_name }
import ./mistakes { Mistake, Place }
import ./notation { ordinal, write_mark, write_route }
import ./notebook { Route }
import ./rules { Puzzle }
import ./solver { Step }

// "Anything but" adds two words to a sentence, so it has to save more letters than that.
const anything_but_cost = 2

pub fn point_out(line_number: Int, mistake: Mistake) -> Text {
  what: Text = match mistake {
    :wrong_length(note) => "doesn't fit a note of {note}"
    :comes_back(chamber) => "comes back to {chamber_name(chamber)}"
    :no_way(from, to) => "can't get from {place_name(from)} to {place_name(to)}"
    :wrong_route => "is wrong"
    :wrong_about(chamber) => "is wrong about {chamber_name(chamber)}"
  }

  "Line {line_number} {what}."
}

fn place_name(place: Place) -> Str {
  match place {
    :mouthpiece => "the mouthpiece"
    :chamber(chamber) => chamber_name(chamber)
    :bell => "the bell"
  }
}

// `earlier` has all that the player knows before this step.
pub fn explain(puzzle: Puzzle, earlier: [Step], step: Step) -> Text {
  match step {
    :too_far(turn, chambers) => {
      where_to = out_of_reach(puzzle, earlier, turn, chambers)
      "With a note of {puzzle.notes[turn]}, {breaths([turn])} can't get to {where_to} and out again."
    }
    :needs_all(chamber, turns) =>
      "To melt {layers(puzzle, chamber)}, {breaths(turns)} must cross it."
    :used_up(chamber, turns) =>
      "Other breaths melt {layers(puzzle, chamber)}, so {breaths(turns)} can't cross it."
    :only_route(turn, route) =>
      "One route is left for {breaths([turn])}: {write_route(route.breath)}."
    :squeak(turn, routes, hole) => "The {ordinal(turn)} breath goes {choices(routes)}. So earlier breaths wore {either(hole)} through, and no later one crosses it."
    :fork(turn, routes, crosses, misses) => {
      var facts = List<Text>()
      if not crosses.is_empty() { facts.push("crosses {listed(crosses.names(), "and")}") }
      if not misses.is_empty() { facts.push("misses {listed(misses.names(), "and")}") }
      whichever = if routes.size == 2 { "Either way" } else { "In each case" }
      "The {ordinal(turn)} breath goes {choices(routes)}. {whichever}, it {facts.join(", and ")}."
    }
    :clash(turn, route, other, routes, places) => "The {ordinal(other)} breath goes {choices(routes)}. The ice at {listed(places.names(), "and")} allows none of that if the {ordinal(turn)} goes {write_route(route.breath)}, so strike that route."
    :marked(mark) => write_mark(mark)
  }
}

// Names these chambers, or else those that the breath may still cross, if that's much shorter.
fn out_of_reach(puzzle: Puzzle, earlier: [Step], turn: Int, chambers: Chambers) -> Text {
  rest = Chambers.matching(puzzle.horn.size(), chamber => not chambers.has(chamber))
  if chambers.size() - rest.size() <= anything_but_cost { return either(chambers) }

  missed = Chambers.matching(puzzle.horn.size(), chamber => must_miss(earlier, turn, chamber))
  "anything but {either(rest.minus(missed))}"
}

fn choices(routes: [Route]) -> Text { listed(routes.map(route => write_route(route.breath)), "or") }

fn either(chambers: Chambers) -> Text { listed(chambers.names(), "or") }

fn layers(puzzle: Puzzle, chamber: Int) -> Text {
  "{chamber_name(chamber)}'s {puzzle.thickness[chamber].with_noun("layer", "layers")}"
}

fn breaths(turns: [Int]) -> Text {
  "the {listed(turns.map(turn => ordinal(turn)), "and")} {if turns.size == 1 { "breath" } else { "breaths" }}"
}

fn listed(items: [Text], conjunction: Str) -> Text {
  if items.size <= 1 { return items.join("") }
  "{items[..items.size - 1].join(", ")} {conjunction} {items[items.size - 1]}"
}
