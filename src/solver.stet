// Solves a puzzle as a person would, by one small deduction after another. It never guesses.
import ./atlas { Atlas }
import ./chambers { Chambers }
import ./marks { Mark }
import ./notebook { Notebook, Route }
import ./rules { Breath, Puzzle }

pub type Grade = easy | medium | hard

// The most routes that a player is asked to hold in mind for one breath.
const max_fork_routes = 3
const max_clash_routes = 4

pub type Step =
  // The shortest way in to each of these chambers and out again is longer than the note.
  | too_far(turn: Int, chambers: Chambers)
  // These breaths are the only ones left to melt the chamber, and it needs them all.
  | needs_all(chamber: Int, turns: List<Int>)
  // The chamber's layers are all accounted for, so these other breaths miss it.
  | used_up(chamber: Int, turns: List<Int>)
  | only_route(turn: Int, route: Route)
  // The breath's few routes all escape by this chamber, so it had worn through by then.
  | squeak(turn: Int, routes: List<Route>, hole: Chambers)
  // Whichever of its few routes the breath took, it crossed these chambers and missed those.
  | fork(turn: Int, routes: List<Route>, crosses: Chambers, misses: Chambers)
  // This route can't be played along with any of another breath's few routes, because of the ice
  // at these places.
  | clash(turn: Int, route: Route, other: Int, other_routes: List<Route>, places: Chambers)
  // A mark that's taken on trust. It isn't a deduction, but later steps may rest on it.
  | marked(Mark)

pub fn Step.grade(self) -> Grade {
  match self {
    :too_far(_, _) | :needs_all(_, _) | :used_up(_, _) | :only_route(_, _) | :marked(_) => :easy
    :squeak(_, _, _) | :fork(_, _, _, _) => :medium
    :clash(_, _, _, _, _) => :hard
  }
}

// `answer` is none if the deductions ran out first.
pub data Attempt { steps: List<Step>, answer: List<Breath>? }

// A harder step is only taken when no easier one is left, and no step spoils another. So the
// hardest step that was taken is one that no player can get around with easier ones.
pub fn Attempt.grade(self) -> Grade {
  @steps.map(step => step.grade()).max_by(grade => Int(grade)) else :easy
}

// Uses no deduction that's harder than `limit`. It starts from the premises, and its steps leave
// them out.
pub fn solve(puzzle: Puzzle, limit: Grade, premises: [Step] = []) -> Attempt {
  atlas = Atlas(puzzle.horn)
  var notebook = Notebook(puzzle), steps = List<Step>()
  for step in premises { apply(edit notebook, atlas, step) }
  while next_step(edit notebook, atlas, limit) is some(step) {
    apply(edit notebook, atlas, step)
    steps.push(step)
  }

  breaths =
    notebook.breaths.filter_map(facts => if facts.routes is [route] { route.breath } else { none })
  Attempt { steps, answer: if puzzle.is_solved_by(breaths) { breaths } else { none } }
}

// The step that `solve` would take if it had got this far.
pub fn step_after(puzzle: Puzzle, earlier: [Step], limit: Grade) -> Step? {
  atlas = Atlas(puzzle.horn)
  var notebook = Notebook(puzzle)
  for step in earlier { apply(edit notebook, atlas, step) }
  next_step(edit notebook, atlas, limit)
}

// The easiest deduction that would add something to the notebook.
fn next_step(edit notebook: Notebook, atlas: Atlas, limit: Grade) -> Step? {
  if (tally(notebook) else too_far(notebook, atlas)) is some(step) { return step }

  notebook.list_routes(atlas, enough: max(max_fork_routes, max_clash_routes) + 1)
  if only_route(notebook, atlas) is some(step) { return step }
  if limit is :easy { return none }
  if (squeak(notebook) else fork(notebook, atlas)) is some(step) { return step }
  if limit is :medium { return none }
  clash(notebook)
}

fn apply(edit notebook: Notebook, atlas: Atlas, step: Step) {
  nothing = Chambers.empty()
  match step {
    :too_far(turn, chambers) => notebook.mark(turn, crosses: nothing, misses: chambers)
    :needs_all(chamber, turns) => for turn in turns {
      notebook.mark(turn, crosses: Chambers.one(chamber), misses: nothing)
    }
    :used_up(chamber, turns) => for turn in turns {
      notebook.mark(turn, crosses: nothing, misses: Chambers.one(chamber))
    }
    :only_route(turn, route) =>
      notebook.mark(turn, crosses: route.crosses, misses: atlas.all.minus(route.crosses))
    :squeak(turn, _, hole) => for later in turn..notebook.breaths.size {
      notebook.mark(later, crosses: nothing, misses: hole)
    }
    :fork(turn, _, crosses, misses) => notebook.mark(turn, crosses, misses)
    :clash(turn, route, _, _, _) => notebook.breaths[turn].struck.push(route)
    :marked(mark) => copy_mark(edit notebook, atlas, mark)
  }
}

fn copy_mark(edit notebook: Notebook, atlas: Atlas, mark: Mark) {
  (turn, nothing) = (mark.turn, Chambers.empty())
  match mark.finding {
    :crosses(chambers) => notebook.mark(turn, crosses: Chambers.of(chambers), misses: nothing)
    :misses(chambers) => notebook.mark(turn, crosses: nothing, misses: Chambers.of(chambers))
    :settled(breath) => {
      route = Route(breath)
      notebook.mark(turn, crosses: route.crosses, misses: atlas.all.minus(route.crosses))
      notebook.breaths[turn].settled = route
    }
    :struck(breath) => notebook.breaths[turn].struck.push(Route(breath))
  }
}

fn tally(notebook: Notebook) -> Step? {
  count = notebook.breaths.size
  for chamber, layers in notebook.thickness {
    known = notebook.known_crossings(chamber)
    possible = notebook.possible_crossings(chamber, before: count)
    if known == possible { continue }
    if possible == layers {
      return :needs_all(chamber, notebook.undecided_turns(chamber))
    }

    if known == layers { return :used_up(chamber, notebook.undecided_turns(chamber)) }
  }

  none
}

// The short, late notes come first, since they say the most.
fn too_far(notebook: Notebook, atlas: Atlas) -> Step? {
  for turn, facts in reverse notebook.breaths {
    undecided = atlas.all.minus(facts.decided())
    if undecided.is_empty() { continue }

    way_in = atlas.spread(atlas.inlets, atlas.all.minus(facts.misses), facts.note)
    way_out = notebook.ways_out(atlas, turn)
    var beyond = undecided
    for steps_in in 0..facts.note {
      beyond = beyond.minus(way_in[steps_in].among(way_out[facts.note - 1 - steps_in]))
    }

    if not beyond.is_empty() { return :too_far(turn, beyond) }
  }

  none
}

fn only_route(notebook: Notebook, atlas: Atlas) -> Step? {
  for turn, facts in reverse notebook.breaths {
    if facts.routes is [route] and facts.decided() != atlas.all { return :only_route(turn, route) }
  }

  none
}

fn squeak(notebook: Notebook) -> Step? {
  for turn, facts in reverse notebook.breaths {
    if not 1 <= facts.routes.size <= max_fork_routes { continue }

    hole = facts.routes[0].hole
    is_news = notebook.breaths[turn..].any(later => not later.misses.has_all(hole))
    if is_news and facts.routes.all(route => route.hole == hole) {
      return :squeak(turn, facts.routes, hole)
    }
  }

  none
}

fn fork(notebook: Notebook, atlas: Atlas) -> Step? {
  for turn, facts in reverse notebook.breaths {
    if not 2 <= facts.routes.size <= max_fork_routes { continue }

    var crosses = atlas.all.minus(facts.decided()), misses = crosses
    for route in facts.routes {
      crosses = crosses.among(route.crosses)
      misses = misses.minus(route.crosses)
    }

    if not crosses.plus(misses).is_empty() { return :fork(turn, facts.routes, crosses, misses) }
  }

  none
}

fn clash(notebook: Notebook) -> Step? {
  for turn, facts in reverse notebook.breaths {
    if not 2 <= facts.routes.size <= max_clash_routes { continue }

    for other, other_facts in reverse notebook.breaths {
      rivals = other_facts.routes
      if other == turn or not 1 <= rivals.size <= max_clash_routes { continue }

      for route in facts.routes {
        places = places_at_odds(notebook, turn, route, other) else continue
        return :clash(turn, route, other, rivals, places)
      }
    }
  }

  none
}

// Where this route is at odds with each of the other breath's, or none if one of them goes with it.
fn places_at_odds(notebook: Notebook, turn: Int, route: Route, other: Int) -> Chambers? {
  var places = Chambers.empty()
  for rival in notebook.breaths[other].routes {
    place = try first_at_odds(notebook, (turn, route), (other, rival))
    places = places.plus(Chambers.one(place))
  }

  places
}

// The first chamber that the later of two breaths would cross after the earlier escaped by it, or
// that the two would melt too much or too little, whatever the rest do.
fn first_at_odds(notebook: Notebook, a: (Int, Route), b: (Int, Route)) -> Int? {
  (earlier, later) = if a.0 < b.0 { (a.1, b.1) } else { (b.1, a.1) }
  for chamber, layers in notebook.thickness {
    if earlier.hole.has(chamber) and later.crosses.has(chamber) { return chamber }

    var least = Int(earlier.crosses.has(chamber)) + Int(later.crosses.has(chamber)), most = least
    for turn, facts in notebook.breaths {
      if turn == a.0 or turn == b.0 { continue }
      least += Int(facts.crosses.has(chamber))
      most += Int(not facts.misses.has(chamber))
    }

    if not least <= layers <= most { return chamber }
  }

  none
}
