// Solves a puzzle as a person would, by one small deduction after another. It never guesses.
import ./atlas { Atlas, Route }
import ./chambers { Chambers }
import ./notebook { Notebook }
import ./rules { Breath, Puzzle }

pub type Step =
  // The shortest way in to each of these chambers and out again is longer than the note.
  | too_far(turn: Int, chambers: Chambers)
  // These breaths are the only ones left to melt the chamber, and it needs them all.
  | needs_all(chamber: Int, turns: List<Int>)
  // The chamber's layers are all accounted for, so these other breaths miss it.
  | used_up(chamber: Int, turns: List<Int>)
  | only_route(turn: Int, route: Route)

// `answer` is none if the deductions ran out first, and `undecided` measures how much was left.
pub data Attempt { steps: List<Step>, answer: List<Breath>?, undecided: Int }

pub fn solve(puzzle: Puzzle, atlas: Atlas) -> Attempt {
  var notebook = Notebook(puzzle, atlas), steps = List<Step>()
  while next_step(edit notebook, atlas) is some(step) {
    apply(edit notebook, atlas, step)
    steps.push(step)
  }

  is_finished = notebook.breaths.all(marks => marks.routes.size == 1)
  breaths = if is_finished {
    notebook.breaths.map(marks => atlas.breath(marks.routes[0]))
  } else {
    []
  }

  Attempt {
    steps,
    answer: if is_finished and puzzle.is_solved_by(breaths) { breaths } else { none },
    undecided: notebook.breaths.sum(marks => {
      atlas.all.minus(marks.decided()).size() + Int(marks.routes.size != 1)
    }),
  }
}

// The easiest deduction that would add something to the notebook.
fn next_step(edit notebook: Notebook, atlas: Atlas) -> Step? {
  if (tally(notebook) else too_far(notebook, atlas)) is some(step) { return step }

  notebook.strike_routes()
  only_route(notebook, atlas)
}

fn apply(edit notebook: Notebook, atlas: Atlas, step: Step) {
  nothing = Chambers.empty()
  match step {
    :too_far(turn, chambers) => notebook.mark(turn, crosses: nothing, avoids: chambers)
    :needs_all(chamber, turns) => for turn in turns {
      notebook.mark(turn, crosses: Chambers.one(chamber), avoids: nothing)
    }
    :used_up(chamber, turns) => for turn in turns {
      notebook.mark(turn, crosses: nothing, avoids: Chambers.one(chamber))
    }
    :only_route(turn, route) =>
      notebook.mark(turn, crosses: route.crosses, avoids: atlas.all.minus(route.crosses))
  }
}

fn tally(notebook: Notebook) -> Step? {
  count = notebook.breaths.size
  for chamber, layers in notebook.thickness {
    known = notebook.known_crossings(chamber)
    possible = notebook.possible_crossings(chamber, before: count)
    if known == possible { continue }
    if possible == layers {
      return :needs_all(chamber, notebook.undecided_turns(chamber))
    }

    if known == layers { return :used_up(chamber, notebook.undecided_turns(chamber)) }
  }

  none
}

// The short, late notes come first, since they say the most.
fn too_far(notebook: Notebook, atlas: Atlas) -> Step? {
  for turn, marks in reverse notebook.breaths {
    undecided = atlas.all.minus(marks.decided())
    if undecided.is_empty() { continue }

    open = atlas.all.minus(marks.avoids)
    exits = atlas.rim.plus(atlas.around(notebook.possible_holes(turn)))
    way_in = spread(atlas, atlas.inlets, open, marks.note)
    way_out = spread(atlas, exits, open, marks.note)

    var beyond = undecided
    for steps_in in 0..marks.note {
      beyond = beyond.minus(way_in[steps_in].among(way_out[marks.note - 1 - steps_in]))
    }

    if not beyond.is_empty() { return :too_far(turn, beyond) }
  }

  none
}

// Item n holds the open chambers that are at most n steps from `start`, by way of open chambers.
fn spread(atlas: Atlas, start: Chambers, open: Chambers, count: Size) -> List<Chambers> {
  var rings = List<Chambers>(), reached = start.among(open)
  for _ in 0..count {
    rings.push(reached)
    reached = reached.plus(atlas.around(reached).among(open))
  }

  rings
}

fn only_route(notebook: Notebook, atlas: Atlas) -> Step? {
  for turn, marks in reverse notebook.breaths {
    if marks.routes is [route] and marks.decided() != atlas.all { return :only_route(turn, route) }
  }

  none
}
