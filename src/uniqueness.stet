// Shows that a puzzle has just one solution, by trying every way to play it. It shares no reasoning
// with the solver, so a slip there can't put a bad puzzle on a sheet.
import ./routes { routes_of_length }
import ./rules { Breath, Puzzle, can_blow, crossings, is_route, melt, solves, suits_the_ice }

pub fn is_only_solution(puzzle: Puzzle, answer: [Breath]) -> Bool {
  claim if result { solves(puzzle, answer) }
  claim if result {
    every other: List<Breath> {
      if solves(puzzle, other) { other == answer }
    }
  }

  routes = puzzle.notes.map(note => routes_of_length(puzzle.horn, note))
  reach = routes.map(choices => crossed_by_any(choices, puzzle.thickness.size))
  puzzle.is_solved_by(answer) and not has_rival(puzzle, routes, reach, answer, [], puzzle.thickness)
}

fn crossed_by_any(choices: [Breath], chamber_count: Size) -> List<Int> {
  claim every breath in choices {
    every chamber in 0..chamber_count {
      if breath.chambers.has(chamber) { result.has(chamber) }
    }
  }

  var crossed = List<Int>()
  for chamber in 0..chamber_count {
    if choices.any(breath => breath.chambers.has(chamber)) { crossed.push(chamber) }
  }

  crossed
}

// Whether each breath keeps to the chambers that are listed for its turn.
spec fn stays_within(breaths: [Breath], reach: [List<Int>], chamber: Int) -> Bool {
  breaths.size == reach.size and every turn, breath in breaths {
    if breath.chambers.has(chamber) { reach[turn].has(chamber) }
  }
}

// Whether some other solution begins with the breaths in `played`, which leave this much ice. For
// each turn, `routes` lists the choices and `reach` the chambers that they cross.
fn has_rival(
  puzzle: Puzzle,
  routes: [List<Breath>],
  reach: [List<Int>],
  answer: [Breath],
  played: [Breath],
  ice: [Size],
) -> Bool {
  proved require routes.size == puzzle.notes.size and played.size <= routes.size
  proved require every other: List<Breath> {
    if solves(puzzle, other) {
      every turn, breath in other { routes[turn].has(breath) }
    }
  }

  proved require reach.size == routes.size
  proved require every other: List<Breath> {
    if solves(puzzle, other) {
      every chamber in 0..ice.size { stays_within(other, reach, chamber) }
    }
  }

  proved require ice.size == puzzle.thickness.size
  proved require every chamber, layers in puzzle.thickness {
    ice[chamber] == layers - crossings(played, chamber)
  }

  claim if not result {
    every other: List<Breath> {
      if solves(puzzle, other) and other[..played.size] == played { other == answer }
    }
  }

  if played.size == routes.size { return played != answer and puzzle.is_solved_by(played) }

  for chamber, layers in ice {
    if layers > reach[played.size..].count(crossed => crossed.has(chamber)) {
      return false  // Too few breaths are left that could melt it.
    }
  }

  for at, breath in routes[played.size] {
    invariant every other: List<Breath> {
      if solves(puzzle, other)
          and other[..played.size] == played
          and routes[played.size][..at].has(other[played.size]) {
        other == answer
      }
    }

    if not can_blow(ice, breath) { continue }

    var thinner = copy ice
    melt(edit thinner, breath)
    if has_rival(puzzle, routes, reach, answer, played + [breath], thinner) { return true }
  }

  false
}
