// Shows that a puzzle has just one solution, by trying every way to play it. It shares no reasoning
// with the solver, so a slip there can't put a bad puzzle on a sheet.
import ./routes { routes_of_length }
import ./rules { Breath, Puzzle, can_blow, crossings, is_route, melt, solves, suits_the_ice }

pub fn is_only_solution(puzzle: Puzzle, answer: [Breath]) -> Bool {
  claim if result { solves(puzzle, answer) }
  claim if result {
    every other: List<Breath> {
      if solves(puzzle, other) { other == answer }
    }
  }

  routes = puzzle.notes.map(note => routes_of_length(puzzle.horn, note))
  puzzle.is_solved_by(answer) and not has_rival(puzzle, routes, answer, [], puzzle.thickness)
}

// Whether some other solution begins with the breaths in `played`, which leave this much ice.
fn has_rival(
  puzzle: Puzzle,
  routes: [List<Breath>],
  answer: [Breath],
  played: [Breath],
  ice: [Size],
) -> Bool {
  proved require routes.size == puzzle.notes.size and played.size <= routes.size
  proved require every other: List<Breath> {
    if solves(puzzle, other) {
      every turn, breath in other { routes[turn].has(breath) }
    }
  }

  proved require ice.size == puzzle.thickness.size
  proved require every chamber, layers in puzzle.thickness {
    ice[chamber] == layers - crossings(played, chamber)
  }

  claim if not result {
    every other: List<Breath> {
      if solves(puzzle, other) and other[..played.size] == played { other == answer }
    }
  }

  breaths_left = routes.size - played.size
  if breaths_left == 0 { return played != answer and puzzle.is_solved_by(played) }

  proof how_solutions_go_on(puzzle, played, ice)
  if ice.any(layers => layers > breaths_left) { return false }

  for at, breath in routes[played.size] {
    invariant every other: List<Breath> {
      if solves(puzzle, other)
          and other[..played.size] == played
          and routes[played.size][..at].has(other[played.size]) {
        other == answer
      }
    }

    if not can_blow(ice, breath) { continue }

    var thinner = copy ice
    melt(edit thinner, breath)
    if has_rival(puzzle, routes, answer, played + [breath], thinner) { return true }
  }

  false
}

// A solution that begins with `played` has enough breaths left for the ice, and can blow its next.
proof fn how_solutions_go_on(puzzle: Puzzle, played: [Breath], ice: [Size]) {
  require played.size < puzzle.notes.size and ice.size == puzzle.thickness.size
  require every chamber, layers in puzzle.thickness {
    ice[chamber] == layers - crossings(played, chamber)
  }

  claim every other: List<Breath> {
    if solves(puzzle, other) and other[..played.size] == played {
      (every layers in ice { layers <= puzzle.notes.size - played.size })
        and suits_the_ice(puzzle.thickness, played, other[played.size])
        and other[..played.size + 1] == played + [other[played.size]]
    }
  }
}
