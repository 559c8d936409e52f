// Proves that the deductions are safe for a player to trust, on any puzzle at all. This goes by the
// rules of the game, so a slip in src/deductions.stet that lets a guess through can't get past it.
import ./deductions {
  conflict, fewest_crossings, follows, is_in_reach, is_left, is_near, is_turn, most_crossings,
  must_cross, must_miss, says_crosses, says_misses, strikes, works_out,
}
import ./rules { Breath, Puzzle, crossings, solves }
import ./solver { Grade, Step }

pub proof fn no_solution_is_ruled_out(puzzle: Puzzle, steps: [Step], solution: [Breath]) {
  require solves(puzzle, solution)
  require every at, step in steps { follows(puzzle, steps[..at], step) }
  claim every turn, breath in solution { is_left(puzzle, steps, turn, breath) }

  chain_is_true(puzzle, [], steps, solution, steps.size)
  stays_left(puzzle, steps, solution)
}

// So no steps can pick one of two solutions, as a guess would.
pub proof fn steps_never_choose(
  puzzle: Puzzle,
  steps: [Step],
  limit: Grade,
  a: [Breath],
  b: [Breath],
) {
  require works_out(puzzle, steps, limit, premises: []), solves(puzzle, a), solves(puzzle, b)
  claim a == b

  no_solution_is_ruled_out(puzzle, steps, a)
  no_solution_is_ruled_out(puzzle, steps, b)
}

// Nor is a solution ruled out by starting from one of its own breaths.
pub proof fn given_breath_is_safe(
  puzzle: Puzzle,
  premises: [Step],
  steps: [Step],
  solution: [Breath],
) {
  require solves(puzzle, solution), premises.size + steps.size <= Size.max_items()
  require premises is [:marked(mark)]
    and solution.get(mark.turn) is some(own)
    and mark.finding == :settled(own)
  require every at, step in steps { follows(puzzle, premises + steps[..at], step) }
  claim every turn, breath in solution { is_left(puzzle, premises + steps, turn, breath) }

  chain_is_true(puzzle, premises, steps, solution, steps.size)
  stays_left(puzzle, premises + steps, solution)
}

spec fn is_true(puzzle: Puzzle, step: Step, solution: [Breath]) -> Bool {
  every turn, breath in solution {
    not strikes(step, turn, breath) and every chamber in 0..puzzle.horn.size() {
      if breath.chambers.has(chamber) {
        not says_misses(step, turn, chamber)
      } else {
        not says_crosses(step, turn, chamber)
      }
    }
  }
}

spec fn agrees(puzzle: Puzzle, earlier: [Step], solution: [Breath]) -> Bool {
  solves(puzzle, solution) and every step in earlier { is_true(puzzle, step, solution) }
}

proof fn chain_is_true(
  puzzle: Puzzle,
  premises: [Step],
  steps: [Step],
  solution: [Breath],
  count: Int,
) {
  require agrees(puzzle, premises, solution), 0 <= count <= steps.size
  require premises.size + steps.size <= Size.max_items()
  require every at, step in steps { follows(puzzle, premises + steps[..at], step) }
  claim agrees(puzzle, premises + steps[..count], solution)

  if count > 0 {
    chain_is_true(puzzle, premises, steps, solution, count - 1)
    step_is_true(puzzle, premises + steps[..count - 1], solution, steps[count - 1])
  }
}

proof fn step_is_true(puzzle: Puzzle, earlier: [Step], solution: [Breath], step: Step) {
  require agrees(puzzle, earlier, solution), follows(puzzle, earlier, step)
  claim is_true(puzzle, step, solution)

  stays_left(puzzle, earlier, solution)
  match step {
    :too_far(turn, _) => stays_in_reach(puzzle, earlier, solution, turn)
    :needs_all(chamber, turns) | :used_up(chamber, turns) => {
      prove every turn in turns {
        is_tallied(earlier, solution, chamber, solution.size, [turn], turn, -1)
      } by {
        tally_holds(puzzle, earlier, solution, chamber, solution.size, [turn], turn, -1)
      }
    }
    :squeak(turn, _, _) => {
      if solution[turn].exit is :hole(hole) { hole_is_worn(puzzle, solution, turn, hole) }
    }
    :clash(turn, _, other, _, _) => never_conflict(puzzle, earlier, solution, turn, other)
    :only_route(_, _) | :fork(_, _, _, _) => {}  // The true route is among those that are listed.
    :marked(_) => {}                             // It never follows.
  }
}

spec fn crossing_at(solution: [Breath], count: Int, turn: Int, chamber: Int) -> Int {
  Int(0 <= turn < count and turn < solution.size and solution[turn].chambers.has(chamber))
}

// The true count, apart from turns `a` and `b`, is between the fewest and the most.
spec fn is_tallied(
  earlier: [Step],
  solution: [Breath],
  chamber: Int,
  count: Size,
  aside: [Int],
  a: Int,
  b: Int,
) -> Bool {
  count <= solution.size
    and fewest_crossings(earlier, chamber, count, aside)
      <= crossings(solution[..count], chamber)
        - crossing_at(solution, count, a, chamber)
        - crossing_at(solution, count, b, chamber)
      <= most_crossings(earlier, chamber, count, aside)
}

proof fn tally_holds(
  puzzle: Puzzle,
  earlier: [Step],
  solution: [Breath],
  chamber: Int,
  count: Size,
  aside: [Int],
  a: Int,
  b: Int,
) {
  require agrees(puzzle, earlier, solution),
    0 <= chamber < puzzle.horn.size(),
    count <= solution.size
  require a != b, every turn in 0..solution.size { aside.has(turn) == (turn == a or turn == b) }
  claim is_tallied(earlier, solution, chamber, count, aside, a, b)

  if count > 0 {
    tally_holds(puzzle, earlier, solution, chamber, count - 1, aside, a, b)
    prove solution[..count] == solution[..count - 1] + [solution[count - 1]]
    prove if must_cross(earlier, count - 1, chamber) { solution[count - 1].chambers.has(chamber) }
    prove if must_miss(earlier, count - 1, chamber) {
      not solution[count - 1].chambers.has(chamber)
    }
  }
}

proof fn hole_is_worn(puzzle: Puzzle, solution: [Breath], turn: Int, hole: Int) {
  require solves(puzzle, solution), is_turn(puzzle, turn), solution[turn].exit == :hole(hole)
  claim 0 <= hole < puzzle.horn.size()
    and crossings(solution[..turn], hole) == puzzle.thickness[hole]
  claim every later in turn..solution.size { not solution[later].chambers.has(hole) }
}

proof fn stays_left(puzzle: Puzzle, earlier: [Step], solution: [Breath]) {
  require agrees(puzzle, earlier, solution)
  claim every turn, breath in solution { is_left(puzzle, earlier, turn, breath) } by {
    if breath.exit is :hole(hole) {
      hole_is_worn(puzzle, solution, turn, hole)
      tally_holds(puzzle, earlier, solution, hole, turn, [], -1, -2)
    }
  }
}

proof fn never_conflict(
  puzzle: Puzzle,
  earlier: [Step],
  solution: [Breath],
  turn: Int,
  other: Int,
) {
  require agrees(puzzle, earlier, solution),
    is_turn(puzzle, turn),
    is_turn(puzzle, other),
    turn != other
  claim every chamber in 0..puzzle.horn.size() {
    not conflict(puzzle, earlier, turn, solution[turn], other, solution[other], chamber)
  }

  first = min(turn, other)
  if solution[first].exit is :hole(hole) { hole_is_worn(puzzle, solution, first, hole) }
  prove every chamber in 0..puzzle.horn.size() {
    is_tallied(earlier, solution, chamber, solution.size, [turn, other], turn, other)
  } by {
    tally_holds(puzzle, earlier, solution, chamber, solution.size, [turn, other], turn, other)
  }
}

proof fn stays_in_reach(puzzle: Puzzle, earlier: [Step], solution: [Breath], turn: Int) {
  require agrees(puzzle, earlier, solution), is_turn(puzzle, turn)
  claim every at, chamber in solution[turn].chambers {
    is_in_reach(puzzle, earlier, turn, chamber)
  } by {
    stays_left(puzzle, earlier, solution)
    near_both_ends(puzzle, earlier, turn, solution[turn], at)
    near_both_ends(puzzle, earlier, turn, solution[turn], puzzle.notes[turn] - 1 - at)
  }
}

proof fn near_both_ends(puzzle: Puzzle, earlier: [Step], turn: Int, breath: Breath, between: Int) {
  require is_left(puzzle, earlier, turn, breath), 0 <= between < breath.chambers.size
  claim is_near(puzzle, earlier, turn, :mouthpiece, breath.chambers[between], between)
  claim is_near(
    puzzle,
    earlier,
    turn,
    :way_out,
    breath.chambers[breath.chambers.size - 1 - between],
    between,
  )

  if between > 0 { near_both_ends(puzzle, earlier, turn, breath, between - 1) }
}
