import ./helpers { every_solution, looped, played_backward, puzzle_of, solo, stub }

fn attempt(puzzle: Puzzle) -> Attempt { solve(puzzle, Atlas(puzzle.horn, 9)) }

test "solves a puzzle by distances and tallies" {
  result = attempt(puzzle_of(stub, [3, 2, 2, 1], [4, 3, 1]))
  expect result.answer == solo("ABCD-bell ABC-D A-B")
  expect result.steps[..2]
    == [Step.needs_all(0, [0, 1, 2]), Step.too_far(2, Chambers.of([1, 2, 3]))]
  expect result.undecided == 0
}

test "gives no answer if there are two, or none" {
  expect attempt(puzzle_of(stub, [2, 2, 1, 1], [4, 2])).answer is none  // By C or by D?
  expect attempt(puzzle_of(stub, [3, 2, 2, 2], [4, 3, 1])).answer is none
}

// Whether the step is true of this solution.
fn Step.is_true_of(self, solution: [Breath], atlas: Atlas) -> Bool {
  match self {
    :too_far(turn, chambers) => not solution[turn].chambers.any(chamber => chambers.has(chamber))
    :needs_all(chamber, turns) => turns.all(turn => solution[turn].chambers.has(chamber))
    :used_up(chamber, turns) => not turns.any(turn => solution[turn].chambers.has(chamber))
    :only_route(turn, route) => solution[turn] == atlas.breath(route)
  }
}

test "no step is a guess: each is true of every solution" (picks: [(u8, u16); 5]) {
  (puzzle, played) = played_backward(looped, picks)
  atlas = Atlas(puzzle.horn, 6)
  solutions = every_solution(puzzle)
  expect solutions.has(played)

  result = solve(puzzle, atlas)
  expect solutions.all(solution => result.steps.all(step => step.is_true_of(solution, atlas)))
  if result.answer is some(answer) { expect solutions == [answer] }
}
