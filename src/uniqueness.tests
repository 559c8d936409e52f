import ./helpers { breaths_in_solutions, comb, looped, played_backward, puzzle_of, solo, stub }

test "accepts the one solution, and nothing else" {
  puzzle = puzzle_of(stub, [3, 2, 2, 1], [4, 3, 1])
  expect is_only_solution(puzzle, solo("ABCD-bell ABC-D A-B"))
  expect not is_only_solution(puzzle, solo("ABCD-bell ABD-C A-B"))
}

test "a choice of holes makes a second solution" {
  puzzle = puzzle_of(stub, [2, 2, 1, 1], [4, 2])
  expect puzzle.is_solved_by(solo("ABCD-bell AB-C"))
  expect not is_only_solution(puzzle, solo("ABCD-bell AB-C"))
}

test "agrees with the slow model" (picks: [(u8, u16); 4]) {
  (puzzle, played) = played_backward(each(comb, looped), picks)
  is_unique = breaths_in_solutions(puzzle) == played.map(breath => Set.of([breath]))
  expect is_only_solution(puzzle, played) == is_unique
}
