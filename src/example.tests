import ./helpers { every_solution, solo }
import ./solver { solve }

test "the example has just the solution that its reasoning arrives at" {
  answer = solo("ABCEG-bell AB-C ABDF-G ABD-F A-B")
  expect every_solution(puzzle) == [answer]
  expect solve(puzzle, :medium).answer == answer
}
