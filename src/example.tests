import /test/printed { printed }
import ./helpers { every_solution, solo }
import ./solver { Grade, solve }

test "the example has just the solution that its reasoning arrives at" {
  answer = solo("ABCEG-bell AB-C ABDF-G ABD-F A-B")
  expect every_solution(puzzle) == [answer]
  expect solve(puzzle, :medium).answer == answer
}

fn advice_on(grade: Grade) -> Text {
  [line] = advice.filter(line => line.lower_ascii().starts_with(grade.name))
    else panic("a grade has one line of advice")
  line
}

test "the advice covers a medium puzzle that never weighs two or three routes" {
  steps = solve(printed(:medium, 75).puzzle, :medium).steps
  expect steps.filter(step => step.grade() is :medium) is [:squeak(_, [_], _)]
  expect advice_on(:medium).contains("when its hole was made")
}
