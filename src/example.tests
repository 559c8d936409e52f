import /test/printed { printed }
import ./helpers { each_piece, every_solution, solo }
import ./solver { Grade, Step, solve }

test "the example has just the solution that its reasoning arrives at" {
  answer = solo("ABCEG-bell AB-C ABDF-G ABD-F A-B")
  expect every_solution(puzzle) == [answer]
  expect solve(puzzle, :medium).answer == answer
}

fn advice_on(grade: Grade) -> Text {
  [line] = advice.filter(line => line.lower_ascii().starts_with(grade.name))
    else panic("a grade has one line of advice")
  line
}

test "the advice covers a medium puzzle that never weighs two or three routes" {
  steps = solve(printed(:medium, 75).puzzle, :medium).steps
  expect steps.filter(step => step.grade() is :medium) is [:squeak(_, [_], _)]
  expect advice_on(:medium).contains("when its hole was made")
}

// The words by which a player would know this step.
fn description_of(step: Step) -> Str {
  match step {
    :too_far(_, _) => "distances"
    :needs_all(_, _) | :used_up(_, _) => "counting layers"
    :only_route(_, _) => "one route left"
    :squeak(_, _, _) => "when its hole was made"
    :fork(_, _, _, _) => "two or three routes agree"
    :clash(_, _, _, _, _) => "two breaths side by side"
    :marked(_) => panic("the solver starts from no marks")
  }
}

test "the advice names each deduction that a puzzle needs, under that deduction's grade alone" {
  for step in each_piece().steps {
    expect Grade.all.filter(grade => advice_on(grade).contains(description_of(step)))
      == [step.grade()]
  }
}
