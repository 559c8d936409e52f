import random
import /test/printed { printed }
import ./grading { needs_its_grade }
import ./helpers {
  breaths_in_solutions, comb, looped, marked, played_backward, puzzle_of, solo, stub,
}
import ./referee { count_crossings, is_sound, needs_no_guess, routes_left }

fn attempt(puzzle: Puzzle) -> Attempt { solve(puzzle, :hard) }

test "solves a puzzle by distances and tallies" {
  result = attempt(puzzle_of(stub, [3, 2, 2, 1], [4, 3, 1]))
  expect result.answer == solo("ABCD-bell ABC-D A-B")
  expect result.steps[..2]
    == [Step.needs_all(0, [0, 1, 2]), Step.too_far(2, Chambers.of([1, 2, 3]))]
}

test "gives no answer if there are two, or none" {
  expect attempt(puzzle_of(stub, [2, 2, 1, 1], [4, 2])).answer is none  // By C or by D?
  expect attempt(puzzle_of(stub, [3, 2, 2, 2], [4, 3, 1])).answer is none
}

// Whether the step is true of a solution that has this breath at this turn.
fn Step.is_true_of(self, at: Int, breath: Breath) -> Bool {
  crossed = Chambers.of(breath.chambers)
  match self {
    :too_far(turn, chambers) => at != turn or not crossed.meets(chambers)
    :needs_all(chamber, turns) => not turns.has(at) or crossed.has(chamber)
    :used_up(chamber, turns) => not turns.has(at) or not crossed.has(chamber)
    :only_route(turn, route) => at != turn or breath == route.breath
    :squeak(turn, _, hole) =>
      at != turn or (breath.exit is :hole(exit) and hole == Chambers.one(exit))
    :fork(turn, _, crosses, misses) =>
      at != turn or (crossed.has_all(crosses) and not crossed.meets(misses))
    :clash(turn, route, _, _, _) => at != turn or breath != route.breath
    :marked(_) => panic("the solver starts from no marks")
  }
}

// Every chamber that has something against these two breaths, alphabetically.
fn objections(puzzle: Puzzle, earlier: [Step], pair: [(Int, Breath)]) -> List<Int> {
  [(_, first), (_, second)] = pair.sorted_by(((turn, _)) => turn) else panic("not a pair")
  var found = List<Int>()
  for chamber, layers in puzzle.thickness {
    rest = count_crossings(earlier, chamber, puzzle.notes.size, pair.map(((turn, _)) => turn))
    melted = pair.count(((_, breath)) => breath.chambers.has(chamber))
    is_gone = first.exit == :hole(chamber) and second.chambers.has(chamber)
    if melted + rest.fewest > layers or melted + rest.most < layers or is_gone {
      found.push(chamber)
    }
  }

  found
}

fn names_first_objections(puzzle: Puzzle, earlier: [Step], step: Step) -> Bool {
  :clash(turn, route, other, rivals, places) = step else return true
  places == Chambers.of(rivals.map(rival => {
    objections(puzzle, earlier, [(turn, route.breath), (other, rival.breath)])[0]
  }))
}

// Returns the steps, having checked each against all the solutions that the slow model finds, and
// against the steps before it.
fn checked_steps(drawing: Str, picks: [(u8, u16)]) -> List<Step> {
  (puzzle, played) = played_backward(drawing, picks)
  used = breaths_in_solutions(puzzle)
  for turn, breath in played { expect used[turn].has(breath) }

  result = solve(puzzle, :hard)
  for turn, breaths in used {
    expect breaths.all(breath => result.steps.all(step => step.is_true_of(turn, breath)))
  }

  for at, step in result.steps {
    expect is_sound(puzzle, result.steps[..at], step)
    expect names_first_objections(puzzle, result.steps[..at], step)
  }

  expect needs_its_grade(puzzle, result.steps, result.grade())
  expect needs_no_guess(puzzle, result.steps, result.grade()) == (result.answer is not none)
  if result.answer is some(answer) { expect used == answer.map(breath => Set.of([breath])) }
  result.steps
}

test "no step is a guess: each is true of every solution" (picks: [(u8, u16); 5]) {
  set_time_limit(120s)
  _ = checked_steps(each(comb, looped), picks)
}

test "no step is a guess, for five long breaths that have millions of solutions" {
  _ = checked_steps(comb, [(153, 63); 5])
}

test "no step is a guess, on enough climbing tunes to try the harder steps often" {
  set_time_limit(120s)
  var rng = random.new(1), steps = List<Step>()
  for _ in 0..1000 {
    steps += checked_steps(
      looped,
      List.filled_by(5, i => (u8(rng.between(i, i + 2)), u16(rng.below(999)))),
    )
  }

  expect steps.count(step => step is :squeak(_, _, _)) >= 10
  expect steps.count(step => step is :fork(_, _, _, _)) >= 10
  expect steps.count(step => step is :clash(_, _, _, _, _)) >= 10
}

test "a squeak shows that later breaths missed its hole, but only if it had no other way out" {
  puzzle = puzzle_of(stub, [3, 3, 1, 2], [3, 3, 3])
  atlas = Atlas(puzzle.horn)
  var notebook = Notebook(puzzle)
  notebook.list_routes(atlas, enough: 9)
  routes = copy notebook.breaths[2].routes
  expect routes.map(route => route.breath) == solo("ABC-D ABD-bell ABD-C")
  (by_d, by_bell) = (routes[0], routes[1])
  notebook.breaths[2].routes = []

  notebook.breaths[1].routes = [by_d, by_bell]
  expect squeak(notebook) is none

  notebook.breaths[1].routes = [by_d]
  step = Step.squeak(1, [by_d], Chambers.one(3))
  expect squeak(notebook) == step

  apply(edit notebook, atlas, step)
  expect notebook.breaths.map(facts => facts.misses.names().join("")) == ["", "D", "D"]
}

test "carries on from a player's marks" {
  puzzle = puzzle_of(stub, [3, 2, 2, 1], [4, 3, 1])
  (marks, next) = each(
    ("", Step.needs_all(0, [0, 1, 2])),
    ("2nd: crosses A", Step.needs_all(0, [0, 2])),
    ("1st: crosses A\n2nd: crosses A\n3rd: crosses A\n3rd: misses C", Step.needs_all(2, [0, 1])),
    ("1st: crosses A\n2nd: crosses A\n3rd: A to hole B", Step.needs_all(1, [0, 1])),
  )
  expect step_after(puzzle, marked(puzzle, marks), :easy) == next
}

// The same chambers could also lead to hole G.
test "settling a route, or striking its rival, leaves it as the only one" {
  puzzle = printed(:medium, 7).puzzle
  chambers = "3rd: crosses ABDFHKNM"
  (marks, left) = each(
    ("", "ABDFHKNM-G ABDFHKNM-J"),
    ("3rd: ABDFHKNM to hole J", "ABDFHKNM-J"),
    ("3rd: not ABDFHKNM to hole G", "ABDFHKNM-J"),
  )
  (earlier, atlas) = (marked(puzzle, "{chambers}\n{marks}"), Atlas(puzzle.horn))
  var notebook = Notebook(puzzle)
  for step in earlier { apply(edit notebook, atlas, step) }
  notebook.list_routes(atlas, enough: 9)
  expect notebook.breaths[2].routes.map(route => route.breath) == solo(left)
  expect routes_left(puzzle, earlier, 2) == solo(left)
}
