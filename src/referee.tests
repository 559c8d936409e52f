import ./chambers { Chambers }
import ./helpers { bare_route, bare_routes, each_piece, marked, puzzle_of, solo, stub }

test "accepts the steps of every printed puzzle, but not under an easier grade" {
  piece = each_piece()
  for limit in Grade.all {
    expect needs_no_guess(piece.puzzle, piece.steps, limit) == (Int(limit) >= Int(piece.grade))
  }
}

test "refuses steps that stop short, or come before what they rest on" {
  piece = each_piece()
  expect not needs_no_guess(piece.puzzle, piece.steps[..3], :hard)
  expect not needs_no_guess(piece.puzzle, piece.steps.reversed(), :hard)
}

// The same step, with its first route left off the list.
fn shortened(step: Step) -> Step? {
  match step {
    :squeak(turn, routes, hole) => :squeak(turn, routes[1..], hole)
    :fork(turn, routes, crosses, misses) => :fork(turn, routes[1..], crosses, misses)
    :clash(turn, route, other, rivals, places) => :clash(turn, route, other, rivals[1..], places)
    else => none
  }
}

test "refuses a squeak, a fork or a clash that leaves out a route" {
  piece = each_piece()
  for at, step in piece.steps {
    short = shortened(step) else continue
    expect not is_sound(piece.puzzle, piece.steps[..at], short)
  }
}

test "refuses a clash that names the wrong place" {
  piece = each_piece()
  for at, step in piece.steps {
    :clash(turn, route, other, rivals, _) = step else continue

    // Where all the routes agree with the answer, the ice has nothing against them.
    harmless = Chambers.matching(piece.puzzle.horn.size(), chamber => {
      route.crosses.has(chamber)
        and piece.answer.all(breath => breath.chambers.has(chamber))
        and rivals.all(rival => rival.crosses.has(chamber))
    })

    expect not is_sound(
      piece.puzzle,
      piece.steps[..at],
      :clash(turn, route, other, rivals, harmless),
    )
  }
}

// The answer is ABCD-bell ABC-D A-B, so what each of these steps concludes is true. But on the bare
// sheet, none has the reason that it gives.
test "refuses a lucky guess of any kind" {
  puzzle = puzzle_of(stub, [3, 2, 2, 1], [4, 3, 1])
  (none_of, c, d) = (Chambers.empty(), Chambers.one(2), Chambers.one(3))
  guess = each(
    Step.too_far(1, d),
    :needs_all(2, [1]),
    :used_up(3, [1]),
    :only_route(1, bare_route("ABC-D")),
    :squeak(1, bare_routes("ABC-D ABD-bell"), d),
    :fork(1, bare_routes("ABC-D ABD-bell"), c, none_of),
    :fork(1, bare_routes("ABC-D ABD-bell"), none_of, d),
    :clash(0, bare_route("ABDC-B"), 2, bare_routes("A-B"), Chambers.of([0, 1, 2, 3])),
    marked(puzzle, "2nd: crosses C")[0],
  )
  expect not is_sound(puzzle, [], guess)
}

test "takes just the premises on trust, and still wants every breath settled" {
  puzzle = puzzle_of(stub, [3, 2, 2, 1], [4, 3, 1])
  marks = marked(puzzle, "1st: ABCD to the bell\n3rd: A to hole B\n2nd: ABC to hole D")
  trusted = each(0..3)
  expect needs_no_guess(puzzle, [], :easy, premises: marks)
  expect not needs_no_guess(puzzle, marks[trusted..], :easy, premises: marks[..trusted])
  expect not needs_no_guess(puzzle, [], :easy, premises: marks[..2])
}
