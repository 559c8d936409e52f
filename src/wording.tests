import ./helpers { comb, each_piece, puzzle_of, solo, stub }
import ./solver { solve }

fn route(text: Str) -> Route {
  Route { breath: solo(text)[0], crosses: Chambers.empty(), hole: Chambers.empty() }
}

fn words(step: Step) -> Text { explain(puzzle_of(stub, [3, 2, 2, 1], [4, 3, 1]), step) }

test "each kind of step has its sentence" {
  expect words(:too_far(2, Chambers.of([1, 2, 3])))
    == "With a note of 1, the 3rd breath can't get to B, C or D and out again."
  expect words(:needs_all(1, [0, 1]))
    == "To melt B's 2 layers, the 1st and 2nd breaths must cross it."
  expect words(:used_up(3, [1]))
    == "Other breaths melt D's 1 layer, so the 2nd breath can't cross it."
  expect words(:only_route(0, route("ABCD-bell")))
    == "One route is left for the 1st breath: ABCD to the bell."
  expect words(:squeak(1, [route("ABC-D")], Chambers.one(3)))
    == "The 2nd breath goes ABC to hole D. So earlier breaths wore D through, and no later one crosses it."
  expect words(:fork(1, [route("ABD-bell"), route("ABD-C")], Chambers.of([1, 3]), Chambers.one(2)))
    == "The 2nd breath goes ABD to the bell or ABD to hole C. Either way, it crosses B and D, and misses C."
  expect words(:clash(1, route("ABD-C"), 0, [route("ABCD-bell")]))
    == "The 1st breath goes ABCD to the bell. The ice allows none of that if the 2nd goes ABD to hole C, so strike that route."
}

test "a long list of chambers is put the other way around" {
  puzzle = puzzle_of(comb, List.filled(11, 1), [2])
  expect explain(puzzle, :too_far(0, Chambers.matching(11, chamber => chamber >= 2)))
    == "With a note of 2, the 1st breath can't get to anything but A or B and out again."
}

test "a walkthrough has its caption, its steps and the answer" {
  puzzle = puzzle_of(stub, [3, 2, 2, 1], [4, 3, 1])
  piece = Composition {
    grade: :easy,
    number: 3,
    horn_name: "Stub",
    puzzle,
    answer: solo("ABCD-bell ABC-D A-B"),
    steps: solve(puzzle, :easy).steps,
  }

  expect walkthrough(piece) == """
    No. 3 · easy · Stub

     1. To melt A's 3 layers, the 1st, 2nd and 3rd breaths must cross it.
     2. With a note of 1, the 3rd breath can't get to B, C or D and out again.
     3. To melt B's 2 layers, the 1st and 2nd breaths must cross it.
     4. To melt C's 2 layers, the 1st and 2nd breaths must cross it.
     5. One route is left for the 2nd breath: ABC to hole D.
     6. To melt D's 1 layer, the 1st breath must cross it.

    That leaves one route for each breath:
      1st: ABCD to the bell
      2nd: ABC to hole D
      3rd: A to hole B

    """
}

test "a walkthrough leaves out no step, keeps their order, and marks the harder ones" {
  piece = each_piece()
  [_, steps, ending] = walkthrough(piece).split_text("\n\n").list() else panic("not three parts")
  expect steps.lines().size == piece.steps.size
  for at, line in steps.lines() {
    mark = match piece.steps[at] {
      :squeak(_, _, _) | :fork(_, _, _, _) => "(medium) "
      :clash(_, _, _, _) => "(hard) "
      else => ""
    }

    expect line.trim() == "{at + 1}. {mark}{explain(piece.puzzle, piece.steps[at])}"
  }

  routes = ending.lines()[1..].map(line => {
    "{line.words().get(1) else ""}-{line.words().last() else ""}"
  })

  expect solo(routes.join(" ")) == piece.answer
}
