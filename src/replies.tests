import ./helpers { each_piece, puzzle_of, solo, stub }
import ./solver { solve }

test "a walkthrough has its caption, its steps and the answer" {
  puzzle = puzzle_of(stub, [3, 2, 2, 1], [4, 3, 1])
  piece = Composition {
    grade: :easy,
    number: 3,
    horn_name: "Stub",
    puzzle,
    answer: solo("ABCD-bell ABC-D A-B"),
    steps: solve(puzzle, :easy).steps,
  }

  expect walkthrough(piece) == """
    No. 3 · easy · Stub

     1. To melt A's 3 layers, the 1st, 2nd and 3rd breaths must cross it.
     2. With a note of 1, the 3rd breath can't get to B, C or D and out again.
     3. To melt B's 2 layers, the 1st and 2nd breaths must cross it.
     4. To melt C's 2 layers, the 1st and 2nd breaths must cross it.
     5. One route is left for the 2nd breath: ABC to hole D.
     6. To melt D's 1 layer, the 1st breath must cross it.

    That leaves one route for each breath:
      1st: ABCD to the bell
      2nd: ABC to hole D
      3rd: A to hole B

    """
}

test "a walkthrough leaves out no step, keeps their order, and marks the harder ones" {
  piece = each_piece()
  [_, steps, ending] = walkthrough(piece).split_text("\n\n").list() else panic("not three parts")
  expect steps.lines().size == piece.steps.size
  for at, line in steps.lines() {
    mark = match piece.steps[at] {
      :squeak(_, _, _) | :fork(_, _, _, _) => "(medium) "
      :clash(_, _, _, _, _) => "(hard) "
      else => ""
    }

    expect line.trim()
      == "{at + 1}. {mark}{explain(piece.puzzle, piece.steps[..at], piece.steps[at])}"
  }

  routes = ending.lines()[1..].map(line => {
    "{line.words().get(1) else ""}-{line.words().last() else ""}"
  })

  expect solo(routes.join(" ")) == piece.answer
}
