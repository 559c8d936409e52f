import ./helpers { comb, puzzle_of, solo, stub }

fn route(text: Str) -> Route {
  Route { breath: solo(text)[0], crosses: Chambers.empty(), hole: Chambers.empty() }
}

fn words(step: Step) -> Text { explain(puzzle_of(stub, [3, 2, 2, 1], [4, 3, 1]), step) }

test "each kind of step has its sentence" {
  expect words(:too_far(2, Chambers.of([1, 2, 3])))
    == "With a note of 1, the 3rd breath can't get to B, C or D and out again."
  expect words(:needs_all(1, [0, 1]))
    == "To melt B's 2 layers, the 1st and 2nd breaths must cross it."
  expect words(:used_up(3, [1]))
    == "Other breaths melt D's 1 layer, so the 2nd breath can't cross it."
  expect words(:only_route(0, route("ABCD-bell")))
    == "One route is left for the 1st breath: ABCD to the bell."
  expect words(:squeak(1, [route("ABC-D")], Chambers.one(3)))
    == "The 2nd breath goes ABC to hole D. So earlier breaths wore D through, and no later one crosses it."
  expect words(:fork(1, [route("ABD-bell"), route("ABD-C")], Chambers.of([1, 3]), Chambers.one(2)))
    == "The 2nd breath goes ABD to the bell or ABD to hole C. Either way, it crosses B and D, and misses C."
  expect words(:clash(1, route("ABD-C"), 0, [route("ABCD-bell")]))
    == "The 1st breath goes ABCD to the bell. The ice allows none of that if the 2nd goes ABD to hole C, so strike that route."
}

test "a long list of chambers is put the other way around" {
  puzzle = puzzle_of(comb, List.filled(11, 1), [2])
  expect explain(puzzle, :too_far(0, Chambers.matching(11, chamber => chamber >= 2)))
    == "With a note of 2, the 1st breath can't get to anything but A or B and out again."
}
