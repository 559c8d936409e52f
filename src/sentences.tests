import /test/printed { printed }
import ./helpers { bare_route, bare_routes, comb, each_piece, marked, puzzle_of, stub }
import ./solver { solve }

fn words(step: Step) -> Text { explain(puzzle_of(stub, [3, 2, 2, 1], [4, 3, 1]), [], step) }

test "each kind of step has its sentence" {
  expect words(:too_far(2, Chambers.of([1, 2, 3])))
    == "With a note of 1, the 3rd breath can't get to B, C or D and out again."
  expect words(:needs_all(1, [0, 1]))
    == "To melt B's 2 layers, the 1st and 2nd breaths must cross it."
  expect words(:used_up(3, [1]))
    == "Other breaths melt D's 1 layer, so the 2nd breath can't cross it."
  expect words(:only_route(0, bare_route("ABCD-bell")))
    == "One route is left for the 1st breath: ABCD to the bell."
  expect words(:squeak(1, bare_routes("ABC-D"), Chambers.one(3)))
    == "The 2nd breath goes ABC to hole D. So earlier breaths wore D through, and no later one crosses it."
  expect words(:fork(1, bare_routes("ABD-bell ABD-C"), Chambers.of([1, 3]), Chambers.one(2)))
    == "The 2nd breath goes ABD to the bell or ABD to hole C. Either way, it crosses B and D, and misses C."
  expect words(:clash(1, bare_route("ABD-C"), 0, bare_routes("ABCD-bell"), Chambers.one(2)))
    == "The 1st breath goes ABCD to the bell. The ice at C allows none of that if the 2nd goes ABD to hole C, so strike that route."
}

test "a long list of chambers is put the other way around" {
  puzzle = puzzle_of(comb, List.filled(11, 1), [2])
  expect explain(puzzle, [], :too_far(0, Chambers.matching(11, chamber => chamber >= 2)))
    == "With a note of 2, the 1st breath can't get to anything but A or B and out again."
}

test "what's already missed shortens that list, but never turns one around" {
  puzzle = puzzle_of(comb, List.filled(11, 1), [2])
  earlier = marked(puzzle, "1st: misses KL")
  expect explain(puzzle, earlier, :too_far(0, Chambers.of([2, 3, 4, 5, 6, 7, 8])))
    == "With a note of 2, the 1st breath can't get to anything but A or B and out again."
  expect explain(puzzle, earlier, :too_far(0, Chambers.of([3, 4, 5, 6, 7, 8])))
    == "With a note of 2, the 1st breath can't get to D, E, F, G, H or J and out again."
}

// What a sentence names, in order: its ordinals, numbers, chambers, routes and bells.
fn named_in(sentence: Str) -> List<Text> {
  sentence.replace("'s", "").words().map(word => "{word.trim_chars(punctuation)}").filter(word => {
    word == "bell" or word[0].is_digit() or word == word.upper_ascii()
  })
}

const punctuation = ascii_set(",.:")

fn turn_names(turns: [Int]) -> List<Text> {
  turns.map(turn => "{["1st", "2nd", "3rd", "4th", "5th", "6th", "7th"][turn]}")
}

fn letters_where(puzzle: Puzzle, is_named: fn(Int) -> Bool) -> List<Text> {
  var letters = List<Text>()
  for chamber in 0..puzzle.horn.size() {
    if is_named(chamber) { letters.push(chamber_name(chamber)) }
  }

  letters
}

fn route_names(routes: [Route]) -> List<Text> {
  var names = List<Text>()
  for route in routes {
    names.push(route.breath.chambers.map(chamber => chamber_name(chamber)).join(""))
    names.push(if route.breath.exit is :hole(hole) { chamber_name(hole) } else { "bell" })
  }

  names
}

// The referee checks a step in memory. A player needs all of it on paper, with no route left out.
test "a sentence names every breath, chamber and route of its step, and no others" {
  piece = each_piece()
  puzzle = piece.puzzle
  for index, step in piece.steps {
    earlier = piece.steps[..index]
    sentence = explain(puzzle, earlier, step)
    expect named_in(sentence) == match step {
      :too_far(turn, chambers) => {
        is_reversed = sentence.contains("anything but")
        ["{puzzle.notes[turn]}"]
          + turn_names([turn])
          + letters_where(
            puzzle,
            at => chambers.has(at) != is_reversed and not must_miss(earlier, turn, at),
          )
      }
      :needs_all(chamber, turns) | :used_up(chamber, turns) =>
        ["{chamber_name(chamber)}", "{puzzle.thickness[chamber]}"] + turn_names(turns)
      :only_route(turn, route) => turn_names([turn]) + route_names([route])
      :squeak(turn, routes, hole) =>
        turn_names([turn]) + route_names(routes) + letters_where(puzzle, at => hole.has(at))
      :fork(turn, routes, crosses, misses) => turn_names([turn])
        + route_names(routes)
        + letters_where(puzzle, at => crosses.has(at))
        + letters_where(puzzle, at => misses.has(at))
      :clash(turn, route, other, rivals, places) => turn_names([other])
        + route_names(rivals)
        + letters_where(puzzle, at => places.has(at))
        + turn_names([turn])
        + route_names([route])
      :marked(_) => panic("the solver starts from no marks")
    }
  }
}

test "a fork that only crosses, or only misses, says which" {
  (routes, none_of) = (bare_routes("ABD-bell ABD-C"), Chambers.empty())
  expect words(:fork(1, routes, Chambers.one(3), none_of)).ends_with("Either way, it crosses D.")
  expect words(:fork(1, routes, none_of, Chambers.one(2))).ends_with("Either way, it misses C.")
}

test "step 17 of medium 7 lists three routes, and doesn't say \"Either way\"" {
  puzzle = printed(:medium, 7).puzzle
  steps = solve(puzzle, :medium).steps
  expect explain(puzzle, steps[..16], steps[16])
    == "The 4th breath goes ABDGMN to hole K, ABEGMN to hole K or ABEJMN to hole K. In each case, it misses C, F, H, L and P."
}

test "step 28 of hard 7 names two places for its three routes" {
  puzzle = printed(:hard, 7).puzzle
  steps = solve(puzzle, :hard).steps
  expect explain(puzzle, steps[..27], steps[27])
    == "The 4th breath goes ABDHNQTW to the bell, ABGHNQTW to the bell or ABGLNQTW to the bell. The ice at D and G allows none of that if the 5th goes ABDGHK to hole N, so strike that route."
}

// This counts the routes as a reader does, by the ways out that the sentence names.
test "a step sums up two routes with \"Either way\", and three with \"In each case\"" {
  piece = each_piece()
  for at, step in piece.steps {
    sentence = explain(piece.puzzle, piece.steps[..at], step)
    routes = sentence.count(" to hole ") + sentence.count(" to the bell")
    sums_up = step is :fork(_, _, _, _)
    expect sentence.contains(". Either way, it ") == (sums_up and routes == 2)
    expect sentence.contains(". In each case, it ") == (sums_up and routes == 3)
  }
}
