// Checks the solver's steps against src/deductions.stet. It goes by what each step says, and uses
// neither the solver's notebook nor its search for routes.
import ./deductions {
  End, conflict, could_be_hole, fewest_crossings, follows, is_allowed, is_beside, is_in_reach,
  is_left, is_near, is_turn, lists_all, most_crossings, must_cross, must_miss, names, strikes,
  works_out,
}
import ./notebook { Route }
import ./numbers { numbers_below }
import ./routes { routes_of_length }
import ./rules { Breath, Puzzle, can_travel }
import ./solver { Grade, Step }

// No deduction looks at a breath that has more routes than this.
const most_routes = 4

pub fn needs_no_guess(puzzle: Puzzle, steps: [Step], limit: Grade, premises: [Step] = []) -> Bool {
  claim if result { works_out(puzzle, steps, limit, premises) }

  var known = copy premises
  for step in steps {
    if not is_allowed(step, limit) or not is_sound(puzzle, known, step) { return false }
    known.push(step)
  }

  for turn in 0..puzzle.notes.size {
    if routes_left(puzzle, known, turn).size > 1 { return false }
  }

  true
}

pub fn is_sound(puzzle: Puzzle, earlier: [Step], step: Step) -> Bool {
  claim if result { follows(puzzle, earlier, step) }

  chambers = numbers_below(puzzle.horn.size())
  match step {
    :too_far(turn, beyond) => {
      if not is_turn(puzzle, turn) { return false }
      reach = in_reach(puzzle, earlier, turn)
      chambers.all(chamber => not (names(beyond, chamber) and reach[chamber]))
    }
    :needs_all(chamber, turns) => chambers.has(chamber) and turns.all(turn => {
      is_turn(puzzle, turn)
        and count_crossings(earlier, chamber, puzzle.notes.size, [turn]).most
          < puzzle.thickness[chamber]
    })
    :used_up(chamber, turns) => chambers.has(chamber) and turns.all(turn => {
      is_turn(puzzle, turn)
        and count_crossings(earlier, chamber, puzzle.notes.size, [turn]).fewest
          >= puzzle.thickness[chamber]
    })
    :only_route(turn, route) => is_full_list(puzzle, earlier, turn, [route], 1)
    :squeak(turn, routes, hole) => is_full_list(puzzle, earlier, turn, routes, 3)
      and chambers.all(chamber => {
        not names(hole, chamber) or routes.all(route => route.breath.exit == :hole(chamber))
      })
    :fork(turn, routes, crosses, misses) => is_full_list(puzzle, earlier, turn, routes, 3)
      and chambers.all(chamber => {
        routes.all(
          route => not names(
            if route.breath.chambers.has(chamber) { misses } else { crosses },
            chamber,
          )
        )
      })
    :clash(turn, route, other, rivals, places) => is_turn(puzzle, turn)
      and turn != other
      and routes_left(puzzle, earlier, turn).size <= most_routes
      and is_full_list(puzzle, earlier, other, rivals, most_routes)
      and rivals.all(rival => chambers.any(chamber => {
        names(places, chamber)
          and cannot_both_be(puzzle, earlier, turn, route.breath, other, rival.breath, chamber)
      }))
    :marked(_) => false
  }
}

fn is_full_list(puzzle: Puzzle, earlier: [Step], turn: Int, routes: [Route], limit: Int) -> Bool {
  claim if result {
    routes.size <= limit and lists_all(puzzle, earlier, turn, routes)
  }

  if not is_turn(puzzle, turn) or routes.size > limit { return false }
  left = routes_left(puzzle, earlier, turn)
  left.size <= most_routes and left.all(breath => routes.any(route => route.breath == breath))
}

// Stops once it has found more than `most_routes`.
pub fn routes_left(puzzle: Puzzle, earlier: [Step], turn: Int) -> List<Breath> {
  require is_turn(puzzle, turn)
  claim result.all_distinct(breath => breath)
  claim every breath in result { is_left(puzzle, earlier, turn, breath) }
  claim if result.size <= most_routes {
    every breath: Breath {
      if is_left(puzzle, earlier, turn, breath) { result.has(breath) }
    }
  }

  chambers = numbers_below(puzzle.horn.size())
  crossed = chambers.filter(chamber => must_cross(earlier, turn, chamber))
  missed = chambers.filter(chamber => must_miss(earlier, turn, chamber))
  holes = possible_holes(puzzle, earlier, turn)
  routes = routes_of_length(puzzle.horn, puzzle.notes[turn])

  var left = List<Breath>()
  for at, breath in routes {
    invariant every found in left { is_left(puzzle, earlier, turn, found) }
    invariant every seen in routes[..at] {
      if is_left(puzzle, earlier, turn, seen) { left.has(seen) }
    }

    if missed.any(chamber => breath.chambers.has(chamber)) { continue }
    if not crossed.all(chamber => breath.chambers.has(chamber)) { continue }
    if breath.exit is :hole(hole) and (not holes.has(hole) or breath.chambers.has(hole)) {
      continue
    }

    if earlier.any(step => strikes(step, turn, breath)) { continue }
    if breath.chambers.size != puzzle.notes[turn] or not can_travel(puzzle.horn, breath) {
      continue
    }

    prove is_left(puzzle, earlier, turn, breath)
    _ = left.push_unique(breath)
    if left.size > most_routes { break }
  }

  left
}

fn possible_holes(puzzle: Puzzle, earlier: [Step], turn: Int) -> List<Int> {
  require is_turn(puzzle, turn)
  claim every chamber: Int {
    result.has(chamber) == could_be_hole(puzzle, earlier, turn, chamber)
  }

  turns = numbers_below(puzzle.notes.size)
  numbers_below(puzzle.horn.size()).filter(chamber => {
    count_crossings(earlier, chamber, turn, []).most >= puzzle.thickness[chamber]
      and not turns.any(later => later >= turn and must_cross(earlier, later, chamber))
  })
}

pub data Crossings { fewest: Int, most: Int }

pub fn count_crossings(earlier: [Step], chamber: Int, count: Size, aside: [Int]) -> Crossings {
  claim result.fewest == fewest_crossings(earlier, chamber, count, aside)
  claim result.most == most_crossings(earlier, chamber, count, aside)

  var fewest = 0, most = 0
  for turn in 0..count {
    invariant most == most_crossings(earlier, chamber, turn, aside)

    if aside.has(turn) { continue }
    if must_cross(earlier, turn, chamber) { fewest += 1 }
    if not must_miss(earlier, turn, chamber) { most += 1 }
  }

  Crossings { fewest, most }
}

pub fn in_reach(puzzle: Puzzle, earlier: [Step], turn: Int) -> List<Bool> {
  require is_turn(puzzle, turn)
  claim result.size == puzzle.horn.size()
  claim every chamber, is_in in result { is_in == is_in_reach(puzzle, earlier, turn, chamber) }

  note = puzzle.notes[turn]
  (way_in, way_out) =
    (rings(puzzle, earlier, turn, :mouthpiece), rings(puzzle, earlier, turn, :way_out))
  splits = numbers_below(note)
  List.filled_by(puzzle.horn.size(), chamber => {
    splits.any(before => way_in[before][chamber] and way_out[note - 1 - before][chamber])
  })
}

// Item n says which chambers have at most n others between them and this end.
fn rings(puzzle: Puzzle, earlier: [Step], turn: Int, end: End) -> List<List<Bool>> {
  require is_turn(puzzle, turn)
  claim result.size == puzzle.notes[turn]
  claim every between, ring in result { is_ring(puzzle, earlier, turn, end, between, ring) }

  horn = puzzle.horn
  chambers = numbers_below(horn.size())
  is_open = chambers.map(chamber => not must_miss(earlier, turn, chamber))
  holes = possible_holes(puzzle, earlier, turn)
  starts = chambers.map(chamber => match end {
    :mouthpiece => horn.is_inlet(chamber)
    :way_out => horn.opens_to_bell(chamber) or holes.any(hole => horn.are_neighbors(chamber, hole))
  })

  prove every chamber, is_start in starts {
    is_start == is_beside(puzzle, earlier, turn, end, chamber)
  }

  var found = List<List<Bool>>()
  var ring = chambers.map(chamber => is_open[chamber] and starts[chamber])
  for between in 0..puzzle.notes[turn] {
    invariant is_ring(puzzle, earlier, turn, end, between, ring)
    invariant found.size == between
    invariant every at, done in found { is_ring(puzzle, earlier, turn, end, at, done) }

    found.push(ring)
    ring = chambers.map(chamber => {
      is_open[chamber]
        and (starts[chamber]
          or chambers.any(other => ring[other] and horn.are_neighbors(other, chamber)))
    })
  }

  found
}

spec fn is_ring(
  puzzle: Puzzle,
  earlier: [Step],
  turn: Int,
  end: End,
  between: Int,
  ring: [Bool],
) -> Bool {
  ring.size == puzzle.horn.size() and every chamber, is_in in ring {
    is_in == is_near(puzzle, earlier, turn, end, chamber, between)
  }
}

fn cannot_both_be(
  puzzle: Puzzle,
  earlier: [Step],
  turn: Int,
  breath: Breath,
  other: Int,
  rival: Breath,
  chamber: Int,
) -> Bool {
  claim result == conflict(puzzle, earlier, turn, breath, other, rival, chamber)

  (first, second) = if turn < other { (breath, rival) } else { (rival, breath) }
  rest = count_crossings(earlier, chamber, puzzle.notes.size, [turn, other])
  own = Int(breath.chambers.has(chamber)) + Int(rival.chambers.has(chamber))
  if not rest.fewest <= puzzle.thickness[chamber] - own <= rest.most { return true }
  first.exit == :hole(chamber) and second.chambers.has(chamber)
}
