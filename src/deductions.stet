// What it means to work a puzzle out without guessing, as the claims use it. A player knows only
// the sheet and what the `earlier` steps have said, so nothing here looks at a solution.
import ./chambers { Chambers }
import ./horn { max_chambers }
import ./notebook { Route }
import ./rules { Breath, Puzzle, is_route }
import ./solver { Grade, Step }

// Each step follows from the premises and the steps before it, none is harder than `limit`, and
// they settle every breath. The premises are where the player starts, so they needn't follow.
pub spec fn works_out(puzzle: Puzzle, steps: [Step], limit: Grade, premises: [Step]) -> Bool {
  if premises.size + steps.size > Size.max_items() { return false }  // No list holds more.
  (every at, step in steps {
    follows(puzzle, premises + steps[..at], step) and is_allowed(step, limit)
  }) and (every turn in 0..puzzle.notes.size { is_settled(puzzle, premises + steps, turn) })
}

// The table in README.md.
pub fn is_allowed(step: Step, limit: Grade) -> Bool {
  match step {
    :too_far(_, _) | :needs_all(_, _) | :used_up(_, _) | :only_route(_, _) => true
    :squeak(_, _, _) | :fork(_, _, _, _) => limit is not :easy
    :clash(_, _, _, _, _) => limit is :hard
    :marked(_) => false
  }
}

pub spec fn follows(puzzle: Puzzle, earlier: [Step], step: Step) -> Bool {
  size = puzzle.horn.size()
  match step {
    :too_far(turn, chambers) => is_turn(puzzle, turn) and every chamber in 0..size {
      if names(chambers, chamber) { not is_in_reach(puzzle, earlier, turn, chamber) }
    }
    :needs_all(chamber, turns) => 0 <= chamber < size and every turn in turns {
      is_turn(puzzle, turn)
        and most_crossings(earlier, chamber, puzzle.notes.size, [turn]) < puzzle.thickness[chamber]
    }
    :used_up(chamber, turns) => 0 <= chamber < size and every turn in turns {
      is_turn(puzzle, turn)
        and fewest_crossings(earlier, chamber, puzzle.notes.size, [turn])
          >= puzzle.thickness[chamber]
    }
    :only_route(turn, route) => lists_all(puzzle, earlier, turn, [route])
    :squeak(turn, routes, hole) => routes.size <= 3
      and lists_all(puzzle, earlier, turn, routes)
      and every chamber in 0..size {
        if names(hole, chamber) { routes.all(route => route.breath.exit == :hole(chamber)) }
      }
    :fork(turn, routes, crosses, misses) => routes.size <= 3
      and lists_all(puzzle, earlier, turn, routes)
      and every chamber in 0..size {
        every route in routes {
          if route.breath.chambers.has(chamber) {
            not names(misses, chamber)
          } else {
            not names(crosses, chamber)
          }
        }
      }
    :clash(turn, route, other, rivals, places) => is_turn(puzzle, turn)
      and turn != other
      and has_at_most(puzzle, earlier, turn, 4)
      and rivals.size <= 4
      and lists_all(puzzle, earlier, other, rivals)
      and every rival in rivals {
        any chamber in 0..size {
          names(places, chamber)
            and conflict(puzzle, earlier, turn, route.breath, other, rival.breath, chamber)
        }
      }
    :marked(_) => false
  }
}

pub fn is_turn(puzzle: Puzzle, turn: Int) -> Bool { 0 <= turn < puzzle.notes.size }

pub fn names(chambers: Chambers, chamber: Int) -> Bool {
  claim never panics

  0 <= chamber < max_chambers and chambers.has(chamber)
}

// What a step's words say, in `says_crosses`, `says_misses` and `strikes`.
pub fn says_crosses(step: Step, turn: Int, chamber: Int) -> Bool {
  match step {
    :needs_all(its_chamber, turns) => its_chamber == chamber and turns.has(turn)
    :only_route(its_turn, route) => its_turn == turn and route.breath.chambers.has(chamber)
    :fork(its_turn, _, crosses, _) => its_turn == turn and names(crosses, chamber)
    :marked(mark) => mark.turn == turn and match mark.finding {
      :crosses(chambers) => chambers.has(chamber)
      :settled(breath) => breath.chambers.has(chamber)
      :misses(_) | :struck(_) => false
    }
    :too_far(_, _) | :used_up(_, _) | :squeak(_, _, _) | :clash(_, _, _, _, _) => false
  }
}

pub fn says_misses(step: Step, turn: Int, chamber: Int) -> Bool {
  match step {
    :too_far(its_turn, chambers) => its_turn == turn and names(chambers, chamber)
    :used_up(its_chamber, turns) => its_chamber == chamber and turns.has(turn)
    :only_route(its_turn, route) => its_turn == turn and not route.breath.chambers.has(chamber)
    :squeak(its_turn, _, hole) => its_turn <= turn and names(hole, chamber)
    :fork(its_turn, _, _, misses) => its_turn == turn and names(misses, chamber)
    :marked(mark) => mark.turn == turn and match mark.finding {
      :misses(chambers) => chambers.has(chamber)
      :settled(breath) => not breath.chambers.has(chamber)
      :crosses(_) | :struck(_) => false
    }
    :needs_all(_, _) | :clash(_, _, _, _, _) => false
  }
}

pub fn strikes(step: Step, turn: Int, breath: Breath) -> Bool {
  match step {
    :clash(its_turn, route, _, _, _) => its_turn == turn and route.breath == breath
    :marked(mark) => mark.turn == turn and match mark.finding {
      :struck(route) => route == breath
      :settled(route) => route != breath
      :crosses(_) | :misses(_) => false
    }
    else => false
  }
}

pub fn must_cross(earlier: [Step], turn: Int, chamber: Int) -> Bool {
  earlier.any(step => says_crosses(step, turn, chamber))
}

pub fn must_miss(earlier: [Step], turn: Int, chamber: Int) -> Bool {
  earlier.any(step => says_misses(step, turn, chamber))
}

// How many of the first `count` breaths are known to cross the chamber, apart from those `aside`.
pub spec fn fewest_crossings(earlier: [Step], chamber: Int, count: Size, aside: [Int]) -> Int {
  range_list(0, count).count(turn => not aside.has(turn) and must_cross(earlier, turn, chamber))
}

// How many of them still might.
pub spec fn most_crossings(earlier: [Step], chamber: Int, count: Size, aside: [Int]) -> Int {
  range_list(0, count).count(turn => not aside.has(turn) and not must_miss(earlier, turn, chamber))
}

pub spec fn could_be_hole(puzzle: Puzzle, earlier: [Step], turn: Int, chamber: Int) -> Bool {
  is_turn(puzzle, turn)
    and 0 <= chamber < puzzle.horn.size()
    and most_crossings(earlier, chamber, turn, []) >= puzzle.thickness[chamber]
    and every later in turn..puzzle.notes.size { not must_cross(earlier, later, chamber) }
}

// Whether the earlier steps still leave this route open to the breath.
pub spec fn is_left(puzzle: Puzzle, earlier: [Step], turn: Int, breath: Breath) -> Bool {
  is_turn(puzzle, turn)
    and is_route(puzzle.horn, breath)
    and breath.chambers.size == puzzle.notes[turn]
    and (every chamber in 0..puzzle.horn.size() {
      if breath.chambers.has(chamber) {
        not must_miss(earlier, turn, chamber)
      } else {
        not must_cross(earlier, turn, chamber)
      }
    })
    and (if breath.exit is :hole(hole) {
      could_be_hole(puzzle, earlier, turn, hole) and not breath.chambers.has(hole)
    })
    and not earlier.any(step => strikes(step, turn, breath))
}

pub spec fn lists_all(puzzle: Puzzle, earlier: [Step], turn: Int, routes: [Route]) -> Bool {
  is_turn(puzzle, turn) and every breath: Breath {
    if is_left(puzzle, earlier, turn, breath) { routes.any(route => route.breath == breath) }
  }
}

pub spec fn has_at_most(puzzle: Puzzle, earlier: [Step], turn: Int, count: Int) -> Bool {
  any few: List<Breath> {
    few.size <= count and every breath: Breath {
      if is_left(puzzle, earlier, turn, breath) { few.has(breath) }
    }
  }
}

pub spec fn is_settled(puzzle: Puzzle, steps: [Step], turn: Int) -> Bool {
  every a: Breath {
    every b: Breath {
      if is_left(puzzle, steps, turn, a) and is_left(puzzle, steps, turn, b) { a == b }
    }
  }
}

// Whether the shortest way in to the chamber and out again is no longer than the note.
pub spec fn is_in_reach(puzzle: Puzzle, earlier: [Step], turn: Int, chamber: Int) -> Bool {
  is_turn(puzzle, turn) and any before in 0..puzzle.notes[turn] {
    is_near(puzzle, earlier, turn, :mouthpiece, chamber, before)
      and is_near(puzzle, earlier, turn, :way_out, chamber, puzzle.notes[turn] - 1 - before)
  }
}

pub type End = mouthpiece | way_out

// Whether the breath could go between this end and the chamber, by at most `between` others.
pub spec fn is_near(
  puzzle: Puzzle,
  earlier: [Step],
  turn: Int,
  end: End,
  chamber: Int,
  between: Int,
) -> Bool {
  decreases between

  if must_miss(earlier, turn, chamber) { return false }
  is_beside(puzzle, earlier, turn, end, chamber)
    or (between > 0 and any other in 0..puzzle.horn.size() {
      puzzle.horn.are_neighbors(other, chamber)
        and is_near(puzzle, earlier, turn, end, other, between - 1)
    })
}

pub spec fn is_beside(puzzle: Puzzle, earlier: [Step], turn: Int, end: End, chamber: Int) -> Bool {
  match end {
    :mouthpiece => puzzle.horn.is_inlet(chamber)
    :way_out => puzzle.horn.opens_to_bell(chamber) or any hole in 0..puzzle.horn.size() {
      puzzle.horn.are_neighbors(chamber, hole) and could_be_hole(puzzle, earlier, turn, hole)
    }
  }
}

// The later of two breaths would cross this chamber after the other escaped by it, or the two would
// melt it too much or too little, whatever the rest do.
pub spec fn conflict(
  puzzle: Puzzle,
  earlier: [Step],
  turn: Int,
  breath: Breath,
  other: Int,
  rival: Breath,
  chamber: Int,
) -> Bool {
  layers = puzzle.thickness.get(chamber) else return false
  (first, second) = if turn < other { (breath, rival) } else { (rival, breath) }
  rest = layers - Int(breath.chambers.has(chamber)) - Int(rival.chambers.has(chamber))
  (first.exit is :hole(hole) and hole == chamber and second.chambers.has(chamber))
    or rest < fewest_crossings(earlier, chamber, puzzle.notes.size, [turn, other])
    or rest > most_crossings(earlier, chamber, puzzle.notes.size, [turn, other])
}
