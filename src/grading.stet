// Shows that a puzzle can't be worked out by deductions of an easier grade, in any order. It finds
// a point at which they have nothing to add, and no chain of them can get past such a point.
import ./deductions {
  End, could_be_hole, fewest_crossings, follows, is_allowed, is_in_reach, is_left, is_near, is_turn,
  lists_all, most_crossings, must_cross, must_miss, says_crosses, says_misses, works_out,
}
import ./notebook { Route }
import ./referee { count_crossings, in_reach, routes_left }
import ./rules { Breath, Puzzle }
import ./solver { Grade, Step }

// The player starts from the premises, or from just some of them. The steps only suggest where to
// look: just before the first of them that's of this grade.
pub fn needs_its_grade(puzzle: Puzzle, steps: [Step], grade: Grade, premises: [Step] = []) -> Bool {
  claim if result {
    every easier: Grade {
      if Int(easier) < Int(grade) { never_works_out(puzzle, easier, premises) }
    }
  }

  if grade is :easy { return true }
  limit: Grade = if grade is :hard { :medium } else { :easy }
  first_harder = steps.find_where(step => not is_allowed(step, limit)) else return false
  known = premises + steps[..first_harder]

  left = List.filled_by(puzzle.notes.size, turn => routes_left(puzzle, known, turn))
  open_turn = left.find_where(routes => routes.size >= 2) else return false
  for turn in 0..puzzle.notes.size {
    invariant every done in 0..turn {
      every chamber in 0..puzzle.horn.size() {
        cannot_be_marked(puzzle, known, limit, done, chamber)
      }
    }

    for chamber in 0..puzzle.horn.size() {
      invariant every done in 0..chamber { cannot_be_marked(puzzle, known, limit, turn, done) }

      if not is_stuck_at(puzzle, known, limit, left, turn, chamber) { return false }
    }
  }

  // Any other chain only ever learns what's known here, so it's left with these two routes too.
  prove is_stuck(puzzle, known, limit)
  prove every start: List<Step> {
    every other: List<Step> {
      if is_among(start, known) { not works_out(puzzle, other, limit, start) }
    }
  } by {
    if is_among(start, known) and works_out(puzzle, other, limit, start) {
      stays_behind(puzzle, known, limit, start, other, other.size)
      leaves_more(puzzle, known, start + other)
      prove is_left(puzzle, start + other, open_turn, left[open_turn][0])
      prove is_left(puzzle, start + other, open_turn, left[open_turn][1])
    }
  }

  true
}

spec fn never_works_out(puzzle: Puzzle, limit: Grade, premises: [Step]) -> Bool {
  every start: List<Step> {
    every other: List<Step> {
      if is_among(start, premises) { not works_out(puzzle, other, limit, start) }
    }
  }
}

spec fn is_among(few: [Step], steps: [Step]) -> Bool {
  every step in few { steps.has(step) }
}

// Whether no deduction up to `limit` could add a mark for this breath and this chamber.
fn is_stuck_at(
  puzzle: Puzzle,
  known: [Step],
  limit: Grade,
  left: [List<Breath>],
  turn: Int,
  chamber: Int,
) -> Bool {
  proved require is_turn(puzzle, turn) and 0 <= chamber < puzzle.horn.size() and limit is not :hard
  proved require left.size == puzzle.notes.size
  proved require every at, routes in left { is_sample(puzzle, known, at, routes) }
  claim if result { cannot_be_marked(puzzle, known, limit, turn, chamber) }

  layers = puzzle.thickness[chamber]
  others = count_crossings(known, chamber, puzzle.notes.size, [turn])
  has_few = left[turn].size <= if limit is :easy { 1 } else { 3 }
  does_cross =
    others.most < layers or (has_few and left[turn].all(breath => breath.chambers.has(chamber)))
  does_miss = others.fewest >= layers
    or not in_reach(puzzle, known, turn)[chamber]
    or (has_few and left[turn].all(breath => not breath.chambers.has(chamber)))
    or (limit is :medium and left[..turn + 1].any(routes => {
      routes.size <= 3 and routes.all(breath => breath.exit == :hole(chamber))
    }))

  prove every at, breaths in left {
    every routes: List<Route> {
      if lists_all(puzzle, known, at, routes) { breaths.size <= routes.size }
    }
  } by {
    pigeonhole(breaths, breath => breath, routes.map(route => route.breath))
  }

  (must_cross(known, turn, chamber) or not does_cross)
    and (must_miss(known, turn, chamber) or not does_miss)
}

// Some of the routes that are left, with none twice.
spec fn is_sample(puzzle: Puzzle, known: [Step], turn: Int, routes: [Breath]) -> Bool {
  routes.all_distinct(breath => breath)
    and every breath in routes { is_left(puzzle, known, turn, breath) }
}

spec fn cannot_be_marked(
  puzzle: Puzzle,
  known: [Step],
  limit: Grade,
  turn: Int,
  chamber: Int,
) -> Bool {
  every step: Step {
    if is_allowed(step, limit) and follows(puzzle, known, step) {
      adds_nothing(known, step, turn, chamber)
    }
  }
}

spec fn adds_nothing(known: [Step], step: Step, turn: Int, chamber: Int) -> Bool {
  (if says_crosses(step, turn, chamber) { must_cross(known, turn, chamber) })
    and (if says_misses(step, turn, chamber) { must_miss(known, turn, chamber) })
}

spec fn is_stuck(puzzle: Puzzle, known: [Step], limit: Grade) -> Bool {
  every step: Step {
    if is_allowed(step, limit) and follows(puzzle, known, step) { is_old_news(puzzle, known, step) }
  }
}

spec fn is_old_news(puzzle: Puzzle, known: [Step], step: Step) -> Bool {
  step is not :clash(_, _, _, _, _) | :marked(_) and every turn in 0..puzzle.notes.size {
    every chamber in 0..puzzle.horn.size() { adds_nothing(known, step, turn, chamber) }
  }
}

// Whether `other` says nothing that isn't known.
spec fn is_behind(puzzle: Puzzle, known: [Step], other: [Step]) -> Bool {
  every step in other { known.has(step) or is_old_news(puzzle, known, step) }
}

proof fn stays_behind(
  puzzle: Puzzle,
  known: [Step],
  limit: Grade,
  start: [Step],
  other: [Step],
  count: Int,
) {
  require is_stuck(puzzle, known, limit), limit is not :hard, 0 <= count <= other.size
  require is_among(start, known), works_out(puzzle, other, limit, start)
  claim is_behind(puzzle, known, start + other[..count])

  if count > 0 {
    stays_behind(puzzle, known, limit, start, other, count - 1)
    still_follows(puzzle, known, start + other[..count - 1], other[count - 1])
  }
}

// Knowing more never spoils a step.
proof fn still_follows(puzzle: Puzzle, known: [Step], other: [Step], step: Step) {
  require is_behind(puzzle, known, other),
    follows(puzzle, other, step),
    step is not :clash(_, _, _, _, _)
  claim follows(puzzle, known, step)

  leaves_more(puzzle, known, other)
  reaches_more(puzzle, known, other)
  prove every chamber in 0..puzzle.horn.size() {
    every turn in 0..puzzle.notes.size {
      counts_less(known, other, chamber, puzzle.notes.size, [turn])
    }
  }
}

spec fn counts_less(known: [Step], other: [Step], chamber: Int, count: Size, aside: [Int]) -> Bool {
  fewest_crossings(other, chamber, count, aside) <= fewest_crossings(known, chamber, count, aside)
    and most_crossings(other, chamber, count, aside) >= most_crossings(known, chamber, count, aside)
}

proof fn allows_more_holes(puzzle: Puzzle, known: [Step], other: [Step]) {
  require is_behind(puzzle, known, other)
  claim every turn: Int {
    every hole: Int {
      if could_be_hole(puzzle, known, turn, hole) { could_be_hole(puzzle, other, turn, hole) }
    }
  }
}

proof fn leaves_more(puzzle: Puzzle, known: [Step], other: [Step]) {
  require is_behind(puzzle, known, other)
  claim every turn: Int {
    every breath: Breath {
      if is_left(puzzle, known, turn, breath) { is_left(puzzle, other, turn, breath) }
    }
  }

  allows_more_holes(puzzle, known, other)
}

proof fn reaches_more(puzzle: Puzzle, known: [Step], other: [Step]) {
  require is_behind(puzzle, known, other)
  claim every turn in 0..puzzle.notes.size {
    every chamber in 0..puzzle.horn.size() {
      if is_in_reach(puzzle, known, turn, chamber) { is_in_reach(puzzle, other, turn, chamber) }
    }
  } by {
    prove every between in 0..puzzle.notes[turn] {
      every end: End {
        if is_near(puzzle, known, turn, end, chamber, between) {
          is_near(puzzle, other, turn, end, chamber, between)
        }
      }
    } by {
      stays_near(puzzle, known, other, turn, end, between)
    }
  }
}

proof fn stays_near(
  puzzle: Puzzle,
  known: [Step],
  other: [Step],
  turn: Int,
  end: End,
  between: Int,
) {
  require is_behind(puzzle, known, other), is_turn(puzzle, turn), between >= 0
  claim every chamber in 0..puzzle.horn.size() {
    if is_near(puzzle, known, turn, end, chamber, between) {
      is_near(puzzle, other, turn, end, chamber, between)
    }
  }

  allows_more_holes(puzzle, known, other)
  if between > 0 { stays_near(puzzle, known, other, turn, end, between - 1) }
}
