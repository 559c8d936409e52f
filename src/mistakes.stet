// Judges a player's mark, by the sheet and by the solution.
import ./horn { Horn }
import ./marks { Mark }
import ./rules { Breath, Puzzle, is_route, solves }

pub type Place = mouthpiece | chamber(Int) | bell

pub type Mistake =
  // The sheet itself forbids the route, for one of these three reasons.
  | wrong_length(note: Size)
  | comes_back(chamber: Int)
  | no_way(from: Place, to: Place)
  // Only the solution shows these two.
  | wrong_route
  | wrong_about(chamber: Int)

// A mark is right if it's true of the answer. But striking a route that was never possible is a
// slip.
pub spec fn is_right(puzzle: Puzzle, answer: [Breath], mark: Mark) -> Bool {
  truth = answer.get(mark.turn) else return false
  match mark.finding {
    :crosses(chambers) => every chamber in chambers { truth.chambers.has(chamber) }
    :misses(chambers) => every chamber in chambers { not truth.chambers.has(chamber) }
    :settled(breath) => breath == truth
    :struck(breath) => breath != truth and fits_the_sheet(puzzle.horn, truth.chambers.size, breath)
  }
}

spec fn fits_the_sheet(horn: Horn, note: Int, breath: Breath) -> Bool {
  breath.chambers.size == note
    and is_route(horn, breath)
    and not (breath.exit is :hole(hole) and breath.chambers.has(hole))
}

pub fn mistake_in(puzzle: Puzzle, answer: [Breath], mark: Mark) -> Mistake? {
  claim if solves(puzzle, answer) { (result is none) == is_right(puzzle, answer, mark) }

  (truth, note) = (answer[mark.turn], puzzle.notes[mark.turn])
  match mark.finding {
    :crosses(chambers) =>
      :wrong_about(try chambers.first_where(chamber => not truth.chambers.has(chamber)))
    :misses(chambers) =>
      :wrong_about(try chambers.first_where(chamber => truth.chambers.has(chamber)))
    :settled(breath) | :struck(breath) => {
      if why_forbidden(puzzle.horn, note, breath) is some(reason) { return reason }
      if (breath == truth) == (mark.finding is :settled(_)) { none } else { :wrong_route }
    }
  }
}

// Checks the route's length, and then follows it to its first bad move.
fn why_forbidden(horn: Horn, note: Size, breath: Breath) -> Mistake? {
  claim (result is none) == fits_the_sheet(horn, note, breath)

  walk = breath.chambers
  if walk.size != note { return :wrong_length(note) }
  for at, chamber in walk {
    if bad_move(horn, walk[..at], chamber) is some(reason) { return reason }
  }

  last = walk[walk.size - 1]
  match breath.exit {
    :hole(hole) => bad_move(horn, walk, hole)
    :bell => if horn.opens_to_bell(last) { none } else { :no_way(:chamber(last), :bell) }
  }
}

// What's wrong with going on to `next` after this walk, if anything.
fn bad_move(horn: Horn, walk: [Int], next: Int) -> Mistake? {
  if walk.has(next) { return :comes_back(next) }
  match walk.last() {
    none if not horn.is_inlet(next) => :no_way(:mouthpiece, :chamber(next))
    some(last) if not horn.are_neighbors(last, next) => :no_way(:chamber(last), :chamber(next))
    else => none
  }
}
