// Composes puzzles. It keeps a few drafts, gives each some earlier breaths to try, and carries on
// with the most promising of those that the solver can still work out.
//
// Any change here, or to the molds or the solver, changes which puzzle each number gives.
import random
import ./deductions { works_out }
import ./draft { Draft }
import ./grading { needs_its_grade }
import ./horn { Spot }
import ./molds { Mold, molds_for }
import ./referee { needs_no_guess }
import ./rules { Breath, Puzzle, solves }
import ./solver { Attempt, Grade, Step, solve }
import ./uniqueness { is_only_solution }

const drafts_kept = 30
const tries_per_note = 3000

pub type Number = Int where it >= 1

pub data Composition {
  grade: Grade,
  number: Number,
  horn_name: Text,
  puzzle: Puzzle,
  answer: List<Breath>,
  steps: List<Step>,
}

// `opening` is roughly the first note.
data Plan { note_count: Int, opening: Int, fewest_chambers: Int, fewest_at_bell: Int }

table plan_for(grade: Grade) -> Plan {
  :easy   => Plan { note_count: 5, opening: 9, fewest_chambers: 14, fewest_at_bell: 2 }
  :medium => Plan { note_count: 6, opening: 11, fewest_chambers: 18, fewest_at_bell: 3 }
  :hard   => Plan { note_count: 7, opening: 12, fewest_chambers: 20, fewest_at_bell: 3 }
}

// A higher note crosses fewer chambers. The tune may dip, but each note is higher than the one two
// before it, and the last is higher than all the rest.
spec fn climbs(notes: [Size]) -> Bool {
  (every turn in 2..notes.size { notes[turn] < notes[turn - 2] })
    and (every turn in 0..notes.size - 1 { notes[notes.size - 1] < notes[turn] })
}

// It runs from high A, which is one chamber, down to middle C.
spec fn is_in_range(notes: [Size]) -> Bool {
  every note in notes { 1 <= note <= 13 }
}

// It uses no port, so no clock, file or fresh random number can change what a number gives.
pub fn compose(grade: Grade, number: Number) -> Composition uses nothing {
  claim result.grade == grade and result.number == number
  claim climbs(result.puzzle.notes) and is_in_range(result.puzzle.notes)
  claim result.puzzle.notes.size == match grade {
    :easy => 5
    :medium => 6
    :hard => 7
  }

  claim solves(result.puzzle, result.answer)
  claim every other: List<Breath> {
    if solves(result.puzzle, other) { other == result.answer }
  }

  claim works_out(result.puzzle, result.steps, grade, premises: [])
  claim every easier: Grade {
    every other: List<Step> {
      if Int(easier) < Int(grade) { not works_out(result.puzzle, other, easier, premises: []) }
    }
  }

  piece = search(grade, number)
  if not is_only_solution(piece.puzzle, piece.answer) { panic("the solver took an unsound step") }
  if not needs_no_guess(piece.puzzle, piece.steps, grade) { panic("the solver made a leap") }
  if not needs_its_grade(piece.puzzle, piece.steps, grade) {
    panic("the solver missed an easier step")
  }

  piece
}

fn search(grade: Grade, number: Number) -> Composition {
  claim result.grade == grade and result.number == number
  claim climbs(result.puzzle.notes) and is_in_range(result.puzzle.notes)
  claim result.puzzle.notes.size == plan_for(grade).note_count

  var rng = random.stream(number, Int(grade))
  molds = molds_for(grade)
  mold = molds[(number - 1) % molds.size]
  plan = plan_for(grade)

  // A run that ends with nothing good enough starts over.
  loop {
    var drafts: List<Draft> = [Draft.empty()]
    ending = rng.between(1, 3)
    for turn in reverse 0..plan.note_count {
      invariant every draft in drafts { has_tune(draft, plan.note_count - turn) }

      aim = plan.opening - (plan.opening - ending) * turn / (plan.note_count - 1)
      drafts = lengthen(drafts, mold, grade, aim, turn, edit rng)
    }

    for draft in drafts {
      if draft.chambers.size < plan.fewest_chambers or at_bell(draft, mold) < plan.fewest_at_bell {
        continue
      }

      puzzle = draft.puzzle(mold)
      attempt = solve(puzzle, grade)
      if attempt.answer is some(answer) and attempt.grade() == grade {
        return Composition {
          grade,
          number,
          horn_name: mold.name,
          puzzle,
          answer,
          steps: attempt.steps,
        }
      }
    }
  }
}

spec fn has_tune(draft: Draft, note_count: Int) -> Bool {
  climbs(draft.notes()) and is_in_range(draft.notes()) and draft.walks.size == note_count
}

// Returns the best drafts that have one more breath, at this turn, whose note is close to `aim`.
fn lengthen(
  drafts: [Draft],
  mold: Mold,
  grade: Grade,
  aim: Int,
  turn: Int,
  edit rng: random.Rng,
) -> List<Draft> {
  spec note_count = plan_for(grade).note_count - turn
  proved require aim <= 12 and every draft in drafts { has_tune(draft, note_count - 1) }
  claim every draft in result { has_tune(draft, note_count) }

  if drafts.is_empty() { return [] }

  var scored = List<(Int, Draft)>(), seen = Set<(List<List<Spot>>, List<Spot>)>()

  // The first breath is the hardest to find, since it has to make all the holes that are left.
  tries = if turn == 0 { 3 * tries_per_note } else { tries_per_note }
  for _ in 0..tries {
    invariant every entry in scored { has_tune(entry.1, note_count) }

    parent = drafts[rng.below(drafts.size)]
    note = aim + if parent.walks.is_empty() { 0 } else { rng.between(-2, 1) }
    if not can_precede(note, parent.notes()) { continue }

    draft = parent.with_earlier_breath(mold, note, edit rng) else continue
    if turn == 0 and not draft.holes.is_empty() { continue }  // The horn starts out whole.
    if not seen.add((draft.walks, draft.holes)) { continue }

    attempt = solve(draft.puzzle(mold), grade)
    if attempt.answer is not none {
      scored.push((promise(draft, attempt) - 4 * note + rng.below(24), draft))
    }
  }

  scored.sort_by(((score, _)) => -score)
  scored.first_items(drafts_kept).map(((_, draft)) => draft)
}

fn can_precede(note: Int, later: [Size]) -> Bool {
  claim if climbs(later) and is_in_range(later) and 1 <= note <= 13 {
    result == climbs([note] + later)
  }

  note >= 1 and note > (later.get(1) else later.first() else 0)
}

fn at_bell(draft: Draft, mold: Mold) -> Int {
  draft.chambers.count(spot => mold.bell.any(bell => bell.touches(spot)))
}

// Favors a large, closely packed horn with room to grow, and a solo that takes some thought.
fn promise(draft: Draft, attempt: Attempt) -> Int {
  shared_walls = draft.chambers.sum(a => draft.chambers.count(b => a.touches(b))) / 2
  has_squeak = attempt.steps.any(step => step is :squeak(_, _, _))
  4 * draft.chambers.size
    + 2 * shared_walls
    - 9 * draft.holes.size
    - 3 * draft.barred.size
    + 8 * Int(attempt.grade())
    + 8 * Int(has_squeak)
}
