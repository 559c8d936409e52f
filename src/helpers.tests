import /test/printed { all_printed }
import ./composer { Composition }
import ./horn { Horn, chamber_name, max_chambers }
import ./routes { routes_of_length }
import ./rules { Breath, Exit, Puzzle }
import ./solver { solve }

// Its chambers are lettered like this:
//        C
//   > A B D )
pub const stub = """
       o
  > o o o )
  """

//        C F J )
//   > A B E H L )
//        D G K )
pub const comb = """
       o o o )
  > o o o o o )
       o o o )
  """

pub const looped = """
     o o o o )
  > o   o   o )
     o o o o )
  """

fn chamber_named(name: Str) -> Int {
  for chamber in 0..max_chambers {
    if chamber_name(chamber) == name { return chamber }
  }

  panic("no such chamber")
}

// Reads breaths such as "ABD-bell ABC-D", in which each ends with its way out.
pub fn solo(text: Str) -> List<Breath> {
  text.words().map(word => {
    (route, some(way_out)) = word.cut('-') else panic("a breath needs a way out")
    exit: Exit = if way_out == "bell" { :bell } else { :hole(chamber_named(way_out)) }
    Breath { chambers: route.char_list().map(letter => chamber_named("{letter}")), exit }
  })
}

pub fn puzzle_of(drawing: Str, thickness: [Size], notes: [Size]) -> Puzzle {
  Puzzle { horn: Horn.from_drawing(drawing), thickness, notes }
}

// Runs the test once for each puzzle in test/printed.txt, without taking the time to compose it.
pub fn each_piece() -> Composition {
  card = each(all_printed())
  attempt = solve(card.puzzle, card.grade)
  Composition {
    grade: card.grade,
    number: card.number,
    horn_name: card.horn_name,
    puzzle: card.puzzle,
    answer: attempt.answer else panic("a printed puzzle can be solved"),
    steps: attempt.steps,
  }
}

// Makes up a performance by playing the solo backward, so that it's always legal. Each pick chooses
// a breath. Chambers that none of them crosses are holes from the start.
pub fn played_backward(drawing: Str, picks: [(u8, u16)]) -> (Puzzle, List<Breath>) {
  horn = Horn.from_drawing(drawing)
  var thickness: List<Size> = List.filled(horn.size(), 0), breaths = List<Breath>()
  for (length, pick) in picks {
    choices = routes_of_length(horn, 1 + Int(length) % 7).filter(breath => {
      :hole(hole) = breath.exit else return true
      thickness[hole] == 0 and not breath.chambers.has(hole)
    })

    if choices.is_empty() { continue }
    breath = choices[Int(pick) % choices.size]
    for chamber in breath.chambers { thickness[chamber] += 1 }
    breaths.insert(0, breath)
  }

  (Puzzle { horn, thickness, notes: breaths.map(breath => breath.chambers.size) }, breaths)
}

// The slow and obvious model: it tries every step of every breath in turn, by the sheet's words.
pub fn every_solution(puzzle: Puzzle) -> List<List<Breath>> {
  var found = List<List<Breath>>()
  explore(puzzle, puzzle.thickness, [], [], edit found)
  found
}

fn explore(
  puzzle: Puzzle,
  ice: [Size],
  done: [Breath],
  walk: [Int],
  edit found: List<List<Breath>>,
) {
  if done.size == puzzle.notes.size {
    if ice.sum() == 0 { found.push(done) }
    return
  }

  horn = puzzle.horn
  here = if walk.last() is some(last) { horn.chambers[last] } else { horn.mouthpiece }
  is_spent = walk.size == puzzle.notes[done.size]
  if is_spent and horn.bell.any(spot => spot.touches(here)) {
    explore(puzzle, ice, done + [Breath { chambers: walk, exit: :bell }], [], edit found)
  }

  for next, spot in horn.chambers {
    if not spot.touches(here) or walk.has(next) { continue }
    if is_spent and ice[next] == 0 {
      explore(puzzle, ice, done + [Breath { chambers: walk, exit: :hole(next) }], [], edit found)
    } else if not is_spent and ice[next] > 0 {
      var thinner = copy ice
      thinner[next] -= 1
      explore(puzzle, thinner, done, walk + [next], edit found)
    }
  }
}
