import /test/printed { Printed, all_printed }
import ./chambers { Chambers }
import ./composer { Composition }
import ./horn { Horn, chamber_name, max_chambers }
import ./notebook { Route }
import ./pencil { read_marks }
import ./routes { routes_of_length }
import ./rules { Breath, Exit, Puzzle }
import ./solver { Step, solve }

// Its chambers are lettered like this:
//        C
//   > A B D )
pub const stub = """
       o
  > o o o )
  """

//        C F J )
//   > A B E H L )
//        D G K )
pub const comb = """
       o o o )
  > o o o o o )
       o o o )
  """

pub const looped = """
     o o o o )
  > o   o   o )
     o o o o )
  """

fn chamber_named(name: Str) -> Int {
  for chamber in 0..max_chambers {
    if chamber_name(chamber) == name { return chamber }
  }

  panic("no such chamber")
}

// Reads breaths such as "ABD-bell ABC-D", in which each ends with its way out.
pub fn solo(text: Str) -> List<Breath> {
  text.words().map(word => {
    (route, some(way_out)) = word.cut('-') else panic("a breath needs a way out")
    exit: Exit = if way_out == "bell" { :bell } else { :hole(chamber_named(way_out)) }
    Breath { chambers: route.char_list().map(letter => chamber_named("{letter}")), exit }
  })
}

// Reads routes as `solo` does. Unlike `Route.new`, it leaves their sets empty. Those are the
// solver's shortcuts, so a sentence or a check that went by them, and not by the breath, fails its
// test.
pub fn bare_routes(text: Str) -> List<Route> {
  solo(text).map(breath => Route { breath, crosses: Chambers.empty(), hole: Chambers.empty() })
}

pub fn bare_route(text: Str) -> Route { bare_routes(text)[0] }

pub fn marked(puzzle: Puzzle, marks: Str) -> List<Step> {
  read_marks(puzzle, marks).map(line => Step.marked(line.mark))
}

pub fn puzzle_of(drawing: Str, thickness: [Size], notes: [Size]) -> Puzzle {
  Puzzle { horn: Horn.from_drawing(drawing), thickness, notes }
}

// Runs the test once for each puzzle in test/printed.txt, without taking the time to compose it.
pub fn each_piece() -> Composition { piece_of(each(all_printed())) }

pub fn piece_of(card: Printed) -> Composition {
  attempt = solve(card.puzzle, card.grade)
  Composition {
    grade: card.grade,
    number: card.number,
    horn_name: card.horn_name,
    puzzle: card.puzzle,
    answer: attempt.answer else panic("a printed puzzle can be solved"),
    steps: attempt.steps,
  }
}

// Makes up a performance by playing the solo backward, so that it's always legal. Each pick chooses
// a breath. Chambers that none of them crosses are holes from the start.
pub fn played_backward(drawing: Str, picks: [(u8, u16)]) -> (Puzzle, List<Breath>) {
  horn = Horn.from_drawing(drawing)
  var thickness: List<Size> = List.filled(horn.size(), 0), breaths = List<Breath>()
  for (length, pick) in picks {
    choices = routes_of_length(horn, 1 + Int(length) % 7).filter(breath => {
      :hole(hole) = breath.exit else return true
      thickness[hole] == 0 and not breath.chambers.has(hole)
    })

    if choices.is_empty() { continue }
    breath = choices[Int(pick) % choices.size]
    for chamber in breath.chambers { thickness[chamber] += 1 }
    breaths.insert(0, breath)
  }

  (Puzzle { horn, thickness, notes: breaths.map(breath => breath.chambers.size) }, breaths)
}

// The slow and obvious model: it tries every step of every breath in turn, by the sheet's words.
pub fn every_solution(puzzle: Puzzle) -> List<List<Breath>> {
  var found = List<List<Breath>>()
  explore(puzzle, puzzle.thickness, [], edit found)
  found
}

fn explore(puzzle: Puzzle, ice: [Size], done: [Breath], edit found: List<List<Breath>>) {
  if done.size == puzzle.notes.size {
    if ice.sum() == 0 { found.push(done) }
    return
  }

  for breath in playable(puzzle.horn, ice, puzzle.notes[done.size], []) {
    explore(puzzle, melted(ice, breath), done + [breath], edit found)
  }
}

// For each turn, every breath that some solution has there. A loose puzzle can have millions of
// solutions, so this goes on just once from each state of the ice.
pub fn breaths_in_solutions(puzzle: Puzzle) -> List<Set<Breath>> {
  var used = List.filled(puzzle.notes.size, Set<Breath>()), seen = Map<(Int, List<Size>), Bool>()
  _ = can_finish(puzzle, 0, puzzle.thickness, edit used, edit seen)
  used
}

fn can_finish(
  puzzle: Puzzle,
  turn: Int,
  ice: [Size],
  edit used: [Set<Breath>],
  edit seen: Map<(Int, List<Size>), Bool>,
) -> Bool {
  if ice.any(layers => layers > puzzle.notes.size - turn) { return false }
  if turn == puzzle.notes.size { return true }
  if seen.get((turn, copy ice)) is some(answer) { return answer }

  var is_finished = false
  for breath in playable(puzzle.horn, ice, puzzle.notes[turn], []) {
    if can_finish(puzzle, turn + 1, melted(ice, breath), edit used, edit seen) {
      used[turn].add(breath)
      is_finished = true
    }
  }

  seen[(turn, copy ice)] = is_finished
  is_finished
}

fn melted(ice: [Size], breath: Breath) -> List<Size> {
  var thinner = copy ice
  for chamber in breath.chambers { thinner[chamber] -= 1 }
  thinner
}

// The breaths that begin with this walk, and that the ice allows.
fn playable(horn: Horn, ice: [Size], note: Size, walk: [Int]) -> List<Breath> {
  var breaths = List<Breath>()
  here = if walk.last() is some(last) { horn.chambers[last] } else { horn.mouthpiece }
  is_spent = walk.size == note
  if is_spent and horn.bell.any(spot => spot.touches(here)) {
    breaths.push(Breath { chambers: walk, exit: :bell })
  }

  for next, spot in horn.chambers {
    if not spot.touches(here) or walk.has(next) { continue }
    if is_spent and ice[next] == 0 {
      breaths.push(Breath { chambers: walk, exit: :hole(next) })
    } else if not is_spent and ice[next] > 0 {
      breaths += playable(horn, ice, note, walk + [next])
    }
  }

  breaths
}
