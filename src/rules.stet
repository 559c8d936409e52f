// What a puzzle is, and what it means to solve one.
import ./horn { Horn }

// A note is the number of chambers that its breath crossed.
pub data Puzzle { horn: Horn, thickness: List<Size>, notes: List<Size> }
  where thickness.size == horn.chambers.size

pub type Exit = bell | hole(Int)

// The chambers that a breath crossed, in order, and how it got out after the last of them.
pub data Breath { chambers: List<Int>, exit: Exit }

// The rules, as the claims use them. A chamber has worn through once as many breaths have crossed
// it as it had layers.
pub spec fn solves(puzzle: Puzzle, breaths: [Breath]) -> Bool {
  breaths.size == puzzle.notes.size
    and (every turn, breath in breaths {
      is_route(puzzle.horn, breath) and breath.chambers.size == puzzle.notes[turn]
    })
    and (every turn, breath in breaths { suits_the_ice(puzzle.thickness, breaths[..turn], breath) })
    and (every chamber, layers in puzzle.thickness { crossings(breaths, chamber) == layers })
}

pub spec fn crossings(breaths: [Breath], chamber: Int) -> Int {
  breaths.count(breath => breath.chambers.has(chamber))
}

// A breath crosses only chambers that still have ice, and escapes only by one that has none.
pub spec fn suits_the_ice(thickness: [Size], earlier: [Breath], breath: Breath) -> Bool {
  every chamber, layers in thickness {
    (if breath.chambers.has(chamber) { crossings(earlier, chamber) < layers })
      and (if breath.exit is :hole(hole) and hole == chamber {
        crossings(earlier, chamber) == layers
      })
  }
}

// A walk starts at the mouthpiece, goes from neighbor to neighbor, and repeats no chamber.
pub spec fn is_walk(horn: Horn, chambers: [Int]) -> Bool {
  every at, chamber in chambers {
    (if at == 0 { horn.is_inlet(chamber) } else { horn.are_neighbors(chambers[at - 1], chamber) })
      and not chambers[..at].has(chamber)
  }
}

pub spec fn is_route(horn: Horn, breath: Breath) -> Bool {
  last = breath.chambers.last() else return false
  is_walk(horn, breath.chambers) and match breath.exit {
    :bell => horn.opens_to_bell(last)
    :hole(hole) => horn.are_neighbors(last, hole)
  }
}

// Plays the solo on the horn, a breath at a time, and says whether it all goes by the rules.
pub fn Puzzle.is_solved_by(self, breaths: [Breath]) -> Bool {
  claim result == solves(self, breaths)

  if breaths.size != @notes.size { return false }

  var ice = copy @thickness
  for turn, breath in breaths {
    invariant every chamber, layers in @thickness {
      ice[chamber] == layers - crossings(breaths[..turn], chamber)
    }

    if breath.chambers.size != @notes[turn] or not can_travel(@horn, breath) { return false }
    if not can_blow(ice, breath) { return false }
    melt(edit ice, breath)
  }

  ice.all(layers => layers == 0)
}

// Whether there's ice all along the route, and none at its hole. The route has to be in the horn.
pub fn can_blow(ice: [Size], breath: Breath) -> Bool {
  if breath.exit is :hole(hole) and ice[hole] > 0 { return false }
  breath.chambers.all(chamber => ice[chamber] > 0)
}

pub fn melt(edit ice: [Size], breath: Breath) {
  claim every chamber, layers in ice {
    layers == (old ice)[chamber] - Int(breath.chambers.has(chamber))
  }

  for chamber, edit layers in ice {
    if breath.chambers.has(chamber) { layers -= 1 }
  }
}

pub fn can_travel(horn: Horn, breath: Breath) -> Bool {
  claim result == is_route(horn, breath)

  [first, ..] = breath.chambers else return false
  if not horn.is_inlet(first) { return false }
  for at in 1..breath.chambers.size {
    chamber = breath.chambers[at]
    if not horn.are_neighbors(breath.chambers[at - 1], chamber) { return false }
    if breath.chambers[..at].has(chamber) { return false }
  }

  last = breath.chambers[breath.chambers.size - 1]
  match breath.exit {
    :bell => horn.opens_to_bell(last)
    :hole(hole) => horn.are_neighbors(last, hole)
  }
}
