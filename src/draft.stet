// The end of a solo, and the part of a horn that it needs. A draft grows backward, by one earlier
// breath at a time, since a chamber is a hole just when no later breath crosses it.
import random
import ./horn { Horn, Spot, max_chambers }
import ./molds { Mold }
import ./rules { Puzzle }

pub type Draft {
  // The spots that each breath crosses, earliest breath first.
  pub readonly walks: List<List<Spot>> = [],
  // In order from left to right. It includes `holes`.
  pub readonly chambers: List<Spot> = [],
  // Chambers that breaths escape by, and that an earlier breath has yet to wear through.
  pub readonly holes: List<Spot> = [],
  // Spots that have to stay empty, since a chamber there would give a breath a second way out.
  pub readonly barred: List<Spot> = [],
}

pub fn Draft.empty() -> Draft { Draft {} }

pub fn Draft.notes(self) -> List<Size> { @walks.map(walk => walk.size) }

// Any `holes` have no ice from the start.
pub fn Draft.puzzle(self, mold: Mold) -> Puzzle {
  Puzzle {
    horn: Horn { mouthpiece: mold.mouthpiece, chambers: @chambers, bell: mold.bell },
    thickness: @chambers.map(spot => @walks.count(walk => walk.has(spot))),
    notes: @notes(),
  }
}

// Puts a random breath before the others. Returns none if that one doesn't work out.
pub fn Draft.with_earlier_breath(self, mold: Mold, note: Size, edit rng: random.Rng) -> Draft? {
  claim if result is some(longer) { longer.notes() == [note] + @notes() }

  walk = try @wander(mold, note, edit rng)
  if @walks.has(walk) { return none }

  last = try walk.last()
  var draft = Draft {
    ..self,
    walks: [walk] + @walks,
    holes: @holes.filter(hole => not walk.has(hole)),
  }

  for spot in walk { _ = draft.chambers.push_unique(spot) }

  var openings = mold.room.filter(spot => {
    spot.touches(last)
      and not @barred.has(spot)
      and (draft.holes.has(spot) or not draft.chambers.has(spot))
  })

  if not mold.bell.any(spot => spot.touches(last)) {
    hole = try (openings.first_where(spot => draft.holes.has(spot)) else rng.choice(openings))
    _ = draft.holes.push_unique(hole)
    _ = draft.chambers.push_unique(hole)
    openings.retain(spot => spot != hole)
  }

  if openings.any(spot => draft.holes.has(spot)) or draft.chambers.size > max_chambers {
    return none
  }

  draft.barred += openings
  draft.chambers.sort_by(spot => (spot.column, spot.row))
  draft
}

// A walk that seldom brushes against itself, since one that does can often be taken in two orders.
fn Draft.wander(self, mold: Mold, length: Size, edit rng: random.Rng) -> List<Spot>? {
  claim if result is some(walk) { walk.size == length }

  var walk = List<Spot>(), here = mold.mouthpiece
  for _ in 0..length {
    choices =
      mold.room.filter(spot => spot.touches(here) and not walk.has(spot) and not @barred.has(spot))
    weights =
      choices.map(spot => if walk.count(step => step.touches(spot)) > 1 { 1.0 } else { 4.0 })
    here = choices[try rng.weighted(weights)]
    walk.push(here)
  }

  walk
}
