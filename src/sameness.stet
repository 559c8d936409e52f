// Tells whether two puzzles are the same to a player, however their horns are bent or lettered.
import ./rules { Puzzle }

// Two puzzles are the same if their notes are, in order, and their chambers pair off.
pub spec fn are_same(a: Puzzle, b: Puzzle) -> Bool {
  a.notes == b.notes and any partners: List<Int> { pairs_off(a, b, partners) }
}

// `partners` has a chamber of b for each chamber of a.
pub spec fn pairs_off(a: Puzzle, b: Puzzle, partners: [Int]) -> Bool {
  partners.size == a.thickness.size == b.thickness.size and every chamber, partner in partners {
    0 <= partner < b.thickness.size
      and a.thickness[chamber] == b.thickness[partner]
      and a.horn.is_inlet(chamber) == b.horn.is_inlet(partner)
      and a.horn.opens_to_bell(chamber) == b.horn.opens_to_bell(partner)
      and every other in 0..chamber {
        partners[other] != partner
          and a.horn.are_neighbors(other, chamber) == b.horn.are_neighbors(partners[other], partner)
      }
  }
}

pub fn is_same(a: Puzzle, b: Puzzle) -> Bool {
  claim result == are_same(a, b)

  a.notes == b.notes
    and a.thickness.size == b.thickness.size
    and pair_the_rest(a, b, []) is not none
}

// Tries every way to go on from `paired`, which has partners for the first chambers of a.
fn pair_the_rest(a: Puzzle, b: Puzzle, paired: [Int]) -> List<Int>? {
  proved require paired.size <= a.thickness.size == b.thickness.size
  proved require every at, partner in paired { can_pair(a, b, paired[..at], partner) }
  claim if result is some(partners) { pairs_off(a, b, partners) }
  claim if result is none {
    every partners: List<Int> {
      if pairs_off(a, b, partners) { partners[..paired.size] != paired }
    }
  }

  if paired.size == a.thickness.size { return copy paired }

  for partner in 0..b.thickness.size {
    invariant every partners: List<Int> {
      if pairs_off(a, b, partners) and partners[..paired.size] == paired {
        partners[paired.size] >= partner
      }
    }

    if not can_pair(a, b, paired, partner) { continue }
    if pair_the_rest(a, b, paired + [partner]) is some(partners) { return partners }
  }

  none
}

// Whether the next chamber of a could have this partner.
fn can_pair(a: Puzzle, b: Puzzle, paired: [Int], partner: Int) -> Bool {
  chamber = paired.size
  if a.thickness.get(chamber) != b.thickness.get(partner) { return false }
  for other, its_partner in paired {
    if its_partner == partner { return false }
    if a.horn.are_neighbors(other, chamber) != b.horn.are_neighbors(its_partner, partner) {
      return false
    }
  }

  a.horn.is_inlet(chamber) == b.horn.is_inlet(partner)
    and a.horn.opens_to_bell(chamber) == b.horn.opens_to_bell(partner)
}
