import ./helpers { puzzle_of }

// Each kind is a puzzle of its own, and an odd number bends its tube.
type Kind = thin | thick | short

fn piece_of(kind: Kind, number: Number) -> Composition {
  drawing = if number % 2 == 0 { "> o o o )" } else { "> o o\n     o )" }
  puzzle = match kind {
    :thin => puzzle_of(drawing, [2, 1, 1], [3, 1])
    :thick => puzzle_of(drawing, [1, 2, 1], [3, 1])
    :short => puzzle_of(drawing, [2, 1, 1], [3])
  }

  Composition { grade: :easy, number, horn_name: "Tube", puzzle, answer: [], steps: [] }
}

// `kinds` are the puzzles of the very last numbers, so the book may run out of them.
test "it keeps the first number of each puzzle, until it has enough or can't" (kinds: List<Kind>) {
  count = each(1..=4)
  if kinds.size < count { return }

  first = Int.max_value() - (kinds.size - 1)
  var chosen = Selection(first, count), seen = List<Kind>()
  while seen.size < count {
    for number in chosen.upcoming(2) {
      at = number - first
      piece = piece_of(kinds[at], number)
      original = first + (kinds.find(kinds[at]) else panic("it's there"))
      _ = seen.push_unique(kinds[at])
      if seen.size + kinds[at + 1..].size < count {
        expect chosen.consider(piece) fails OutOfNumbers { .. }
        return
      }

      expect chosen.consider(piece) == if original == number { none } else { some(original) }
    }
  }

  expect chosen.missing == 0 and chosen.upcoming(2) == []
  expect chosen.entries.map(entry => kinds[entry.number - first]) == seen
  expect chosen.entries.last()?.number == chosen.last
}

test "a repeat may push a book up to the largest number, and no further" {
  largest = Int.max_value()
  var chosen = Selection(largest - 2, 2)
  expect chosen.consider(piece_of(:thin, largest - 2)) == none
  expect chosen.consider(piece_of(:thin, largest - 1)) == largest - 2
  expect chosen.upcoming(16) == [largest]
  expect chosen.consider(piece_of(:thin, largest)) fails OutOfNumbers { .. }
  expect chosen.consider(piece_of(:thick, largest)) == none
  expect chosen.missing == 0 and chosen.last == largest
}
