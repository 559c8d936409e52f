import ./composer { compose }
import ./helpers { each_piece, puzzle_of }
import ./horn { Horn, Spot }

test "a puzzle is the same upside down, or with its tubes bent" {
  (first, second) = each((1448, 1454), (8537, 8538))
  (a, b) = (compose(:easy, first).puzzle, compose(:easy, second).puzzle)
  expect a != b and is_same(a, b) and is_same(b, a)
}

fn flipped(spot: Spot) -> Spot { Spot { ..spot, row: 10 - spot.row } }

test "a printed puzzle is the same turned over and lettered backward, and not with thicker ice" {
  puzzle = each_piece().puzzle
  var disguised = Puzzle {
    ..puzzle,
    horn: Horn {
      mouthpiece: flipped(puzzle.horn.mouthpiece),
      chambers: puzzle.horn.chambers.reversed().map(spot => flipped(spot)),
      bell: puzzle.horn.bell.map(spot => flipped(spot)),
    },
    thickness: puzzle.thickness.reversed(),
  }

  expect is_same(puzzle, disguised) and is_same(disguised, puzzle)
  disguised.thickness[0] += 1
  expect not is_same(puzzle, disguised) and not is_same(disguised, puzzle)
}

test "any one difference that a player would meet makes another puzzle" {
  tube = puzzle_of("> o o o )", [2, 1, 1], [3, 1])
  expect is_same(tube, puzzle_of("> o o\n     o )", [2, 1, 1], [3, 1]))

  other = each(
    puzzle_of("> o o o )", [2, 1, 1], [1, 3]),        // the order of the notes
    puzzle_of("> o o o )", [1, 2, 1], [3, 1]),        // where the thick ice is
    puzzle_of("> o o o o )", [2, 1, 1, 0], [3, 1]),   // one more chamber
    puzzle_of("> o o )\n   o", [2, 1, 1], [3, 1]),    // one more pair of neighbors
    puzzle_of("   >\n  o o o )", [2, 1, 1], [3, 1]),  // one more opening on the mouthpiece
    puzzle_of("> o o o\n     )", [2, 1, 1], [3, 1]),  // one more opening on the bell
  )
  expect not is_same(tube, other) and not is_same(other, tube)
}

// Every chamber of both has one layer and two neighbors, so no count can tell them apart.
test "a ring of six isn't two rings of three" {
  ring = puzzle_of(">     o o     )\n     o   o\n      o o", List.filled(6, 1), [1])
  triangles = puzzle_of(">     o o   o o     )\n       o     o", List.filled(6, 1), [1])
  expect not is_same(ring, triangles) and not is_same(triangles, ring)
}
