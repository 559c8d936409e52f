const flower = """
     o o
  > o o o )
     o o
  """

test "chambers are lettered from the mouthpiece toward the bell" {
  horn = Horn.from_drawing(flower)
  expect horn.chambers.map(spot => (spot.column, spot.row))
    == [(2, 1), (3, 0), (3, 2), (4, 1), (5, 0), (5, 2), (6, 1)]

  chamber = each(-1..8)
  expect horn.is_inlet(chamber) == (chamber == 0)
  expect horn.opens_to_bell(chamber) == (chamber == 6)
}

test "the middle of a honeycomb has six neighbors, and its edge has fewer" {
  horn = Horn.from_drawing(flower)
  chamber = each(-1..8)
  expect horn.are_neighbors(3, chamber) == (chamber is 0..=2 | 4..=6)
  expect horn.are_neighbors(chamber, 1) == (chamber is 0 | 3 | 4)
}

expect letters.size == max_chambers
expect chamber_name(0) == "A" and chamber_name(8) == "J" and chamber_name(23) == "Z"
