import ./helpers { comb, looped }

test "the walls that are drawn are the walls that the rules know" {
  horn = Horn.from_drawing(each(comb, looped))
  walls = Placement(horn, Frame { left: 0.0, top: 0.0, width: 90.0, height: 50.0 }, :full).walls()
  shared = horn.chambers.sum(a => horn.chambers.count(b => a.touches(b)))
  openings = (horn.bell + [horn.mouthpiece]).sum(a => horn.chambers.count(b => a.touches(b)))

  expect walls.inner.count("M") == shared / 2
  expect walls.open.count("M") == openings
  expect walls.outer.count("M") == 6 * horn.size() - shared - openings
}
