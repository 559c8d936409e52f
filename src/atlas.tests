import ./helpers { stub }

test "knows a horn's neighbors and distances" {
  atlas = Atlas(Horn.from_drawing(stub))
  expect atlas.around(atlas.rim).names() == ["B", "C"]
  expect atlas.around(atlas.inlets).names() == ["B"]

  without_c = atlas.all.minus(Chambers.one(2))
  expect atlas.spread(atlas.inlets, without_c, 4).map(ring => ring.names().join(""))
    == ["A", "AB", "ABD", "ABD"]
}
