import ./helpers { solo, stub }

test "knows a horn's neighbors, and the routes that could be played" {
  atlas = Atlas(Horn.from_drawing(stub), 4)
  expect atlas.around(atlas.rim).names() == ["B", "C"]
  expect atlas.around(atlas.inlets).names() == ["B"]
  expect atlas.by_length[3].map(route => atlas.breath(route)) == solo("ABC-D ABD-bell ABD-C")
  expect atlas.by_length[3].map(route => route.hole.names().join("")) == ["D", "", "C"]
}
