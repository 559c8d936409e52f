test "a note that travels farther is written lower" {
  note = each(1..13)
  frame = Frame { left: 0.0, top: 0.0, width: 100.0, height: 30.0 }
  expect note_place([note + 1, note], 0, frame).y > note_place([note + 1, note], 1, frame).y
}
