import ./helpers { puzzle_of, solo, stub }

fn accepts(thickness: [Size], notes: [Size], breaths: Str) -> Bool {
  puzzle_of(stub, thickness, notes).is_solved_by(solo(breaths))
}

test "breath leaves by the bell, and then by the holes that it has made" {
  expect accepts([3, 2, 2, 1], [4, 3, 1], "ABCD-bell ABC-D A-B")
}

test "breath may pass beside a hole, and still leave by the bell" {
  expect accepts([2, 2, 1, 2], [4, 3], "ABCD-bell ABD-bell")
}

test "breath can't escape through ice, or by a hole that it's making" {
  expect not accepts([2, 2, 2, 1], [3, 4], "ABC-D ABCD-bell")
  expect not accepts([1, 1, 1, 1], [4], "ABCD-C")
}

test "breath can't cross a hole" {
  expect not accepts([2, 2, 1, 2], [4, 4], "ABCD-bell ABCD-bell")
}

test "the solo has to match its notes, and use up the ice" {
  expect not accepts([3, 2, 2, 1], [4, 2, 2], "ABCD-bell ABC-D A-B")
  expect not accepts([3, 2, 2, 1], [4, 3, 1], "ABCD-bell ABC-D")
  expect not accepts([3, 2, 2, 1], [4, 3], "ABCD-bell ABC-D")
}

test "a route runs unbroken from the mouthpiece to its way out" {
  expect not accepts([0, 1, 1, 1], [3], "BCD-bell")
  expect not accepts([1, 0, 1, 1], [3], "ACD-bell")
  expect not accepts([1, 1, 1, 1], [4], "ABDC-bell")
  expect not accepts([2, 1, 1, 1], [4, 1], "ABCD-bell A-D")
  expect not accepts([1, 1, 1, 1], [5], "ABCBD-bell")
  expect not accepts([1, 1, 1, 1], [4, 0], "ABCD-bell -A")
  expect not accepts([1, 1, 1, 1], [4], "ABCZ-bell")
}
