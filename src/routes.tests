import ./helpers { solo, stub }

test "lists each walk with each way out" {
  horn = Horn.from_drawing(stub)
  expect routes_of_length(horn, 1) == solo("A-B")
  expect routes_of_length(horn, 3) == solo("ABC-B ABC-D ABD-bell ABD-B ABD-C")
  expect routes_of_length(horn, each(0, 5)).is_empty()
}
