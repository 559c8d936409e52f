import ./paper { Paper, is_at }
import ./reading { read_staff }

test "a note that travels farther is written lower" {
  note = each(1..13)
  frame = Frame { left: 0.0, top: 0.0, width: 100.0, height: 30.0 }
  expect note_place([note + 1, note], 0, frame).y > note_place([note + 1, note], 1, frame).y
}

test "high A and middle C are on a ledger line, and no other note has one" {
  note = each(1..=13)
  frame = Frame { left: 0.0, top: 0.0, width: 100.0, height: 30.0 }
  paper = Paper(draw_solo([note], frame).xml())
  [drawn] = read_staff(paper) else panic("not one note")
  ledgers = paper.shapes.filter(shape => {
    shape.points is [from, to] and from.y == to.y and from.distance_to(to) < 10.0
  })

  expect ledgers.size == Int(drawn.pitch is "A5" | "C4")
  expect ledgers.all(line => is_at(line.points[0].toward(line.points[1], 0.5), drawn.head))
}
