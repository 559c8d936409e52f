import /test/printed { printed }
import ./example
import ./helpers { each_piece, piece_of }
import ./layout { staff_frame }
import ./paper { Paper, is_at }
import ./reading { read_staff }
import ./sheet_helpers { example_staff_frame, is_dab, ordinals, word }
import ./sheets { answer_sheet_of, example_sheet, puzzle_sheet_of }

test "a note that travels farther is written lower" {
  note = each(1..13)
  frame = Frame { left: 0.0, top: 0.0, width: 100.0, height: 30.0 }
  expect note_place([note + 1, note], 0, frame).y > note_place([note + 1, note], 1, frame).y
}

test "high A and middle C are on a ledger line, and no other note has one" {
  note = each(1..=13)
  frame = Frame { left: 0.0, top: 0.0, width: 100.0, height: 30.0 }
  paper = Paper(draw_solo([note], frame).xml())
  [drawn] = read_staff(paper) else panic("not one note")
  ledgers = paper.shapes.filter(shape => {
    shape.points is [from, to] and from.y == to.y and from.distance_to(to) < 10.0
  })

  expect ledgers.size == Int(drawn.pitch is "A5" | "C4")
  expect ledgers.all(line => is_at(line.points[0].toward(line.points[1], 0.5), drawn.head))
}

// The pitch for a note of one chamber, of two, and so on.
const pitches = "A5 G5 F5 E5 D5 C5 B4 A4 G4 F4 E4 D4 C4"

fn expect_solo(paper: Paper, notes: [Size]) {
  drawn = read_staff(paper)
  expect drawn.map(note => note.pitch) == notes.map(note => word(pitches, note - 1))
  for turn, note in drawn { expect note.words == ["{notes[turn]}", word(ordinals, turn)] }
}

test "the solo on a puzzle and on its answer is the one that was checked" {
  piece = each_piece()
  sheet = Paper(each(puzzle_sheet_of(piece), answer_sheet_of(piece)))
  expect_solo(sheet.within(staff_frame), piece.puzzle.notes)
}

test "the example's staff shows its solo" {
  expect_solo(Paper(example_sheet()).within(example_staff_frame), example.puzzle.notes)
}

// The clear paper that's asked for, in millimeters, above the top of each note's number.
fn expect_numbers_clear_of_notes(sheet: Paper, staff: Frame) {
  paper = sheet.within(staff)
  notes = read_staff(paper)
  numbers = paper.labels.filter(label => label.words.to_int() is not none)
  dabs = sheet.shapes.filter(shape => is_dab(shape, notes))
  expect numbers.size == notes.size
  for number in numbers {
    for head in paper.ovals {
      expect number.extent.top - (head.center.y + head.across) >= 3.0
    }

    for mark in paper.shapes + dabs { expect number.extent.top - mark.bottom() >= 1.0 }
  }
}

test "the 13 of hard 7 is clear of its note's head on the puzzle" {
  expect_numbers_clear_of_notes(Paper(puzzle_sheet_of(piece_of(printed(:hard, 7)))), staff_frame)
}

test "the 13 of hard 7 is clear of its note's dab on the answer" {
  sheet = Paper(answer_sheet_of(piece_of(printed(:hard, 7))))
  [number] = sheet.labels.filter(label => label.words == "13") else panic("not one")
  dabs = sheet.shapes.filter(shape => is_dab(shape, read_staff(sheet.within(staff_frame))[..1]))
  expect not dabs.is_empty()
  for dab in dabs { expect number.extent.top - dab.bottom() >= 1.0 }
}

// A dab's shape goes by its color, so seven notes in each palette try every dab at every pitch.
test "every note, with any dab, leaves clear paper above its number" {
  notes: List<Size> = List.filled(7, each(1..=13))
  solo = draw_painted_solo(notes, watercolor.pigments(each(0..4), 7), staff_frame)
  expect_numbers_clear_of_notes(Paper(solo.xml()), staff_frame)
}

test "the example's notes leave clear paper above their numbers" {
  expect_numbers_clear_of_notes(Paper(example_sheet()), example_staff_frame)
}
