import ./composer { Composition, compose }
import ./example
import ./helpers { each_piece }
import ./horn { Horn }
import ./layout { horn_frame, staff_frame }
import ./paper { Paper, Shape }
import ./reading { DrawnHorn, read_staff }
import ./sheet_helpers {
  example_answer, example_horn_frame, example_staff_frame, exits_of, expect_horn, is_dab, letters,
  word,
}
import ./sheets { answer_sheet_of, example_sheet, puzzle_sheet_of }

// A wash is known by its color, which is that of the dab behind its note.
fn expect_painting(sheet: Paper, frame: Frame, staff: Frame, horn: Horn, answer: [Breath]) {
  drawn = expect_horn(sheet.within(frame), horn, at => word(letters, at))
  pigments = read_staff(sheet.within(staff)).map(note => {
    sheet.shapes.first_where(shape => shape.opacity < 1.0 and shape.encloses(note.head))?.fill
      else panic("a note has no color")
  })

  expect Set.of(pigments).size == answer.size
  for turn, breath in answer {
    wash = sheet.shapes.filter(shape => shape.fill == pigments[turn])
    expect wash.all(coat => 0.0 < coat.opacity < 0.5)
    expect_wash(wash.filter(coat => not is_spatter(coat, drawn.radius)), drawn, breath)
  }
}

fn is_spatter(coat: Shape, radius: F64) -> Bool {
  coat.points.all(point => point.distance_to(coat.points[0]) < radius / 3.0)
}

fn expect_wash(wash: [Shape], drawn: DrawnHorn, breath: Breath) {
  for at, cell in drawn.chambers {
    is_painted = coats_at(wash, cell.center) > 0
    if not breath.chambers.has(at) { expect is_painted == (breath.exit == :hole(at)) }
  }

  // Washes lie side by side, so one may pass above a chamber's center or below it.
  for at in breath.chambers {
    center = drawn.chambers[at].center
    expect List
      .filled_by(41, i => center.moved(0.0, F64(i - 20) * 0.03 * drawn.radius))
      .any(point => coats_at(wash, point) > 0)
  }

  // It blooms just past the bell's wall, or in the hole.
  past = if breath.exit is :bell { 0.5 * drawn.radius } else { 0.0 }
  expect exits_of(drawn, breath).any(exit => coats_at(wash, exit.moved(past, 0.0)) >= 2)
}

fn coats_at(wash: [Shape], point: Point) -> Int { wash.count(coat => coat.encloses(point)) }

test "each wash follows its own breath, in the color of its note" {
  piece = each_piece()
  sheet = Paper(answer_sheet_of(piece))
  expect_painting(sheet, horn_frame, staff_frame, piece.puzzle.horn, piece.answer)
}

test "each wash of the example follows its own breath, in the color of its note" {
  (sheet, frame) = (Paper(example_sheet()), Frame { ..example_horn_frame, left: 109.0 })
  expect_painting(sheet, frame, example_staff_frame, example.puzzle.horn, example_answer())
}

test "the four palettes take turns, by the puzzle's number" {
  piece = compose(:easy, 1)
  palettes = List.filled_by(5, i => {
    sheet = Paper(answer_sheet_of(Composition { ..piece, number: i + 1 }))
    Set.of(sheet.shapes.filter(shape => shape.opacity < 1.0).map(shape => shape.fill)).keys()
  })

  expect Set.of(palettes[..4]).size == 4 and palettes[4] == palettes[0]
}

// All of a sheet's paint but the dabs.
fn painting_on(sheet: Paper, staff: Frame) -> List<Shape> {
  notes = read_staff(sheet.within(staff))
  sheet.shapes.filter(shape => shape.opacity < 1.0 and not is_dab(shape, notes))
}

// The painting has to be between these heights, even once it has bled.
fn expect_painting_between(svg: Str, staff: Frame, top: F64, bottom: F64) {
  paint = painting_on(Paper(svg), staff)
  expect not paint.is_empty()
  expect paint.map(coat => coat.top() - bleed_in(svg)).filter(y => y < top) == []
  expect paint.map(coat => coat.bottom() + bleed_in(svg)).filter(y => y > bottom) == []
}

// A displacement map moves paint by up to half of its scale, in each direction.
fn bleed_in(svg: Str) -> F64 {
  (_, some(rest)) = svg.cut_text(` scale="`) else panic("no displacement map")
  (rest.cut('"').0.to_float() else panic("not a number")) / 2.0
}

// The heading's rule is 24 mm down. The staff's frame starts above its clef and its highest note.
// The number moves the brush, so each one gives another painting.
test "all of a painting is between the heading's rule and the staff" {
  piece = each_piece()
  svg = answer_sheet_of(Composition { ..piece, number: each(piece.number, 100, 101, 102) })
  expect_painting_between(svg, staff_frame, 24.5, staff_frame.top)
}

// The story's line of words ends 33.1 mm down.
test "the example's painting is between its story and its staff" {
  expect_painting_between(example_sheet(), example_staff_frame, 33.5, example_staff_frame.top)
}

// The filter gives paint its grain and its bleeding edges, and takes most of a book's time to
// print. A browser prints each use of it as a picture of its own, and works out its grain afresh.
fn expect_one_wet_painting(svg: Str, staff: Frame) {
  sheet = Paper(svg)
  paint = painting_on(sheet, staff)
  expect sheet.shapes.filter(shape => shape.is_filtered) == paint
  expect paint.all(coat => coat.is_mixed)
  expect svg.count("url(") == if paint.is_empty() { 0 } else { 1 }
  expect svg.count("url(#wet)") == svg.count("url(")
}

test "a sheet filters just its painting, all at once, and the washes mix where they overlap" {
  piece = each_piece()
  expect_one_wet_painting(each(puzzle_sheet_of(piece), answer_sheet_of(piece)), staff_frame)
}

test "the example filters just its painting, all at once, and its washes mix" {
  expect_one_wet_painting(example_sheet(), example_staff_frame)
}
