import colors { Color }
import /test/printed { printed }
import ./composer { compose }
import ./head_start { give }
import ./helpers { comb, each_piece, marked, piece_of, puzzle_of, solo, stub }
import ./horn_art { ice_tint, route_tint }
import ./molds { molds_for }
import ./paper { Label, Paper, Shape, is_at }
import ./pen { Lettering }
import ./reading { DrawnHorn, DrawnNote, passages_of, read_staff, runs_along }
import ./replies
import ./solver { Grade, solve }

fn gray(color: Color) -> F64 {
  light = [color.red(), color.green(), color.blue()].map(c => colors.srgb_to_linear(F64(c) / 255.0))
  0.2126 * light[0] + 0.7152 * light[1] + 0.0722 * light[2]
}

fn contrast(text: Color, background: Color) -> F64 {
  (gray(background) + 0.05) / (gray(text) + 0.05)
}

// These are the ratios that WCAG asks for, at its higher level and at its lower one.
test "lettering stands out from any thickness of ice, in gray" {
  ice = ice_tint(each(0..=panel_count))
  expect contrast(Lettering.number.color, ice) >= 7.0
  expect contrast(each(Lettering.all).color, ice) >= 4.5
}

// The words that are written in this size of type, in order.
fn lettered(svg: Str, size: Str) -> List<Text> {
  svg.lines().filter(line => line.contains("font-size=\"{size}\"")).map(line => {
    (_, some(words)) = line.trim_suffix("</text>").cut_last('>') else panic("not a text")
    "{words}"
  })
}

test "a puzzle sheet shows each thickness, each note, and a blank horn for each breath" {
  sheet = puzzle_sheet("R & D", puzzle_of(comb, [3, 2, 1, 1, 2, 1, 1, 3, 1, 2, 1], [13, 8, 1]))
  expect lettered(sheet, "6.96").join(" ") == "3 2 1 1 2 1 1 3 1 2 1"
  expect lettered(sheet, "5.60") == ["13", "8", "1"]
  expect lettered(sheet, "2.50").join("") == "ABCDEFGHJKL".repeat(panel_count)
  expect sheet.contains(">3rd breath: 1 chamber<") and sheet.contains(">R &amp; D<")
}

test "numbers stand out from a route of any color, in gray" {
  pigment = watercolor.pigments(each(0..4), 7)[each(0..7)]
  expect contrast(Lettering.number.color, route_tint(pigment)) >= 7.0
}

test "an answer sheet has a wash for each breath, its route, and the ice that it met" {
  puzzle = puzzle_of(stub, [3, 2, 2, 1], [4, 3, 1])
  sheet = answer_sheet("No. 1", puzzle, solo("ABCD-bell ABC-D A-B"), seed: each(1, Int.max_value()))
  expect sheet.count("class=\"wash\"") == 3
  expect lettered(sheet, "4.80").join("") == "3221" + "211" + "1"
  expect ["1st: ABCD to the bell", "2nd: ABC to hole D", "3rd: A to hole B"].all(
    s => sheet.contains(s)
  )
}

test "the example sheet has the rules, the reasoning and the answer" {
  sheet = example_sheet()
  expect (rules_in_brief + example.reasoning).all(line => sheet.contains(line))
  expect sheet.contains("2nd: AB to hole C")
}

// The tests from here on read whole sheets back, for every puzzle in test/printed.txt.
const letters = "A B C D E F G H J K L M N P Q R S T U V W X Y Z"
const ordinals = "1st 2nd 3rd 4th 5th 6th 7th"

// The pitch for a note of one chamber, of two, and so on.
const pitches = "A5 G5 F5 E5 D5 C5 B4 A4 G4 F4 E4 D4 C4"

// The example has a layout of its own.
const example_horn_frame = Frame { left: 12.0, top: 37.0, width: 89.0, height: 46.0 }
const example_staff_frame = Frame { ..staff_frame, top: 88.0 }

fn example_answer() -> List<Breath> { solo("ABCEG-bell AB-C ABDF-G ABD-F A-B") }

fn word(words: Str, at: Int) -> Text { "{words.words().get(at) else panic("too few words")}" }

fn expect_horn(paper: Paper, horn: Horn, writing: fn(Int) -> Text) -> DrawnHorn {
  drawn = DrawnHorn(paper)
  expect drawn.passages() == passages_of(horn)
  expect drawn.writing() == List.filled_by(horn.size(), chamber => writing(chamber))
  drawn
}

fn expect_whole_horn(paper: Paper, puzzle: Puzzle) {
  drawn = expect_horn(paper, puzzle.horn, at => "{puzzle.thickness[at]} {word(letters, at)}")
  passages = passages_of(puzzle.horn)
  expect drawn.arrowed() == (passages.inlets, passages.outlets)
}

fn expect_solo(paper: Paper, notes: [Size]) {
  drawn = read_staff(paper)
  expect drawn.map(note => note.pitch) == notes.map(note => word(pitches, note - 1))
  for turn, note in drawn { expect note.words == ["{notes[turn]}", word(ordinals, turn)] }
}

test "the large horn on paper is the one that was checked" {
  piece = each_piece()
  expect_whole_horn(Paper(puzzle_sheet_of(piece)).within(horn_frame), piece.puzzle)
}

test "the solo on a puzzle and on its answer is the one that was checked" {
  piece = each_piece()
  sheet = Paper(each(puzzle_sheet_of(piece), answer_sheet_of(piece)))
  expect_solo(sheet.within(staff_frame), piece.puzzle.notes)
}

test "a puzzle's caption has its number, its grade and its horn's name" {
  piece = each_piece()
  expect Paper(puzzle_sheet_of(piece)).labels[1].words
    == "No. {piece.number} · {piece.grade} · {piece.horn_name}"
}

test "each breath has a blank copy of the horn to work in, under its note" {
  piece = each_piece()
  sheet = Paper(puzzle_sheet_of(piece))
  passages = passages_of(piece.puzzle.horn)
  for turn, note in piece.puzzle.notes {
    paper = sheet.within(panel(turn))
    drawn = expect_horn(paper, piece.puzzle.horn, at => word(letters, at))
    expect drawn.arrowed() == (passages.inlets, passages.outlets)
    expect paper.labels[0].words.starts_with("{word(ordinals, turn)} breath: {note} chamber")
  }
}

// The centers of the hexagons that the breath may have gone into as it left.
fn exits_of(drawn: DrawnHorn, breath: Breath) -> List<Point> {
  if breath.exit is :hole(hole) { return [drawn.chambers[hole].center] }
  last = drawn.chambers[breath.chambers[breath.chambers.size - 1]]
  last.sides.filter(side => side.wall is :dotted).map(side => side.beyond)
}

fn expect_answer_horn(paper: Paper, puzzle: Puzzle, answer: [Breath], turn: Int) {
  breath = answer[turn]
  ice = List.filled_by(puzzle.horn.size(), at => {
    puzzle.thickness[at] - answer[..turn].count(earlier => earlier.chambers.has(at))
  })

  drawn = expect_horn(paper, puzzle.horn, at => if ice[at] == 0 { "" } else { "{ice[at]}" })
  for at, layers in ice {
    expect paper.ovals.any(ring => drawn.chamber_at(ring.center) == at) == (layers == 0)
  }

  expect_route(paper, drawn, breath, turn, runs_to_wall: true)
}

// A route is a band, with an outline under it, and an arrow through the wall that the breath left
// by. The band stops in the last chamber, unless it `runs_to_wall`.
fn expect_route(paper: Paper, drawn: DrawnHorn, breath: Breath, turn: Int, runs_to_wall: Bool) {
  last = drawn.chambers[breath.chambers[breath.chambers.size - 1]].center
  [(tail, tip)] = drawn.arrows() else panic("a route has one arrow")
  [exit] = exits_of(drawn, breath).filter(beyond => runs_along(tail, tip, last, beyond))
    else panic("the arrow doesn't point the way out")
  expect tail.distance_to(last) < tail.distance_to(exit)
  expect tip.distance_to(exit) < tip.distance_to(last)

  bands = paper.shapes.filter(shape => shape.width > drawn.radius / 2.0)
  expect not bands.is_empty()
  for band in bands {
    [start, .., end] = band.points else panic("a route has two ends")
    stops = band.points[1..band.points.size - Int(runs_to_wall)]
    expect is_at(start, drawn.mouthpiece())
    expect stops.map(stop => drawn.chamber_at(stop) else -1) == breath.chambers
    expect is_at(stops[stops.size - 1], last)
    if runs_to_wall { expect is_at(end, last.toward(exit, 0.5)) }
  }

  way_out = if breath.exit is :hole(hole) { "hole {word(letters, hole)}" } else { "the bell" }
  route = breath.chambers.map(at => word(letters, at)).join("")
  expect paper.labels[0].words == "{word(ordinals, turn)}: {route} to {way_out}"
}

test "each small horn of an answer shows its breath's route, and the ice that it met" {
  piece = each_piece()
  sheet = Paper(answer_sheet_of(piece))
  for turn in 0..piece.answer.size {
    expect_answer_horn(sheet.within(panel(turn)), piece.puzzle, piece.answer, turn)
  }
}

// A wash is known by its color, which is that of the dab behind its note.
fn expect_painting(sheet: Paper, frame: Frame, staff: Frame, horn: Horn, answer: [Breath]) {
  drawn = expect_horn(sheet.within(frame), horn, at => word(letters, at))
  pigments = read_staff(sheet.within(staff)).map(note => {
    sheet.shapes.first_where(shape => shape.opacity < 1.0 and shape.encloses(note.head))?.fill
      else panic("a note has no color")
  })

  expect Set.of(pigments).size == answer.size
  for turn, breath in answer {
    wash = sheet.shapes.filter(shape => shape.fill == pigments[turn])
    expect wash.all(coat => 0.0 < coat.opacity < 0.5)
    expect_wash(wash.filter(coat => not is_spatter(coat, drawn.radius)), drawn, breath)
  }
}

fn is_spatter(coat: Shape, radius: F64) -> Bool {
  coat.points.all(point => point.distance_to(coat.points[0]) < radius / 3.0)
}

fn expect_wash(wash: [Shape], drawn: DrawnHorn, breath: Breath) {
  for at, cell in drawn.chambers {
    is_painted = coats_at(wash, cell.center) > 0
    if not breath.chambers.has(at) { expect is_painted == (breath.exit == :hole(at)) }
  }

  // Washes lie side by side, so one may pass above a chamber's center or below it.
  for at in breath.chambers {
    center = drawn.chambers[at].center
    expect List
      .filled_by(41, i => center.moved(0.0, F64(i - 20) * 0.03 * drawn.radius))
      .any(point => coats_at(wash, point) > 0)
  }

  // It blooms just past the bell's wall, or in the hole.
  past = if breath.exit is :bell { 0.5 * drawn.radius } else { 0.0 }
  expect exits_of(drawn, breath).any(exit => coats_at(wash, exit.moved(past, 0.0)) >= 2)
}

fn coats_at(wash: [Shape], point: Point) -> Int { wash.count(coat => coat.encloses(point)) }

test "each wash follows its own breath, in the color of its note" {
  piece = each_piece()
  sheet = Paper(answer_sheet_of(piece))
  expect_painting(sheet, horn_frame, staff_frame, piece.puzzle.horn, piece.answer)
}

test "the example's horns show the puzzle and the answer that its words describe" {
  (sheet, answer) = (Paper(example_sheet()), example_answer())
  expect_whole_horn(sheet.within(example_horn_frame), example.puzzle)
  for turn in 0..answer.size {
    frame = Frame { left: 12.0 + F64(turn) * 37.8, top: 219.0, width: 34.0, height: 27.0 }
    expect_answer_horn(sheet.within(frame), example.puzzle, answer, turn)
  }
}

test "the example's staff shows its solo" {
  expect_solo(Paper(example_sheet()).within(example_staff_frame), example.puzzle.notes)
}

test "each wash of the example follows its own breath, in the color of its note" {
  (sheet, frame) = (Paper(example_sheet()), Frame { ..example_horn_frame, left: 109.0 })
  expect_painting(sheet, frame, example_staff_frame, example.puzzle.horn, example_answer())
}

fn color_named(name: Str) -> Color { colors.parse(name) else panic("not a color") }

// Each number's color is set against what's really under it on the sheet.
fn expect_legible(svg: Str) {
  sheet = Paper(svg)
  for label in sheet.labels {
    expect label.size >= 2.47  // 7 points
    expect 10.0 <= label.at.x <= 200.0 and 10.0 <= label.at.y <= 287.0
    expect sheet.labels.filter(
      other => other.at.distance_to(label.at) < (label.size + other.size) / 2.0
    ) == [label]
    if label.words.to_int() is none { continue }

    expect sheet.shapes[label.layer..].all(shape => shape.color_at(label.at) is none)
    under = sheet.shapes[..label.layer].filter_map(shape => shape.color_at(label.at))
    expect contrast(color_named(label.color), color_named(under.last() else "#ffffff")) >= 7.0
  }
}

test "no number is covered, crowded, faint in gray or off the page" {
  piece = each_piece()
  expect_legible(each(puzzle_sheet_of(piece), answer_sheet_of(piece)))
}

test "no number on the example is covered, crowded, faint in gray or off the page" {
  expect_legible(example_sheet())
}

fn expect_room_for_words(svg: Str) {
  labels = Paper(svg).labels
  expect labels.filter(label => not label.is_within_margins()).map(label => label.words) == []
  for at, label in labels {
    expect labels[at + 1..].filter(other => label.overlaps(other)).map(other => other.words) == []
  }
}

test "no line of words runs into another or off the page, whatever the puzzle's number" {
  piece = Composition { ..each_piece(), number: each(1, Int.max_value()) }
  expect_room_for_words(each(puzzle_sheet_of(piece), answer_sheet_of(piece)))
}

test "no line of words on the example runs into another or off the page" {
  expect_room_for_words(example_sheet())
}

test "the first rule fits on a puzzle sheet, in a wide font" {
  sheet = Paper(puzzle_sheet("No. 1", puzzle_of(stub, [3, 2, 2, 1], [4, 3, 1])))
  [rule] = sheet.labels.filter(label => label.words == rules_in_brief[0]) else panic("not one")
  expect rule.is_within_margins()
}

// The other tests take a unit of the drawing for a millimeter, and the paper for white.
test "every kind of sheet is a whole page of white A4" {
  piece = each_piece()
  lines = each(puzzle_sheet_of(piece), answer_sheet_of(piece), example_sheet()).lines()
  expect lines[0].contains(`width="210mm" height="297mm" viewBox="0 0 210 297"`)
  expect lines.filter(line => line.contains("<rect"))
    == [`<rect width="210" height="297" fill="#ffffff"/>`]
}

// A blank horn is meant to be fainter than the pencil marks that go on it.
test "a puzzle's walls and arrows show in gray" {
  piece = each_piece()
  sheet = Paper(puzzle_sheet_of(piece))
  thickest_ice = ice_tint(piece.puzzle.notes.size)
  for line in straight_lines(sheet.within(horn_frame)) {
    expect contrast(color_named(line.stroke), thickest_ice) >= 2.0
  }

  for turn in 0..panel_count {
    for line in straight_lines(sheet.within(panel(turn))) {
      expect contrast(color_named(line.stroke), color_named("#ffffff")) >= 2.0
    }
  }
}

fn straight_lines(paper: Paper) -> List<Shape> {
  lines = paper.shapes.filter(shape => shape.points.size == 2)
  expect not lines.is_empty()
  lines
}

test "a puzzle sheet has all the rules, and an answer says how to read it" {
  piece = each_piece()
  expect last_words(puzzle_sheet_of(piece), "How to play") == rules_in_brief
  expect last_words(answer_sheet_of(piece), "How to read the answer") == how_to_read
}

fn last_words(svg: Str, heading: Str) -> List<Text> {
  words = Paper(svg).labels.map(label => label.words)
  at = words.find_where(line => line == heading) else panic("no such heading")
  words[at + 1..]
}

test "a puzzle sheet is the same whatever the answer and the steps are" {
  piece = each_piece()
  expect puzzle_sheet_of(Composition { ..piece, answer: [], steps: [] }) == puzzle_sheet_of(piece)
}

test "the four palettes take turns, by the puzzle's number" {
  piece = compose(:easy, 1)
  palettes = List.filled_by(5, i => {
    sheet = Paper(answer_sheet_of(Composition { ..piece, number: i + 1 }))
    Set.of(sheet.shapes.filter(shape => shape.opacity < 1.0).map(shape => shape.fill)).keys()
  })

  expect Set.of(palettes[..4]).size == 4 and palettes[4] == palettes[0]
}

// A dab is the paint that's around a note's head.
fn is_dab(shape: Shape, notes: [DrawnNote]) -> Bool {
  shape.opacity < 1.0 and notes.any(note => shape.encloses(note.head))
}

// The clear paper that's asked for, in millimeters, above the top of each note's number.
fn expect_numbers_clear_of_notes(sheet: Paper, staff: Frame) {
  paper = sheet.within(staff)
  notes = read_staff(paper)
  numbers = paper.labels.filter(label => label.words.to_int() is not none)
  dabs = sheet.shapes.filter(shape => is_dab(shape, notes))
  expect numbers.size == notes.size
  for number in numbers {
    for head in paper.ovals {
      expect number.extent.top - (head.center.y + head.across) >= 3.0
    }

    for mark in paper.shapes + dabs { expect number.extent.top - mark.bottom() >= 1.0 }
  }
}

test "the 13 of hard 7 is clear of its note's head on the puzzle" {
  expect_numbers_clear_of_notes(Paper(puzzle_sheet_of(piece_of(printed(:hard, 7)))), staff_frame)
}

test "the 13 of hard 7 is clear of its note's dab on the answer" {
  sheet = Paper(answer_sheet_of(piece_of(printed(:hard, 7))))
  [number] = sheet.labels.filter(label => label.words == "13") else panic("not one")
  dabs = sheet.shapes.filter(shape => is_dab(shape, read_staff(sheet.within(staff_frame))[..1]))
  expect not dabs.is_empty()
  for dab in dabs { expect number.extent.top - dab.bottom() >= 1.0 }
}

// A dab's shape goes by its color, so seven notes in each palette try every dab at every pitch.
test "every note, with any dab, leaves clear paper above its number" {
  notes: List<Size> = List.filled(7, each(1..=13))
  solo = painted_solo(notes, watercolor.pigments(each(0..4), 7), staff_frame)
  expect_numbers_clear_of_notes(Paper(solo.xml()), staff_frame)
}

test "the example's notes leave clear paper above their numbers" {
  expect_numbers_clear_of_notes(Paper(example_sheet()), example_staff_frame)
}

// All of a sheet's paint but the dabs.
fn painting_on(sheet: Paper, staff: Frame) -> List<Shape> {
  notes = read_staff(sheet.within(staff))
  sheet.shapes.filter(shape => shape.opacity < 1.0 and not is_dab(shape, notes))
}

// The painting has to be between these heights, even once it has bled.
fn expect_painting_between(svg: Str, staff: Frame, top: F64, bottom: F64) {
  paint = painting_on(Paper(svg), staff)
  expect not paint.is_empty()
  expect paint.map(coat => coat.top() - bleed_in(svg)).filter(y => y < top) == []
  expect paint.map(coat => coat.bottom() + bleed_in(svg)).filter(y => y > bottom) == []
}

// A displacement map moves paint by up to half of its scale, in each direction.
fn bleed_in(svg: Str) -> F64 {
  (_, some(rest)) = svg.cut_text(` scale="`) else panic("no displacement map")
  (rest.cut('"').0.to_float() else panic("not a number")) / 2.0
}

// The heading's rule is 24 mm down. The staff's frame starts above its clef and its highest note.
// The number moves the brush, so each one gives another painting.
test "all of a painting is between the heading's rule and the staff" {
  piece = each_piece()
  svg = answer_sheet_of(Composition { ..piece, number: each(piece.number, 100, 101, 102) })
  expect_painting_between(svg, staff_frame, 24.5, staff_frame.top)
}

// The story's line of words ends 33.1 mm down.
test "the example's painting is between its story and its staff" {
  expect_painting_between(example_sheet(), example_staff_frame, 33.5, example_staff_frame.top)
}

// Runs the test once for each breath of each puzzle.
fn each_head_start() -> (Composition, HeadStart) {
  piece = each_piece()
  turn = each(0..piece.answer.size)
  start = give(piece, word(ordinals, turn))
  expect start.given.turn == turn
  (piece, start)
}

test "a given breath's small horn shows its own route and way out, and no other hole" {
  set_time_limit(120s)
  (piece, start) = each_head_start()
  (turn, breath) = (start.given.turn, piece.answer[start.given.turn])
  paper = Paper(puzzle_sheet_of(piece, start)).within(panel(turn))
  drawn = expect_horn(paper, piece.puzzle.horn, at => word(letters, at))
  expect_route(paper, drawn, breath, turn, runs_to_wall: false)

  holes: List<Int> = if breath.exit is :hole(hole) { [hole] } else { [] }
  expect paper.ovals.map(ring => drawn.chamber_at(ring.center) else -1) == holes
}

// The middle, sides and corners of the room that a capital takes.
fn points_of(letter: Label) -> List<Point> {
  List.filled_by(9, i => {
    letter.at.moved(F64(i % 3 - 1) * letter.extent.width / 2.0, F64(i / 3 - 1) * 0.37 * letter.size)
  })
}

test "a given route and all of its horn's letters are clear in gray" {
  set_time_limit(120s)
  (piece, start) = each_head_start()
  sheet = Paper(puzzle_sheet_of(piece, start))
  paper = sheet.within(panel(start.given.turn))
  white = color_named("#ffffff")

  // It's the band's edges and its arrow that have to show, against the band and the bare paper.
  [.., edge, band, arrow, barb] = paper.shapes else panic("no route")
  expect edge.points == band.points and edge.width - band.width >= 0.5
  expect edge.points[0].x - edge.width / 2.0 >= 10.0
  for line in [edge, arrow, barb] {
    for background in [color_named(band.stroke), white] {
      expect contrast(color_named(line.stroke), background) >= 4.5
    }
  }

  // Each letter is on top, and lies wholly on the band or wholly on bare paper.
  for letter in paper.labels[1..] {
    expect letter.size >= 2.47 and letter.layer > (sheet.shapes.find(barb) else panic("no barb"))
    [under] = Set.of(points_of(letter).map(point => {
      paper.shapes.filter_map(shape => shape.color_at(point)).last() else "#ffffff"
    })).keys() else panic("a line runs through a letter")

    expect contrast(color_named(letter.color), color_named(under)) >= 7.0
    for ring in paper.ovals {
      expect points_of(letter).all(p => (p.distance_to(ring.center) - ring.across).abs() > 0.1)
    }
  }
}

// The lines of the SVG that put a mark anywhere but in this frame.
fn lines_outside(svg: Str, frame: Frame) -> List<Text> {
  svg.lines()
    .filter(line => {
      marks = Paper(line)
      marks == Paper {} or marks.within(frame) != marks
    })
    .map(line => "{line}")
}

test "a given breath changes just the caption and its own small horn" {
  set_time_limit(120s)
  (piece, start) = each_head_start()
  caption = "No. {piece.number} · {piece.grade} · {piece.horn_name}"
  grade_left = if start.grade == piece.grade { "" } else { "{start.grade} with the " }
  ending = " · {grade_left}{word(ordinals, start.given.turn)} breath given"
  sheet = puzzle_sheet_of(piece, start)
  expect Paper(sheet).labels[1].words == caption + ending
  expect lines_outside(sheet.replace(ending, ""), panel(start.given.turn))
    == lines_outside(puzzle_sheet_of(piece), panel(start.given.turn))
}

test "a sheet with a given breath is the same whatever the other breaths and the steps are" {
  set_time_limit(120s)
  (piece, start) = each_head_start()
  expect puzzle_sheet_of(Composition { ..piece, answer: [], steps: [] }, start)
    == puzzle_sheet_of(piece, start)
}

// The 1st breath has the longest route, or close to it.
test "there's room for a given breath's label and caption, whatever the puzzle's number" {
  piece = Composition { ..each_piece(), number: Int.max_value() }
  sheet = puzzle_sheet_of(piece, give(piece, "1st"))
  expect_room_for_words(sheet)
  expect_legible(sheet)
}

test "the longest captions are clear of the title and of all else, on any horn" {
  (grade, grade_left) = each((Grade.hard, Grade.medium), (Grade.medium, Grade.easy))
  piece = piece_of(printed(grade, 7))
  plain = "No. {Int.max_value()} · {grade} · {each(molds_for(grade)).name}"
  longest = "{plain} · {grade_left} with the 2nd breath given"
  (sheet, caption) = each(
    (puzzle_sheet(longest, piece.puzzle), longest),
    (answer_sheet(plain, piece.puzzle, piece.answer, seed: 1), "Answer to {plain}"),
  )
  expect Paper(sheet).labels[..2].map(label => label.words) == [title, caption]
  expect_room_for_words(sheet)
}

test "a caption says which grade is left, where the given breath leaves an easier puzzle" {
  (grade, name, caption) = each(
    (Grade.hard, "5th", "No. 7 · hard · Trumpet · easy with the 5th breath given"),
    (Grade.hard, "6th", "No. 7 · hard · Trumpet · medium with the 6th breath given"),
    (Grade.hard, "3rd", "No. 7 · hard · Trumpet · 3rd breath given"),
    (Grade.medium, "4th", "No. 7 · medium · Ram's horn · easy with the 4th breath given"),
    (Grade.medium, "3rd", "No. 7 · medium · Ram's horn · 3rd breath given"),
  )
  piece = piece_of(printed(grade, 7))
  start = give(piece, name)
  expect Paper(puzzle_sheet_of(piece, start)).labels[1].words == caption
  expect replies.walkthrough(piece, start).lines()[0] == caption
}

test "a caption's last grade is the easiest that finishes the puzzle from what's on its sheet" {
  set_time_limit(120s)
  (piece, start) = each_head_start()
  caption = Paper(puzzle_sheet_of(piece, start)).labels[1].words
  grades = caption.words().filter_map(name => Grade.from_name(name))
  mark = marked(piece.puzzle, write_settled(start.given.turn, piece.answer[start.given.turn]))
  needed = Grade.all.first_where(limit => solve(piece.puzzle, limit, mark).answer == piece.answer)
  expect grades.first() == piece.grade and grades.last() == needed

  // The steps have the same caption, and the hardest of them is marked with that grade.
  text = replies.walkthrough(piece, start)
  expect text.lines()[0] == caption
  expect (Grade.all.last_where(grade => text.contains(". ({grade}) ")) else :easy) == needed
}

// The filter gives paint its grain and its bleeding edges, and takes most of a book's time to
// print. A browser prints each use of it as a picture of its own, and works out its grain afresh.
fn expect_one_wet_painting(svg: Str, staff: Frame) {
  sheet = Paper(svg)
  paint = painting_on(sheet, staff)
  expect sheet.shapes.filter(shape => shape.is_filtered) == paint
  expect paint.all(coat => coat.is_mixed)
  expect svg.count("url(") == if paint.is_empty() { 0 } else { 1 }
  expect svg.count("url(#wet)") == svg.count("url(")
}

test "a sheet filters just its painting, all at once, and the washes mix where they overlap" {
  piece = each_piece()
  expect_one_wet_painting(each(puzzle_sheet_of(piece), answer_sheet_of(piece)), staff_frame)
}

test "the example filters just its painting, all at once, and its washes mix" {
  expect_one_wet_painting(example_sheet(), example_staff_frame)
}
