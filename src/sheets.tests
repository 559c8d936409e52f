// Tests each page as a whole: what's on it, what it gives away, and whether its lettering can be
// read. Its parts are tested beside their modules: horn_art, staff, watercolor and captions.
import /test/printed { printed }
import ./head_start { give }
import ./helpers { comb, each_piece, piece_of, puzzle_of, solo, stub }
import ./molds { molds_for }
import ./paper { Paper }
import ./sheet_helpers { color_named, contrast, each_head_start, ordinals, word }
import ./solver { Grade }

// The other tests take a unit of the drawing for a millimeter, and the paper for white.
test "every kind of sheet is a whole page of white A4" {
  piece = each_piece()
  lines = each(puzzle_sheet_of(piece), answer_sheet_of(piece), example_sheet()).lines()
  expect lines[0].contains(`width="210mm" height="297mm" viewBox="0 0 210 297"`)
  expect lines.filter(line => line.contains("<rect"))
    == [`<rect width="210" height="297" fill="#ffffff"/>`]
}

// The words that are written in this size of type, in order.
fn lettered(svg: Str, size: Str) -> List<Text> {
  svg.lines().filter(line => line.contains("font-size=\"{size}\"")).map(line => {
    (_, some(words)) = line.trim_suffix("</text>").cut_last('>') else panic("not a text")
    "{words}"
  })
}

test "a puzzle sheet shows each thickness, each note, and a blank horn for each breath" {
  sheet = puzzle_sheet("R & D", puzzle_of(comb, [3, 2, 1, 1, 2, 1, 1, 3, 1, 2, 1], [13, 8, 1]))
  expect lettered(sheet, "6.96").join(" ") == "3 2 1 1 2 1 1 3 1 2 1"
  expect lettered(sheet, "5.60") == ["13", "8", "1"]
  expect lettered(sheet, "2.50").join("") == "ABCDEFGHJKL".repeat(panel_count)
  expect sheet.contains(">3rd breath: 1 chamber<") and sheet.contains(">R &amp; D<")
}

test "an answer sheet has a wash for each breath, its route, and the ice that it met" {
  puzzle = puzzle_of(stub, [3, 2, 2, 1], [4, 3, 1])
  sheet = answer_sheet("No. 1", puzzle, solo("ABCD-bell ABC-D A-B"), seed: each(1, Int.max_value()))
  expect sheet.count("class=\"wash\"") == 3
  expect lettered(sheet, "4.80").join("") == "3221" + "211" + "1"
  expect ["1st: ABCD to the bell", "2nd: ABC to hole D", "3rd: A to hole B"].all(
    s => sheet.contains(s)
  )
}

test "the example sheet has the rules, the reasoning and the answer" {
  sheet = example_sheet()
  expect (rules_in_brief + example.reasoning).all(line => sheet.contains(line))
  expect sheet.contains("2nd: AB to hole C")
}

fn last_words(svg: Str, heading: Str) -> List<Text> {
  words = Paper(svg).labels.map(label => label.words)
  at = words.find_where(line => line == heading) else panic("no such heading")
  words[at + 1..]
}

test "a puzzle sheet has all the rules, and an answer says how to read it" {
  piece = each_piece()
  expect last_words(puzzle_sheet_of(piece), "How to play") == rules_in_brief
  expect last_words(answer_sheet_of(piece), "How to read the answer") == how_to_read
}

test "a puzzle sheet is the same whatever the answer and the steps are" {
  piece = each_piece()
  expect puzzle_sheet_of(Composition { ..piece, answer: [], steps: [] }) == puzzle_sheet_of(piece)
}

test "a sheet with a given breath is the same whatever the other breaths and the steps are" {
  set_time_limit(120s)
  (piece, start) = each_head_start()
  expect puzzle_sheet_of(Composition { ..piece, answer: [], steps: [] }, start)
    == puzzle_sheet_of(piece, start)
}

// The lines of the SVG that put a mark anywhere but in this frame.
fn lines_outside(svg: Str, frame: Frame) -> List<Text> {
  svg.lines()
    .filter(line => {
      marks = Paper(line)
      marks == Paper {} or marks.within(frame) != marks
    })
    .map(line => "{line}")
}

test "a given breath changes just the caption and its own small horn" {
  set_time_limit(120s)
  (piece, start) = each_head_start()
  caption = "No. {piece.number} · {piece.grade} · {piece.horn_name}"
  grade_left = if start.grade == piece.grade { "" } else { "{start.grade} with the " }
  ending = " · {grade_left}{word(ordinals, start.given.turn)} breath given"
  sheet = puzzle_sheet_of(piece, start)
  expect Paper(sheet).labels[1].words == caption + ending
  expect lines_outside(sheet.replace(ending, ""), panel(start.given.turn))
    == lines_outside(puzzle_sheet_of(piece), panel(start.given.turn))
}

// Each number's color is set against what's really under it on the sheet.
fn expect_legible(svg: Str) {
  sheet = Paper(svg)
  for label in sheet.labels {
    expect label.size >= 2.47  // 7 points
    expect 10.0 <= label.at.x <= 200.0 and 10.0 <= label.at.y <= 287.0
    expect sheet.labels.filter(
      other => other.at.distance_to(label.at) < (label.size + other.size) / 2.0
    ) == [label]
    if label.words.to_int() is none { continue }

    expect sheet.shapes[label.layer..].all(shape => shape.color_at(label.at) is none)
    under = sheet.shapes[..label.layer].filter_map(shape => shape.color_at(label.at))
    expect contrast(color_named(label.color), color_named(under.last() else "#ffffff")) >= 7.0
  }
}

test "no number is covered, crowded, faint in gray or off the page" {
  piece = each_piece()
  expect_legible(each(puzzle_sheet_of(piece), answer_sheet_of(piece)))
}

test "no number on the example is covered, crowded, faint in gray or off the page" {
  expect_legible(example_sheet())
}

fn expect_room_for_words(svg: Str) {
  labels = Paper(svg).labels
  expect labels.filter(label => not label.is_within_margins()).map(label => label.words) == []
  for at, label in labels {
    expect labels[at + 1..].filter(other => label.overlaps(other)).map(other => other.words) == []
  }
}

test "no line of words runs into another or off the page, whatever the puzzle's number" {
  piece = Composition { ..each_piece(), number: each(1, Int.max_value()) }
  expect_room_for_words(each(puzzle_sheet_of(piece), answer_sheet_of(piece)))
}

test "no line of words on the example runs into another or off the page" {
  expect_room_for_words(example_sheet())
}

// The 1st breath has the longest route, or close to it.
test "there's room for a given breath's label and caption, whatever the puzzle's number" {
  piece = Composition { ..each_piece(), number: Int.max_value() }
  sheet = puzzle_sheet_of(piece, give(piece, "1st"))
  expect_room_for_words(sheet)
  expect_legible(sheet)
}

test "the longest captions are clear of the title and of all else, on any horn" {
  (grade, grade_left) = each((Grade.hard, Grade.medium), (Grade.medium, Grade.easy))
  piece = piece_of(printed(grade, 7))
  plain = "No. {Int.max_value()} · {grade} · {each(molds_for(grade)).name}"
  longest = "{plain} · {grade_left} with the 2nd breath given"
  (sheet, caption) = each(
    (puzzle_sheet(longest, piece.puzzle), longest),
    (answer_sheet(plain, piece.puzzle, piece.answer, seed: 1), "Answer to {plain}"),
  )
  expect Paper(sheet).labels[..2].map(label => label.words) == [title, caption]
  expect_room_for_words(sheet)
}

test "the first rule fits on a puzzle sheet, in a wide font" {
  sheet = Paper(puzzle_sheet("No. 1", puzzle_of(stub, [3, 2, 2, 1], [4, 3, 1])))
  [rule] = sheet.labels.filter(label => label.words == rules_in_brief[0]) else panic("not one")
  expect rule.is_within_margins()
}
