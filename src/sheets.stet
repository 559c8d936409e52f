// Lays out the printed pages.
import colors { Color }
import markup
import ./captions { caption_of }
import ./composer { Composition }
import ./example
import ./head_start { GivenBreath, HeadStart }
import ./horn { Horn }
import ./horn_art {
  Placement, draw_answer_horn, draw_blank_horn, draw_given_horn, draw_whole_horn, faint_wall,
}
import ./layout { horn_frame, left, panel, panel_count, staff_frame, under_label, width }
import ./notation { ordinal, write_settled }
import ./pen { Frame, Point, page, polyline, soft_ink, stroke, write }
import ./rules { Breath, Puzzle, melt }
import ./solver { solve }
import ./staff { draw_painted_solo, draw_solo }
import ./watercolor

pub const title = "Solo for Melting Trumpet"

const rules_in_brief: List<Text> = [
  "Trace each breath from the mouthpiece, for as many chambers as its note says.",
  "It passes thin walls but not thick ones, and never crosses a chamber twice.",
  "A chamber’s number is its layers of ice. Each breath that crosses it melts one.",
  "A chamber with none left is a hole. A later breath that steps into it escapes there.",
  "Every breath ends at the bell or a hole, which doesn’t count toward its note.",
  "On the way, it may pass beside a hole or along the bell without leaving.",
  "The final note uses up the last ice. There is one solution, and no need to guess.",
]

pub fn puzzle_sheet_of(piece: Composition, head_start: HeadStart? = none) -> Text {
  puzzle_sheet(caption_of(piece, head_start), piece.puzzle, head_start?.given)
}

// This takes just the puzzle and any given breath, so that it can't give the rest away.
fn puzzle_sheet(caption: Str, puzzle: Puzzle, given: GivenBreath? = none) -> Text {
  require puzzle.notes.size <= panel_count

  panels = List.filled_by(panel_count, turn => match given {
    some(drawn) if drawn.turn == turn => given_panel(puzzle.horn, drawn)
    else => blank_panel(puzzle, turn)
  })

  page("{title}, {caption}", [
    heading(caption),
    draw_whole_horn(puzzle.horn, puzzle.thickness, horn_frame),
    draw_solo(puzzle.notes, staff_frame),
    Html.join(panels),
    closing_words("How to play", rules_in_brief),
  ])
}

fn blank_panel(puzzle: Puzzle, turn: Int) -> Html {
  label = if puzzle.notes.get(turn) is some(note) {
    "{ordinal(turn)} breath: {note.with_noun("chamber", "chambers")}"
  } else {
    "spare"
  }

  frame = panel(turn)
  Html.join([panel_label(label, frame), draw_blank_horn(puzzle.horn, under_label(frame))])
}

fn given_panel(horn: Horn, given: GivenBreath) -> Html {
  frame = panel(given.turn)
  Html.join([
    panel_label(write_settled(given.turn, given.breath), frame),
    draw_given_horn(horn, given.breath, under_label(frame)),
  ])
}

const how_to_read: List<Text> = [
  "Each wash in the painting is one breath, in the color of its note. It blooms",
  "where the breath got out, at the bell or at a hole.",
  "The small horns show the exact routes. Their numbers are the ice that was left",
  "just before that breath, and a ring marks a chamber that had worn through.",
]

pub fn answer_sheet_of(piece: Composition) -> Text {
  answer_sheet(caption_of(piece), piece.puzzle, piece.answer, seed: piece.number)
}

// `seed` chooses the palette and moves the brush.
fn answer_sheet(caption: Str, puzzle: Puzzle, answer: [Breath], seed: Int) -> Text {
  require answer.size == puzzle.notes.size <= panel_count

  pigments = watercolor.pigments(seed, answer.size)
  page("{title}, answer to {caption}", [
    heading("Answer to {caption}"),
    painting(puzzle.horn, answer, seed, horn_frame),
    draw_painted_solo(puzzle.notes, pigments, staff_frame),
    exact_routes(puzzle, answer, pigments, List.filled_by(answer.size, turn => panel(turn))),
    closing_words("How to read the answer", how_to_read),
  ])
}

pub fn example_sheet() -> Text {
  puzzle = example.puzzle
  answer = solve(puzzle, :medium).answer else panic("the example can be solved")
  seed = 1
  pigments = watercolor.pigments(seed, answer.size)
  half = Frame { left, top: 37.0, width: 89.0, height: 46.0 }
  frames = List.filled_by(answer.size, turn => {
    Frame { left: left + F64(turn) * 37.8, top: 219.0, width: 34.0, height: 27.0 }
  })

  page("{title}, a worked example", [
    heading("A worked example"),
    paragraph(example.story, Point(left, 31.0), 3.5),
    draw_whole_horn(puzzle.horn, puzzle.thickness, half),
    painting(puzzle.horn, answer, seed, Frame { ..half, left: left + 97.0 }),
    draw_painted_solo(puzzle.notes, pigments, Frame { ..staff_frame, top: 88.0 }),
    section("How to play", rules_in_brief, 124.0),
    section("Working it out", example.reasoning, 174.0),
    exact_routes(puzzle, answer, pigments, frames),
    section("On your own", example.advice, 255.0),
  ])
}

fn section(label: Str, lines: [Text], top: F64) -> Html {
  Html.join([
    write(label, Point(left, top), :number, 3.8, :start),
    paragraph(lines, Point(left, top + 7.0), 3.5),
  ])
}

fn exact_routes(puzzle: Puzzle, answer: [Breath], pigments: [Color], frames: [Frame]) -> Html {
  var parts = List<Html>(), ice = copy puzzle.thickness
  for turn, breath in answer {
    parts.push(panel_label(write_settled(turn, breath), frames[turn]))
    parts.push(
      draw_answer_horn(puzzle.horn, ice, breath, pigments[turn], under_label(frames[turn]))
    )
    melt(edit ice, breath)
  }

  Html.join(parts)
}

fn painting(horn: Horn, answer: [Breath], seed: Int, frame: Frame) -> Html {
  place = Placement(horn, frame, :full)
  Html.join([
    place.draw_body(pen.paper, faint_wall),
    place.draw_walls(faint_wall, 0.5),
    watercolor.paint(place, frame, answer, watercolor.pigments(seed, answer.size), seed),
    "<g stroke='{pen.paper}' stroke-width='0.7' paint-order='stroke'>\n{place.draw_letters()}</g>\n",
  ])
}

// The caption has a line of its own, since its number may have 19 digits.
fn heading(caption: Str) -> Html {
  Html.join([
    write(title, Point(left, 13.6), :title, 9.0, :start),
    write(caption, Point(left + width, 21.2), :label, 3.6, :end),
    stroke(polyline([Point(left, 24.0), Point(left + width, 24.0)]), soft_ink, 0.2),
  ])
}

fn panel_label(words: Str, frame: Frame) -> Html {
  write(words, Point(frame.left, frame.top + 1.5), :number, 2.9, :start)
}

fn closing_words(label: Str, lines: [Text]) -> Html {
  frame = panel(panel_count)
  Html.join([panel_label(label, frame), paragraph(lines, Point(frame.left, frame.top + 7.5), 3.0)])
}

fn paragraph(lines: [Text], start: Point, size: F64) -> Html {
  Html.join(List.filled_by(lines.size, i => {
    write(lines[i], start.moved(0.0, F64(i) * size * 1.55), :body, size, :start)
  }))
}
