import ./example
import ./helpers { comb, each_piece, looped }
import ./layout { horn_frame, panel, panel_count }
import ./paper { Label, Paper, Shape, is_at }
import ./pen { Lettering }
import ./reading { DrawnHorn, passages_of, runs_along }
import ./rules { Puzzle }
import ./sheet_helpers {
  color_named, contrast, each_head_start, example_answer, example_horn_frame, exits_of, expect_horn,
  letters, ordinals, word,
}
import ./sheets { answer_sheet_of, example_sheet, puzzle_sheet_of }
import ./watercolor

test "the walls that are drawn are the walls that the rules know" {
  horn = Horn.from_drawing(each(comb, looped))
  walls = Placement(horn, Frame { left: 0.0, top: 0.0, width: 90.0, height: 50.0 }, :full).walls()
  shared = horn.chambers.sum(a => horn.chambers.count(b => a.touches(b)))
  openings = (horn.bell + [horn.mouthpiece]).sum(a => horn.chambers.count(b => a.touches(b)))

  expect walls.inner.count("M") == shared / 2
  expect walls.open.count("M") == openings
  expect walls.outer.count("M") == 6 * horn.size() - shared - openings
}

fn expect_whole_horn(region: Paper, puzzle: Puzzle) {
  drawn = expect_horn(region, puzzle.horn, at => "{puzzle.thickness[at]} {word(letters, at)}")
  passages = passages_of(puzzle.horn)
  expect drawn.arrowed() == (passages.inlets, passages.outlets)
}

test "the large horn on paper is the one that was checked" {
  piece = each_piece()
  expect_whole_horn(Paper(puzzle_sheet_of(piece)).within(horn_frame), piece.puzzle)
}

test "each breath has a blank copy of the horn to work in, under its note" {
  piece = each_piece()
  sheet = Paper(puzzle_sheet_of(piece))
  passages = passages_of(piece.puzzle.horn)
  for turn, note in piece.puzzle.notes {
    region = sheet.within(panel(turn))
    drawn = expect_horn(region, piece.puzzle.horn, at => word(letters, at))
    expect drawn.arrowed() == (passages.inlets, passages.outlets)
    expect region.labels[0].words.starts_with("{word(ordinals, turn)} breath: {note} chamber")
  }
}

fn straight_lines(region: Paper) -> List<Shape> {
  lines = region.shapes.filter(shape => shape.points.size == 2)
  expect not lines.is_empty()
  lines
}

// A blank horn is meant to be fainter than the pencil marks that go on it.
test "a puzzle's walls and arrows show in gray" {
  piece = each_piece()
  sheet = Paper(puzzle_sheet_of(piece))
  thickest_ice = ice_tint(piece.puzzle.notes.size)
  for line in straight_lines(sheet.within(horn_frame)) {
    expect contrast(color_named(line.stroke), thickest_ice) >= 2.0
  }

  for turn in 0..panel_count {
    for line in straight_lines(sheet.within(panel(turn))) {
      expect contrast(color_named(line.stroke), color_named("#ffffff")) >= 2.0
    }
  }
}

// A route is a band, with an outline under it, and an arrow through the wall that the breath left
// by. The band stops in the last chamber, unless it `runs_to_wall`.
fn expect_route(region: Paper, drawn: DrawnHorn, breath: Breath, turn: Int, runs_to_wall: Bool) {
  last = drawn.chambers[breath.chambers[breath.chambers.size - 1]].center
  [(tail, tip)] = drawn.arrows() else panic("a route has one arrow")
  [exit] = exits_of(drawn, breath).filter(beyond => runs_along(tail, tip, last, beyond))
    else panic("the arrow doesn't point the way out")
  expect tail.distance_to(last) < tail.distance_to(exit)
  expect tip.distance_to(exit) < tip.distance_to(last)

  bands = region.shapes.filter(shape => shape.width > drawn.radius / 2.0)
  expect not bands.is_empty()
  for band in bands {
    [start, .., end] = band.points else panic("a route has two ends")
    stops = band.points[1..band.points.size - Int(runs_to_wall)]
    expect is_at(start, drawn.mouthpiece())
    expect stops.map(stop => drawn.chamber_at(stop) else -1) == breath.chambers
    expect is_at(stops[stops.size - 1], last)
    if runs_to_wall { expect is_at(end, last.toward(exit, 0.5)) }
  }

  way_out = if breath.exit is :hole(hole) { "hole {word(letters, hole)}" } else { "the bell" }
  route = breath.chambers.map(at => word(letters, at)).join("")
  expect region.labels[0].words == "{word(ordinals, turn)}: {route} to {way_out}"
}

fn expect_answer_horn(region: Paper, puzzle: Puzzle, answer: [Breath], turn: Int) {
  breath = answer[turn]
  ice = List.filled_by(puzzle.horn.size(), at => {
    puzzle.thickness[at] - answer[..turn].count(earlier => earlier.chambers.has(at))
  })

  drawn = expect_horn(region, puzzle.horn, at => if ice[at] == 0 { "" } else { "{ice[at]}" })
  for at, layers in ice {
    expect region.ovals.any(ring => drawn.chamber_at(ring.center) == at) == (layers == 0)
  }

  expect_route(region, drawn, breath, turn, runs_to_wall: true)
}

test "each small horn of an answer shows its breath's route, and the ice that it met" {
  piece = each_piece()
  sheet = Paper(answer_sheet_of(piece))
  for turn in 0..piece.answer.size {
    expect_answer_horn(sheet.within(panel(turn)), piece.puzzle, piece.answer, turn)
  }
}

test "the example's horns show the puzzle and the answer that its words describe" {
  (sheet, answer) = (Paper(example_sheet()), example_answer())
  expect_whole_horn(sheet.within(example_horn_frame), example.puzzle)
  for turn in 0..answer.size {
    frame = Frame { left: 12.0 + F64(turn) * 37.8, top: 219.0, width: 34.0, height: 27.0 }
    expect_answer_horn(sheet.within(frame), example.puzzle, answer, turn)
  }
}

test "a given breath's small horn shows its own route and way out, and no other hole" {
  set_time_limit(120s)
  (piece, start) = each_head_start()
  (turn, breath) = (start.given.turn, piece.answer[start.given.turn])
  region = Paper(puzzle_sheet_of(piece, start)).within(panel(turn))
  drawn = expect_horn(region, piece.puzzle.horn, at => word(letters, at))
  expect_route(region, drawn, breath, turn, runs_to_wall: false)

  holes: List<Int> = if breath.exit is :hole(hole) { [hole] } else { [] }
  expect region.ovals.map(ring => drawn.chamber_at(ring.center) else -1) == holes
}

// The middle, sides and corners of the room that a capital takes.
fn points_of(letter: Label) -> List<Point> {
  List.filled_by(9, i => {
    letter.at.moved(F64(i % 3 - 1) * letter.extent.width / 2.0, F64(i / 3 - 1) * 0.37 * letter.size)
  })
}

test "a given route and all of its horn's letters are clear in gray" {
  set_time_limit(120s)
  (piece, start) = each_head_start()
  sheet = Paper(puzzle_sheet_of(piece, start))
  region = sheet.within(panel(start.given.turn))
  white = color_named("#ffffff")

  // It's the band's edges and its arrow that have to show, against the band and the bare paper.
  [.., edge, band, arrow, barb] = region.shapes else panic("no route")
  expect edge.points == band.points and edge.width - band.width >= 0.5
  expect edge.points[0].x - edge.width / 2.0 >= 10.0
  for line in [edge, arrow, barb] {
    for background in [color_named(band.stroke), white] {
      expect contrast(color_named(line.stroke), background) >= 4.5
    }
  }

  // Each letter is on top, and lies wholly on the band or wholly on bare paper.
  for letter in region.labels[1..] {
    expect letter.size >= 2.47 and letter.layer > (sheet.shapes.find(barb) else panic("no barb"))
    [under] = Set.of(points_of(letter).map(point => {
      region.shapes.filter_map(shape => shape.color_at(point)).last() else "#ffffff"
    })).keys() else panic("a line runs through a letter")

    expect contrast(color_named(letter.color), color_named(under)) >= 7.0
    for ring in region.ovals {
      expect points_of(letter).all(p => (p.distance_to(ring.center) - ring.across).abs() > 0.1)
    }
  }
}

// These are the ratios that WCAG asks for, at its higher level and at its lower one.
test "lettering stands out from any thickness of ice, in gray" {
  ice = ice_tint(each(0..=panel_count))
  expect contrast(Lettering.number.color, ice) >= 7.0
  expect contrast(each(Lettering.all).color, ice) >= 4.5
}

test "numbers stand out from a route of any color, in gray" {
  pigment = watercolor.pigments(each(0..4), 7)[each(0..7)]
  expect contrast(Lettering.number.color, route_tint(pigment)) >= 7.0
}
