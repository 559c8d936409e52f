import random
import /test/printed { printed }
import ./chambers { Chambers }
import ./head_start { HeadStart }
import ./helpers { each_piece, marked, piece_of }
import ./horn { chamber_name }
import ./marks { Finding }
import ./notation { write_mark }
import ./numbers { numbers_below }
import ./pencil { read_marks, read_turn }
import ./replies { walkthrough, write_hint }
import ./routes { routes_of_length }
import ./solver { Grade }

fn ask(piece: Composition, marks: Str) -> Text {
  write_hint(piece.puzzle, hint_for(piece, read_marks(piece.puzzle, marks)))
}

fn ask_medium_7(marks: Str) -> Text { ask(piece_of(printed(:medium, 7)), marks) }

test "a step rests on marks of every form, and leaves out the breaths that have it" {
  marks = """
    2nd: crosses ABE
    2nd: misses CF
    5th: ABDC to hole F
    1st: not ABDGJLPQS to the bell
    """
  expect ask_medium_7(marks) == """
    To melt A's 6 layers, the 1st, 3rd, 4th and 6th breaths must cross it.
    1st: crosses A
    3rd: crosses A
    4th: crosses A
    6th: crosses A

    """
}

test "a medium step adds only the letters that are new" {
  marks = """
    1st: ABEJLPQTR to the bell
    2nd: crosses AB
    2nd: misses CFHKMNRT
    3rd: crosses ABHKMN
    3rd: misses RT
    4th: crosses ABMN
    4th: misses CFHKLPQRST
    5th: crosses AB
    5th: misses HKLMNPQRST
    6th: crosses A
    6th: misses BCDEFGHJKLMNPQRST
    3rd: misses G
    """
  expect ask_medium_7(marks) == """
    (medium) The 3rd breath goes ABDFHKNM to hole G or ABDFHKNM to hole J. Either way, it crosses D and F, and misses C, E, J, L, P, Q and S.
    3rd: crosses DF
    3rd: misses CEJLPQS

    """
}

test "a hard step names its places, and strikes a route" {
  marks = """
    1st: ABECFJMPSURVX to the bell
    2nd: ABECFJMPUVX to the bell
    3rd: ABECFJM to hole P
    4th: crosses ABNQTW
    4th: misses CEFJKMPRSUVX
    5th: crosses ABK
    5th: misses FJMNPQRSTUVWX
    6th: crosses AB
    6th: misses FJKMNPQRSTUVWX
    7th: crosses A
    7th: misses BCDEFGHJKLMNPQRSTUVWX
    """
  expect ask(piece_of(printed(:hard, 7)), marks) == """
    (hard) The 4th breath goes ABDHNQTW to the bell, ABGHNQTW to the bell or ABGLNQTW to the bell. The ice at D and G allows none of that if the 5th goes ABDGHK to hole N, so strike that route.
    5th: not ABDGHK to hole N

    """
}

test "\"anything but\" leaves out the chambers that are marked as missed" {
  marks = """
    1st: crosses A
    2nd: crosses A
    3rd: crosses A
    4th: crosses A
    5th: crosses A
    6th: crosses A
    6th: misses FHK
    """
  expect ask_medium_7(marks) == """
    With a note of 1, the 6th breath can't get to anything but A and out again.
    6th: misses BCDEGJLMNPQRST

    """
}

test "\"anything but\" leaves out a missed chamber that the breath could otherwise get to" {
  marks = """
    1st: crosses AB
    2nd: crosses AB
    3rd: crosses AB
    4th: crosses AB
    5th: crosses AB
    6th: crosses AB
    7th: A to hole B
    6th: misses DX
    """
  expect ask(piece_of(printed(:hard, 7)), marks) == """
    With a note of 4, the 6th breath can't get to anything but A, B, C, E, G, H or L and out again.
    6th: misses FJKMNPQRSTUVW

    """
}

test "with no marks, the hint is the first step" {
  expect ask(piece_of(printed(:easy, 1)), "") == """
    To melt A's 5 layers, the 1st, 2nd, 3rd, 4th and 5th breaths must cross it.
    1st: crosses A
    2nd: crosses A
    3rd: crosses A
    4th: crosses A
    5th: crosses A

    """
}

test "a settled route's hole takes a step of its own, which is a medium one" {
  marks = """
    1st: crosses A
    2nd: crosses A
    3rd: crosses A
    4th: crosses A
    5th: crosses A
    6th: crosses A
    6th: misses BCDEFGHJKLMNPQRSTU
    1st: crosses B
    2nd: crosses B
    3rd: crosses B
    4th: crosses B
    5th: crosses B
    5th: misses JLMNPQRSTU
    4th: misses MNPQRSTU
    3rd: misses NPQRSTU
    1st: misses GKLT
    2nd: crosses T
    2nd: ABDFJMNPRT to the bell
    1st: misses N
    1st: misses P
    1st: crosses Q
    1st: misses R
    1st: crosses S
    1st: crosses U
    1st: ABDFJMQSU to the bell
    3rd: misses F
    4th: misses F
    5th: misses F
    3rd: misses J
    4th: misses J
    3rd: misses M
    3rd: misses L
    4th: crosses L
    4th: ABEKL to hole G
    """
  expect ask(piece_of(printed(:medium, 75)), marks) == """
    (medium) The 4th breath goes ABEKL to hole G. So earlier breaths wore G through, and no later one crosses it.
    5th: misses G

    """
}

test "once every chamber is marked, the hint settles the latest unsettled breath" {
  marks = """
    1st: crosses ABEJLPQTR
    1st: misses CDFGHKMNS
    2nd: crosses ABEJLPQS
    2nd: misses CDFGHKMNRT
    3rd: crosses ABDFHKNM
    3rd: misses CEGJLPQRST
    4th: crosses ABEGMN
    4th: misses CDFHJKLPQRST
    5th: crosses ABDC
    5th: misses EFGHJKLMNPQRST
    6th: crosses A
    6th: misses BCDEFGHJKLMNPQRST
    6th: A to hole B
    """
  expect ask_medium_7(marks) == """
    One route is left for the 5th breath: ABDC to hole F.
    5th: ABDC to hole F

    """
}

test "only the first mistaken line is pointed out" {
  marks = "1st: crosses AB\n\n  2ND:  crosses abgd \n5th: ABD to hole F\n"
  expect ask_medium_7(marks) == "Line 3 is wrong about G.\n"
}

test "striking a route that the sheet forbids is a mistake" {
  marks = "6th: A to hole B\n4th: not ABDKMN to hole K\n"
  expect ask_medium_7(marks) == "Line 2 can't get from D to K.\n"
}

test "a route that comes back, or has the wrong length, is blamed for that" {
  expect ask_medium_7("6th: A to hole B\n5th: not ABDA to hole B\n") == "Line 2 comes back to A.\n"
  expect ask_medium_7("5th: TTTTT to the bell\n") == "Line 1 doesn't fit a note of 4.\n"
}

test "it's right to strike a route to a hole that can't have worn through yet" {
  marks = "1st: not ABDGJLPQT to hole R\n1st: ABEGJLPQT to hole R\n"
  expect ask_medium_7(marks) == "Line 2 is wrong.\n"
}

test "a wrong way out doesn't solve the puzzle" {
  marks = """
    6th: A to hole B
    1st: ABEJLPQTR to the bell
    2nd: ABEJLPQS to the bell
    3rd: ABDFHKNM to hole G
    4th: ABEGMN to hole K
    5th: ABDC to hole F
    """
  expect ask_medium_7(marks) == "Line 4 is wrong.\n"
}

test "settling every breath solves it" {
  marks = """
    6th: A to hole B
    1st: ABEJLPQTR to the bell
    2nd: ABEJLPQS to the bell
    3rd: ABDFHKNM to hole J
    4th: ABEGMN to hole K
    5th: ABDC to hole F
    6th: A to hole B
    """
  expect ask_medium_7(marks) == "Solved.\n"
}

// The letters that a player with these marks hasn't crossed out for this breath.
fn letters_left(puzzle: Puzzle, marks: [Text], turn: Int) -> List<Text> {
  var left = numbers_below(puzzle.horn.size())
  for line in read_marks(puzzle, marks.join("\n")) {
    if line.mark.turn != turn { continue }
    match line.mark.finding {
      :misses(chambers) => left.retain(chamber => not chambers.has(chamber))
      :settled(breath) => left.retain(chamber => breath.chambers.has(chamber))
      :crosses(_) | :struck(_) => {}
    }
  }

  left.map(chamber => "{chamber_name(chamber)}")
}

// `marks` include the sentence's own.
fn expect_exceptions_are_left(puzzle: Puzzle, sentence: Str, marks: [Text]) {
  (subject, some(rest)) = sentence.cut_text(" breath can't get to anything but ") else return
  turn = read_turn(puzzle, subject.words().last() else panic("no breath is named"))
  named = rest.trim_suffix(" and out again.").replace(" or ", ", ")
  expect named == letters_left(puzzle, marks, turn).join(", ")
}

// Pastes in each hint's marks until the puzzle is solved, and returns the hints' sentences. Each
// "anything but" has to name just the chambers that its breath may still cross.
fn play(piece: Composition, start: [Text]) -> List<Text> {
  var marks = copy start, sentences = List<Text>()
  loop {
    reply = ask(piece, marks.join("\n"))
    if reply == "Solved.\n" { return sentences }

    lines = reply.lines()
    expect lines.size >= 2
    for harder in Grade.all[Int(piece.grade) + 1..] { expect not reply.starts_with("({harder})") }
    sentences.push(lines[0])
    for line in lines[1..] {
      expect not marks.has(line)
      marks.push(line)
    }

    expect_exceptions_are_left(piece.puzzle, lines[0], marks)
  }
}

test "from nothing, the hints go through the steps, and then settle the rest, latest first" {
  set_time_limit(120s)
  piece = each_piece()
  var expected = walkthrough(piece).lines()[2..2 + piece.steps.size].map(line => "{line[4..]}")
  for turn, breath in reverse piece.answer {
    if piece.steps.has(:only_route(turn, Route(breath))) { continue }
    mark = write_mark(Mark { turn, finding: :settled(breath) })
    expected.push("One route is left for the {mark.replace(":", " breath:")}.")
  }

  expect play(piece, []) == expected
}

test "a given breath's steps are the hints from that settled mark, less the closing ones" {
  set_time_limit(120s)
  piece = each_piece()
  turn = each(0..piece.answer.size)
  breath = piece.answer[turn]
  text = walkthrough(piece, HeadStart(piece, turn))
  [_, _, numbered, ending] = text.split_text("\n\n").list() else panic("not four parts")
  steps = numbered.lines().map(line => "{line[4..]}")
  var closing = List<Text>()
  for other, route in reverse piece.answer {
    mark = write_mark(Mark { turn: other, finding: :settled(route) })
    sentence = "One route is left for the {mark.replace(":", " breath:")}."
    if other != turn and not steps.has(sentence) { closing.push(sentence) }
  }

  expect play(piece, [write_mark(Mark { turn, finding: :settled(breath) })]) == steps + closing
  expect walkthrough(piece).ends_with("\n\n{ending}")
}

// Right marks of every form, from a few to many, whether or not a player could have deduced them.
fn lucky_marks(piece: Composition, edit rng: random.Rng) -> List<Text> {
  rarity = rng.between(2, 20)
  var marks = List<Text>()
  for turn, truth in piece.answer {
    var findings: List<Finding> = [:settled(truth)]
    for chamber in 0..piece.puzzle.horn.size() {
      findings.push(
        if truth.chambers.has(chamber) { :crosses([chamber]) } else { :misses([chamber]) }
      )
    }

    // The routes that are nearly right are the ones whose striking changes a hint.
    for breath in routes_of_length(piece.puzzle.horn, truth.chambers.size) {
      if breath == truth or (breath.exit is :hole(hole) and breath.chambers.has(hole)) { continue }
      if breath.chambers.count(chamber => not truth.chambers.has(chamber)) <= 1 {
        findings.push(:struck(breath))
      }
    }

    for finding in findings {
      if rng.below(rarity) == 0 { marks.push(write_mark(Mark { turn, finding })) }
    }
  }

  rng.shuffle(edit marks)
  marks
}

test "from any right marks, adding each hint's marks solves the puzzle" {
  set_time_limit(120s)
  piece = each_piece()
  var rng = random.stream(piece.number, each(0..3))
  _ = play(piece, lucky_marks(piece, edit rng))
}

test "a hint doesn't depend on the order of the marks, or on repeats" {
  piece = each_piece()
  var rng = random.new(piece.number)
  marks = lucky_marks(piece, edit rng)
  expect ask(piece, (marks.reversed() + marks).join("\n")) == ask(piece, marks.join("\n"))
}

test "one false line among right ones is blamed, even if every breath is settled" {
  piece = each_piece()
  var rng = random.new(piece.number)
  var marks = lucky_marks(piece, edit rng)
  for turn, breath in piece.answer {
    marks.push(write_mark(Mark { turn, finding: :settled(breath) }))
  }

  expect ask(piece, marks.join("\n")) == "Solved.\n"

  at = rng.below(marks.size + 1)
  marks.insert(at, write_mark(Mark { turn: 1, finding: :struck(piece.answer[1]) }))
  expect ask(piece, marks.join("\n")) == "Line {at + 1} is wrong.\n"
}

test "a squeak gives a line for each later breath that didn't miss its hole yet" {
  puzzle = printed(:medium, 7).puzzle
  squeak = Step.squeak(3, [], Chambers.one(9))
  expect marks_to_add(puzzle, marked(puzzle, "5th: misses K"), squeak).map(mark => write_mark(mark))
    == ["4th: misses K", "6th: misses K"]
}
