// Reads a player's pencil marks, one on a line, such as "2nd: crosses ABE".
import system
import ./horn { chamber_name }
import ./marks { Finding, Mark }
import ./notation { ordinal }
import ./rules { Breath, Exit, Puzzle }

// Lines are numbered from 1, and blank ones count.
pub data Line { number: Int, mark: Mark }

pub type Reason = unreadable | no_such_breath(Text) | no_such_chamber(Char)

pub data Refusal { line_number: Int, reason: Reason }

pub Refusal is Shown {
  fn text(self) -> LogLine {
    why: Text = match @reason {
      :unreadable => `expected a mark such as "2nd: crosses ABE", "2nd: misses CF", "5th: ABDC to hole F" or "1st: not ABD to the bell"`
      :no_such_breath(name) => "this puzzle has no {name} breath"
      :no_such_chamber(letter) => "this puzzle has no chamber {letter}"
    }

    "line {@line_number}: {system.unquoted_line(why)}"
  }
}

// Refuses the first line that isn't a mark about this puzzle's breaths and chambers.
pub fn read_marks(puzzle: Puzzle, input: [u8]) -> List<Line> {
  var lines = List<Line>(), number = 0
  for bytes in input.split('\n') {
    number += 1

    // Some editors begin a file with a byte-order mark.
    text = bytes.utf8_lossy().trim_prefix("\u{feff}").lower_ascii()
    if text.is_blank() { continue }

    mark = read_mark(puzzle, text) catch reason { fail Refusal { line_number: number, reason } }
    lines.push(Line { number, mark })
  }

  lines
}

fn read_mark(puzzle: Puzzle, text: Str) -> Mark {
  (breath, some(rest)) = text.cut(':') else fail Reason.unreadable
  turn = read_turn(puzzle, breath.trim())
  words = rest.words().list()
  finding: Finding = match words {
    ["crosses", letters] => :crosses(read_chambers(puzzle, letters))
    ["misses", letters] => :misses(read_chambers(puzzle, letters))
    ["not", ..] => :struck(read_route(puzzle, words[1..]))
    else => :settled(read_route(puzzle, words))
  }

  Mark { turn, finding }
}

// The name has to be in lower case.
pub fn read_turn(puzzle: Puzzle, name: Str) -> Int {
  for turn in 0..puzzle.notes.size {
    if ordinal(turn) == name { return turn }
  }

  is_ordinal = ["st", "nd", "rd", "th"].any(suffix => {
    name.strip_suffix(suffix) is some(digits) and digits.to_u64() is not none
  })

  fail if is_ordinal { Reason.no_such_breath(name) } else { Reason.unreadable }
}

fn read_route(puzzle: Puzzle, words: [Str]) -> Breath {
  [letters, "to", kind, place] = words else fail Reason.unreadable
  chambers = read_chambers(puzzle, letters)
  exit: Exit = match (kind, place) {
    ("the", "bell") => :bell
    ("hole", _) if place.size == 1 => :hole(read_chambers(puzzle, place)[0])
    else => fail Reason.unreadable
  }

  Breath { chambers, exit }
}

fn read_chambers(puzzle: Puzzle, letters: Str) -> List<Int> {
  if not letters.bytes.all(letter => letter.is_letter()) { fail Reason.unreadable }
  letters.upper_ascii().bytes.map(letter => read_chamber(puzzle, letter))
}

fn read_chamber(puzzle: Puzzle, letter: u8) -> Int {
  for chamber in 0..puzzle.horn.size() {
    if chamber_name(chamber)[0] == letter { return chamber }
  }

  fail Reason.no_such_chamber(Char(letter))
}
