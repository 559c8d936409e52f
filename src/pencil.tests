import /test/printed { printed }
import ./helpers { solo }
import ./notation { write_mark }

// It has six breaths, and chambers from A to T.
fn medium_7() -> Puzzle { printed(:medium, 7).puzzle }

fn marks_in(input: [u8]) -> List<Mark> { read_marks(medium_7(), input).map(line => line.mark) }

test "reads each of the four forms, and writes it back" {
  (text, mark) = each(
    ("2nd: crosses AEB", Mark { turn: 1, finding: :crosses([0, 4, 1]) }),
    ("6th: misses CT", Mark { turn: 5, finding: :misses([2, 17]) }),
    ("5th: ABDC to hole F", Mark { turn: 4, finding: :settled(solo("ABDC-F")[0]) }),
    (
      "1st: not ABDGJLPQS to the bell",
      Mark { turn: 0, finding: :struck(solo("ABDGJLPQS-bell")[0]) },
    ),
  )
  expect write_mark(mark) == text
  for spelling in [
    "{text}",
    text.upper_ascii(),
    text.lower_ascii(),
    "  {text.replace(" ", " \t ").replace(":", " :")} \n",
    text.replace(": ", ":"),
    "\u{feff}{text}\r\n",
  ] {
    expect marks_in(spelling) == [mark]
  }
}

test "blank lines count, and marks may be repeated" {
  lines = read_marks(medium_7(), "\n1st: crosses AA\n \r\n1st: crosses AA")
  expect lines.map(line => line.number) == [2, 4]
  expect marks_in("").is_empty()
}

test "refuses a line that isn't a mark" {
  text = each(
    "crosses A",
    ": crosses A",
    "1st crosses A",
    "first: crosses A",
    "1: crosses A",
    "1st:",
    "1st:: crosses A",
    "1st: crosses",
    "1st: crosses A B",
    "1st: crosses A,B",
    "1st: crosses Å",
    "1st: not",
    "1st: not crosses A",
    "1st: not not A to hole B",
    "1st: AB",
    "1st: to the bell",
    "1st: AB to bell",
    "1st: AB to the hole",
    "1st: AB to hole",
    "1st: AB to hole CD",
    "1st: AB to hole 3",
    "1st: AB to the bell now",
  )
  expect marks_in("1st: crosses A\n\n{text}\nnonsense") fails Refusal {
    line_number: 3,
    reason: :unreadable,
  }
}

expect marks_in(concat(["\n1st: crosses A", [0xff]])) fails Refusal {
  line_number: 2,
  reason: :unreadable,
}

test "refuses a breath or a chamber that the puzzle lacks, and says which" {
  (text, lacking) = each(
    ("7th: crosses A", "7th breath"),
    ("0th: crosses A", "0th breath"),
    ("2th: crosses A", "2th breath"),
    ("1st: crosses AU", "chamber U"),
    ("1st: misses i", "chamber I"),
    ("1st: AO to the bell", "chamber O"),
    ("1st: not AB to hole Z", "chamber Z"),
  )
  message = "{marks_in(text)}" catch refusal { "{refusal}" }
  expect message == "line 1: this puzzle has no {lacking}"
}

test "a damaged mark is refused, or else read as one that can be written back" (at: u8, byte: u8) {
  var input = copy each("2nd: crosses ABE", "1st: not ABD to hole F").bytes
  input[Int(at) % input.size] = byte
  marks = marks_in(input) catch _ { return }
  expect marks_in(marks.map(mark => write_mark(mark)).join("\n")) == marks
}
