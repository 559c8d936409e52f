// Puzzles that stand for the sheets that are already printed. If a change gives another puzzle for
// one of these numbers, their answer sheets no longer fit. So mend the change, and leave
// printed.txt as it is.
import /src/composer { Composition }
import /src/horn { Horn }
import /src/rules { Puzzle }
import /src/solver { Grade }

// Each has a line with its grade, number, horn and notes, and then its horn, with a thickness for
// each chamber.
const cards: Str = embed "printed.txt"

pub data Printed { grade: Grade, number: Int, horn_name: Text, puzzle: Puzzle }

pub fn all_printed() -> List<Printed> { cards.split_text("\n\n").map(card => read_card(card)) }

pub fn printed(grade: Grade, number: Int) -> Printed {
  all_printed().first_where(card => card.grade == grade and card.number == number)
    else panic("this puzzle isn't in printed.txt")
}

pub fn Printed.matches(self, piece: Composition) -> Bool {
  self == Printed {
    grade: piece.grade,
    number: piece.number,
    horn_name: piece.horn_name,
    puzzle: piece.puzzle,
  }
}

fn read_card(card: Str) -> Printed {
  (heading, some(drawing)) = card.cut('\n') else panic("a card has a drawing")
  [name, horn_name, notes] = heading.split_text(", ").list() else panic("a heading has three parts")
  (grade, some(number)) = name.cut(' ') else panic("a puzzle has a number")

  var outline = ""
  for symbol in drawing.chars {
    outline.push_char(if symbol.is_digit() { 'o' } else { symbol })
  }

  horn = Horn.from_drawing(outline)
  rows = drawing.lines()
  thickness = horn.chambers.map(spot => size_in(rows[spot.row][spot.column..spot.column + 1]))
  Printed {
    grade: Grade.from_name(grade) else panic("no such grade"),
    number: number.to_int() else panic("not a number"),
    horn_name,
    puzzle: Puzzle { horn, thickness, notes: notes.words().map(note => size_in(note)) },
  }
}

fn size_in(digits: Str) -> Size { digits.to_int() else panic("not a number") }
