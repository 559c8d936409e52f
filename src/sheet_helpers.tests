// What the tests that read whole sheets back have in common. They spell letters and breaths for
// themselves, and don't ask the code that wrote them.
import colors { Color }
import ./composer { Composition }
import ./head_start { HeadStart, give }
import ./helpers { each_piece, solo }
import ./horn { Horn }
import ./layout { staff_frame }
import ./paper { Paper, Shape }
import ./pen { Frame, Point }
import ./reading { DrawnHorn, DrawnNote, passages_of }
import ./rules { Breath }

pub const letters = "A B C D E F G H J K L M N P Q R S T U V W X Y Z"
pub const ordinals = "1st 2nd 3rd 4th 5th 6th 7th"

pub fn word(words: Str, at: Int) -> Text { "{words.words().get(at) else panic("too few words")}" }

// The example has a layout of its own.
pub const example_horn_frame = Frame { left: 12.0, top: 37.0, width: 89.0, height: 46.0 }
pub const example_staff_frame = Frame { ..staff_frame, top: 88.0 }

pub fn example_answer() -> List<Breath> { solo("ABCEG-bell AB-C ABDF-G ABD-F A-B") }

// Runs the test once for each breath of each puzzle.
pub fn each_head_start() -> (Composition, HeadStart) {
  piece = each_piece()
  turn = each(0..piece.answer.size)
  start = give(piece, word(ordinals, turn))
  expect start.given.turn == turn
  (piece, start)
}

pub fn color_named(name: Str) -> Color { colors.parse(name) else panic("not a color") }

fn gray(color: Color) -> F64 {
  light = [color.red(), color.green(), color.blue()].map(c => colors.srgb_to_linear(F64(c) / 255.0))
  0.2126 * light[0] + 0.7152 * light[1] + 0.0722 * light[2]
}

pub fn contrast(text: Color, background: Color) -> F64 {
  (gray(background) + 0.05) / (gray(text) + 0.05)
}

pub fn expect_horn(paper: Paper, horn: Horn, writing: fn(Int) -> Text) -> DrawnHorn {
  drawn = DrawnHorn(paper)
  expect drawn.passages() == passages_of(horn)
  expect drawn.writing() == List.filled_by(horn.size(), chamber => writing(chamber))
  drawn
}

// The centers of the hexagons that the breath may have gone into as it left.
pub fn exits_of(drawn: DrawnHorn, breath: Breath) -> List<Point> {
  if breath.exit is :hole(hole) { return [drawn.chambers[hole].center] }
  last = drawn.chambers[breath.chambers[breath.chambers.size - 1]]
  last.sides.filter(side => side.wall is :dotted).map(side => side.beyond)
}

// A dab is the paint that's around a note's head.
pub fn is_dab(shape: Shape, notes: [DrawnNote]) -> Bool {
  shape.opacity < 1.0 and notes.any(note => shape.encloses(note.head))
}
