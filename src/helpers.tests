import ./horn { Horn, chamber_name, max_chambers }
import ./rules { Breath, Exit, Puzzle }

// Its chambers are lettered like this:
//        C
//   > A B D )
pub const stub = """
       o
  > o o o )
  """

fn chamber_named(name: Str) -> Int {
  for chamber in 0..max_chambers {
    if chamber_name(chamber) == name { return chamber }
  }

  panic("no such chamber")
}

// Reads breaths such as "ABD-bell ABC-D", in which each ends with its way out.
pub fn solo(text: Str) -> List<Breath> {
  text.words().map(word => {
    (route, some(way_out)) = word.cut('-') else panic("a breath needs a way out")
    exit: Exit = if way_out == "bell" { :bell } else { :hole(chamber_named(way_out)) }
    Breath { chambers: route.char_list().map(letter => chamber_named("{letter}")), exit }
  })
}

pub fn puzzle_of(drawing: Str, thickness: [Size], notes: [Size]) -> Puzzle {
  Puzzle { horn: Horn.from_drawing(drawing), thickness, notes }
}
