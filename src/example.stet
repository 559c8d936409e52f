// The worked first example. It's made by hand, so that a squeak decides where the low note went.
import ./horn { Horn }
import ./rules { Puzzle }

//        C E
//   > A B   G )
//        D F
const drawing = """
       o o
  > o o   o )
       o o
  """

pub const puzzle = Puzzle {
  horn: Horn.from_drawing(drawing),
  thickness: [5, 4, 1, 2, 1, 1, 1],
  notes: [5, 2, 4, 3, 1],
}

pub const story: List<Text> = [
  "This horn was cut from Norwegian lake ice, and five notes destroyed it. Where did each breath go?",
]

pub const reasoning: List<Text> = [
  "1.  The 1st breath finds no holes yet, so it runs to the bell: by C and E, or D and F. Which? Wait and see.",
  "2.  The 2nd is a squeak, only two chambers long. It crosses A and B, and has to escape at C or D.",
  "3.  D has two layers, and only one breath has been blown, so D can’t be a hole yet. The hole is C.",
  "4.  Only the 1st breath could have worn C through. So the squeak proves that it went by C, E and G.",
  "5.  With C gone, the 3rd breath’s four chambers can only be A, B, D and F. It escapes by the hole at G.",
  "6.  The 4th crosses A, B and D, and escapes at F. The 5th melts the last of A, and escapes at B.",
]

pub const advice: List<Text> = [
  "Where to look: the short, late notes can’t get far. Chambers that few breaths can reach say the most.",
  "Easy puzzles need only distances, counting layers, and spotting a breath with one route left.",
  "Medium ones also need what a breath’s two or three routes agree on, or when its hole was made.",
  "Hard ones also need you to set two breaths side by side, and strike a route that leaves the other none.",
]
