// How breaths, routes and marks are spelled, on the sheets, in the steps and by the player.
import ./horn { chamber_name }
import ./marks { Mark }
import ./rules { Breath }

// No solo is long enough to reach "21st".
table ordinal_suffix(turn: Int) -> Str {
  0    => "st"
  1    => "nd"
  2    => "rd"
  else => "th"
}

pub fn ordinal(turn: Int) -> Text { "{turn + 1}{ordinal_suffix(turn)}" }

// As in "ABDC to hole F".
pub fn write_route(breath: Breath) -> Text {
  match breath.exit {
    :bell => "{letters(breath.chambers)} to the bell"
    :hole(hole) => "{letters(breath.chambers)} to hole {chamber_name(hole)}"
  }
}

// As in "2nd: crosses ABE", which is the form that pencil reads.
pub fn write_mark(mark: Mark) -> Text {
  finding = match mark.finding {
    :crosses(chambers) => "crosses {letters(chambers)}"
    :misses(chambers) => "misses {letters(chambers)}"
    :settled(breath) => write_route(breath)
    :struck(breath) => "not {write_route(breath)}"
  }

  "{ordinal(mark.turn)}: {finding}"
}

// An answer names each breath by the mark that would settle it.
pub fn write_settled(turn: Int, breath: Breath) -> Text {
  write_mark(Mark { turn, finding: :settled(breath) })
}

fn letters(chambers: [Int]) -> Text { chambers.map(chamber => chamber_name(chamber)).join("") }
