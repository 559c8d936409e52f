// The line that says which puzzle a sheet or a walkthrough is for.
import ./composer { Composition }
import ./head_start { HeadStart }
import ./notation { ordinal }

pub fn caption_of(piece: Composition, head_start: HeadStart? = none) -> Text {
  caption = "No. {piece.number} · {piece.grade} · {piece.horn_name}"
  start = head_start else return caption
  grade_left = if start.grade == piece.grade { "" } else { "{start.grade} with the " }
  "{caption} · {grade_left}{ordinal(start.given.turn)} breath given"
}
