// The line that says which puzzle a sheet or a walkthrough is for.
import ./composer { Composition }
import ./head_start { HeadStart }
import ./notation { ordinal }

pub fn caption_of(piece: Composition, given: HeadStart? = none) -> Text {
  ending: Text = match given {
    none => ""
    some(start) if start.grade == piece.grade => " · {ordinal(start.turn)} breath given"
    some(start) => " · {start.grade} with the {ordinal(start.turn)} breath given"
  }

  "No. {piece.number} · {piece.grade} · {piece.horn_name}{ending}"
}
