// Writes a solo on a treble staff. Each chamber that a breath crosses lowers it by one step.
import colors { Color }
import markup
import ./notation { ordinal }
import ./pen { Frame, Point, ink, mm, polyline, soft_ink, stroke, write }
import ./watercolor

const space = 2.3  // between two lines of the staff

// From the middle line down to the two rows of words. The numbers have to clear a dab on middle C.
const number_drop = 15.0
const ordinal_drop = 20.0

// The steps of the scale from the staff's middle line, B, down to the note. One chamber is high A.
pub fn steps_below_middle(note: Size) -> Int { note - 7 }

pub proof fn lower_notes_travel_farther(a: Size, b: Size) {
  claim (steps_below_middle(a) > steps_below_middle(b)) == (a > b)
}

// A treble clef, in units of `space`, around the line for G.
const clef = "M.15,.55C-.5,.3 -.45,-.75 .3,-.8C1.25,-.8 1.35,.95 .1,1C-1.3,1 -1.6,-.5 -.6,-1.4C.1,-2.05 .9,-2.7 .75,-3.7C.7,-4.1 .55,-4.3 .4,-4.4C-.2,-3.9 -.35,-3.2 -.2,-2.4L.55,1.7C.7,2.6 -.5,2.8 -.65,2.1a.17,.17 0 1 1 .1,.15"

// Where a note's head is.
fn note_place(notes: [Size], turn: Int, frame: Frame) -> Point {
  gap = (frame.width - 20.0) / F64(notes.size)
  Point(
    frame.left + 18.0 + gap * (F64(turn) + 0.5),
    middle_line(frame) + F64(steps_below_middle(notes[turn])) * space / 2.0,
  )
}

fn middle_line(frame: Frame) -> F64 { frame.top + 4.0 * space }

pub fn draw_solo(notes: [Size], frame: Frame) -> Html {
  middle = middle_line(frame)
  (left, right) = (frame.left, frame.left + frame.width)
  lines = List.filled_by(5, i => level(left, right, middle + F64(i - 2) * space)).join("")
  var parts: List<Html> = [
    stroke(lines + bar(left, middle) + bar(right - 1.4, middle), soft_ink, 0.2),
    stroke(bar(right - 0.3, middle), ink, 0.7),
    "<g transform='translate({Point(left + 7.0, middle + space).text()}) scale({mm(space)})'>{stroke(clef, ink, 0.22)}</g>\n",
    write("chambers", Point(left, middle + number_drop), :label, 2.9, :start),
    write("breath", Point(left, middle + ordinal_drop), :label, 2.9, :start),
  ]

  for turn, note in notes {
    head = note_place(notes, turn, frame)
    parts.push(draw_note(head, steps_below_middle(note), middle, is_last: turn == notes.size - 1))
    parts.push(write("{note}", Point(head.x, middle + number_drop), :number, 5.6))
    parts.push(write(ordinal(turn), Point(head.x, middle + ordinal_drop), :label, 3.2))
  }

  Html.join(parts)
}

// On an answer, each note has a dab of its breath's color behind it.
pub fn draw_painted_solo(notes: [Size], pigments: [Color], frame: Frame) -> Html {
  dabs = List.filled_by(
    notes.size,
    turn => watercolor.dab(note_place(notes, turn, frame), pigments[turn]),
  )
  Html.join(dabs + [draw_solo(notes, frame)])
}

// The last note is held, so it has an open head.
fn draw_note(head: Point, steps: Int, middle: F64, is_last: Bool) -> Html {
  var lines = ""
  for ledger in 3..=steps.abs() / 2 {
    lines += level(head.x - 2.6, head.x + 2.6, middle + F64(ledger * steps.sign()) * space)
  }

  side = if steps > 0 { 1.0 } else { -1.0 }  // A low note's stem goes up, on its right.
  lines += polyline([
    head.moved(side * 1.42, -side * 0.3),
    head.moved(side * 1.42, -side * 3.3 * space),
  ])
  inside = if is_last { pen.paper } else { ink }
  """
    {stroke(lines, ink, 0.28)}<ellipse transform="translate({head.text()}) rotate(-22)" rx="1.4" ry="0.9" fill="{inside}" stroke="{ink}" stroke-width="0.45"/>

    """
}

fn level(left: F64, right: F64, y: F64) -> Text { polyline([Point(left, y), Point(right, y)]) }

fn bar(x: F64, middle: F64) -> Text {
  polyline([Point(x, middle - 2.0 * space), Point(x, middle + 2.0 * space)])
}
