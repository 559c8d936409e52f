// Paints each breath as a translucent wash. The ragged edges are in the shapes themselves, so a
// viewer that skips the filter still shows a watercolor.
import colors { Color }
import markup
import random
import ./horn_art { Placement }
import ./pen { Frame, Point, mm, polygon }
import ./rules { Breath }

// Each runs from a deep color for the lowest note to a bright one for the last squeak.
table Palette     | pigments: [u32; 7] {
  northern_lights | [0x3f51c4, 0x1e9bd7, 0x12b5a0, 0x7ccb4a, 0x9b5fd6, 0xe85aa8, 0xf7b93e]
  winter_sunrise  | [0x3a68c9, 0x38b3d8, 0x8f62d3, 0xde5aa6, 0xf4675f, 0xf79a3c, 0xf5cf3a]
  fjord           | [0x1f6fc0, 0x15a9a6, 0x6f7fe0, 0x5fbf62, 0xc9cf3c, 0xf5a63a, 0xf2685a]
  cloudberry      | [0x148f9e, 0x6fb850, 0x4a86dd, 0xf2c130, 0xf58a30, 0xe8506a, 0xb45cd0]
}

// A color for each breath. A short solo skips some, so that it still ends on the brightest.
pub fn pigments(seed: Int, count: Int) -> List<Color> {
  require 2 <= count <= 7

  palette = Palette.all[seed.floor_mod(Palette.all.size)]
  List.filled_by(count, turn => {
    [_, red, green, blue] = palette.pigments[turn * 6 / (count - 1)].be_bytes()
    colors.rgb(red, green, blue)
  })
}

// Makes edges bleed, and lets the pigment settle unevenly into the grain of the paper.
const wet_paper: Html = """
  <filter id="wet" filterUnits="userSpaceOnUse" x="0" y="20" width="210" height="120" color-interpolation-filters="sRGB">
  <feTurbulence type="fractalNoise" baseFrequency="0.22" numOctaves="4" seed="3" result="fibers"/>
  <feDisplacementMap in="SourceGraphic" in2="fibers" scale="2.6" xChannelSelector="R" yChannelSelector="G" result="bled"/>
  <feTurbulence type="fractalNoise" baseFrequency="0.09" numOctaves="6" seed="8"/>
  <feColorMatrix values="0 0 0 0 0 0 0 0 0 0 0 0 0 0 0 1.5 0 0 0 0.1"/>
  <feComposite in="bled" operator="in"/>
  </filter>

  """

// How far a wash may swell above or below its frame. The filter lets it bleed 1.3 mm more.
const overhang = 1.5

// `frame` is the one that the horn was placed in.
pub fn paint(
  place: Placement,
  frame: Frame,
  breaths: [Breath],
  pigments: [Color],
  seed: Int,
) -> Html {
  var rng = random.new(seed), washes = List<Html>()
  for turn, breath in breaths {
    // Breaths lie side by side where they share a chamber, so that their colors don't turn to mud.
    lane = (F64(turn) + 0.5) / F64(breaths.size) - 0.5
    shapes = wash(place, frame, breath, lane, edit rng)
    washes.push("""
      <g class="wash" style="mix-blend-mode:multiply" fill="{pigments[turn]}" stroke="{pigments[turn]}">
      {shapes}</g>

      """)
  }

  // The filter is slow to print, so the washes mix first, and then go through it together.
  """
    {wet_paper}<g filter="url(#wet)" style="mix-blend-mode:multiply">
    {washes}</g>

    """
}

// A touch of a breath's color, to go behind its note.
pub fn dab(at: Point, pigment: Color) -> Html {
  var rng = random.new(pigment.rgba)
  coats = [3.6, 2.7].map(radius => coat(blot(at, radius, edit rng), 0.25))
  "<g fill='{pigment}' stroke='{pigment}'>\n{coats}</g>\n"
}

// A few coats along the route, a bloom where the breath got out, and some spatter beyond that.
fn wash(
  place: Placement,
  frame: Frame,
  breath: Breath,
  lane: F64,
  edit rng: random.Rng,
) -> List<Html> {
  r = place.radius
  stops = place.course(breath).map(stop => stop.moved(0.0, lane * 0.9 * r))
  end = stops[stops.size - 1]
  heading = stops[stops.size - 2].angle_to(end)
  is_by_bell = breath.exit is :bell

  var shapes = List<Html>()
  for (width, opacity) in [(0.62, 0.1), (0.42, 0.2), (0.22, 0.18)] {
    line = smooth(smooth(smooth(jitter(stops, 0.16 * r, edit rng))))
    shapes.push(coat(held_in(frame, ribbon(line, width * r, edit rng)), opacity))
  }

  // The coats cut corners, so this makes sure that every chamber on the route gets some color.
  for stop in stops[2..stops.size - 1] {
    shapes.push(coat(held_in(frame, blot(stop, 0.62 * r, edit rng)), 0.06))
  }

  for size in [1.0, 0.7, 0.4] {
    center = if is_by_bell { end.moved((1.3 - size) * -0.6 * r + 0.9 * r, 0.0) } else { end }
    bloom = blot(center, size * r * if is_by_bell { 1.15 } else { 0.9 }, edit rng)
    shapes.push(coat(held_in(frame, bloom), 0.15))
  }

  for _ in 0..7 {
    drop = end.polar(heading + 70.0 * wobble(edit rng), r * (1.0 + 0.7 * rng.float()))
    splash = blot(drop, r * (0.03 + 0.09 * rng.float()), edit rng)

    // One that flies too far is left out, since holding it in would flatten it to a line.
    if splash.all(point => frame.top <= point.y <= frame.top + frame.height) {
      shapes.push(coat(splash, 0.45))
    }
  }

  shapes
}

// Stops an outline short of whatever is printed above and below the frame.
fn held_in(frame: Frame, outline: [Point]) -> List<Point> {
  (top, bottom) = (frame.top - overhang, frame.top + frame.height + overhang)
  outline.map(point => Point(point.x, point.y.clamp(top, bottom)))
}

// Pigment gathers at the edge of a coat as it dries.
fn coat(outline: [Point], opacity: F64) -> Html {
  "<path d='{polygon(outline)}' fill-opacity='{mm(opacity)}' stroke-opacity='{mm(opacity * 1.5)}' stroke-width='0.3'/>\n"
}

fn wobble(edit rng: random.Rng) -> F64 { 2.0 * rng.float() - 1.0 }

fn jitter(points: [Point], distance: F64, edit rng: random.Rng) -> List<Point> {
  points.map(point => point.moved(distance * wobble(edit rng), distance * wobble(edit rng)))
}

// Cuts each corner, and keeps the two ends.
fn smooth(points: [Point]) -> List<Point> {
  var cut: List<Point> = [points[0]]
  for at in 1..points.size {
    cut.push(points[at - 1].toward(points[at], 0.25))
    cut.push(points[at - 1].toward(points[at], 0.75))
  }

  cut + [points[points.size - 1]]
}

// The outline of a brush stroke along a line. It starts thin, and swells and narrows as it goes.
fn ribbon(line: [Point], half_width: F64, edit rng: random.Rng) -> List<Point> {
  var one_side = List<Point>(), other_side = List<Point>(), traveled = 0.0
  (phase, other_phase) = (6.3 * rng.float(), 6.3 * rng.float())
  for at in 1..line.size {
    traveled += line[at - 1].distance_to(line[at])
    heading = line[at - 1].angle_to(line[at])
    width = half_width * (0.15 + 1.05 * min(traveled / 70.0, 1.0))
    one_side.push(
      line[at].polar(heading - 90.0, width * (1.0 + 0.25 * (traveled / 6.0 + phase).sin()))
    )
    other_side.push(
      line[at].polar(heading + 90.0, width * (1.0 + 0.25 * (traveled / 7.5 + other_phase).sin()))
    )
  }

  [line[0]] + one_side + other_side.reversed()
}

fn blot(center: Point, radius: F64, edit rng: random.Rng) -> List<Point> {
  corners =
    List.filled_by(10, i => center.polar(36.0 * F64(i), radius * (1.0 + 0.28 * wobble(edit rng))))
  seam = corners[0].toward(corners[9], 0.5)
  smooth(smooth([seam] + corners + [seam]))
}
