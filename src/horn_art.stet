// Draws a horn: its chambers, their walls, the mouthpiece and the bell.
import colors { Color }
import markup
import ./horn { Coordinate, Horn, Spot, chamber_name }
import ./pen {
  Frame, Point, arrow, dotted, fill, ink, mix, mm, paper, polygon, polyline, stroke, write,
}
import ./rules { Breath }

const lake_ice = colors.rgb(122, 184, 214)
pub const frost = colors.rgb(233, 244, 250)
const given_tint = colors.rgb(222, 238, 247)
pub const wall = colors.rgb(44, 78, 108)
pub const faint_wall = colors.rgb(128, 152, 172)

// The distances between columns and between rows, in units of a hexagon's radius.
const column_pitch = 0.866_025_4
const row_pitch = 1.5

// Where a horn stands on the page. `radius` reaches from a chamber's center to its corners.
pub data Placement { horn: Horn, origin: Point, radius: F64 }

// A `full` horn has its cup and its flare, and a `small` one just arrows for them.
pub table Scale | cup: F64 | flare: F64 | spread: F64 | max_radius: F64 {
  full          | 1.3      | 2.1        | 1.9         | 12.0
  small         | 0.2      | 0.3        | 1.0         | 6.0
}

// Makes the horn as large as the frame allows, and centers it there.
pub fn Placement.new(horn: Horn, frame: Frame, scale: Scale) -> Placement {
  unit = Placement { horn, origin: Point(0.0, 0.0), radius: 1.0 }
  (rim_top, rim_bottom) = unit.rim_ends()
  var top = rim_top.y - scale.spread, bottom = rim_bottom.y + scale.spread
  for spot in horn.chambers {
    top = min(top, unit.center(spot).y - 1.0)
    bottom = max(bottom, unit.center(spot).y + 1.0)
  }

  left = unit.center(horn.mouthpiece).x - scale.cup
  right = unit.bell_x() + scale.flare
  radius = min(scale.max_radius, min(frame.width / (right - left), frame.height / (bottom - top)))
  origin = Point(
    frame.left + frame.width / 2.0 - radius * (left + right) / 2.0,
    frame.top + frame.height / 2.0 - radius * (top + bottom) / 2.0,
  )

  Placement { horn, origin, radius }
}

pub fn Placement.center(self, spot: Spot) -> Point {
  @origin.moved(F64(spot.column) * column_pitch * @radius, F64(spot.row) * row_pitch * @radius)
}

pub fn Placement.chamber(self, chamber: Int) -> Point { @center(@horn.chambers[chamber]) }

// Where breath goes if it leaves this chamber by the bell: straight ahead if it can.
pub fn Placement.outlet(self, chamber: Spot) -> Point? {
  spots = @horn.bell.filter(spot => spot.touches(chamber))
  @center(try spots.max_by(spot => spot.column))
}

// The centers that a breath passes, from the mouthpiece to its way out.
pub fn Placement.course(self, breath: Breath) -> List<Point> {
  last = breath.chambers[breath.chambers.size - 1]
  end = match breath.exit {
    :hole(hole) => @chamber(hole)
    :bell => @outlet(@horn.chambers[last]) else panic("this chamber doesn't open to the bell")
  }

  [@center(@horn.mouthpiece)] + breath.chambers.map(chamber => @chamber(chamber)) + [end]
}

fn Placement.bell_x(self) -> F64 {
  @horn.bell.map(spot => @center(spot).x).max_by(x => x) else panic("a horn has a bell")
}

// The centers of the highest and the lowest chambers that open to the bell.
fn Placement.rim_ends(self) -> (Point, Point) {
  rim = @horn.chambers.filter(spot => @outlet(spot) is not none).sorted_by(spot => spot.row)
  (@center(rim[0]), @center(rim[rim.size - 1]))
}

pub fn Placement.hexagon(self, spot: Spot, share: F64 = 1.0) -> Text {
  polygon(List.filled_by(6, i => @center(spot).polar(30.0 + 60.0 * F64(i), @radius * share)))
}

// A path for each kind of wall.
data Walls { outer: Text = "", inner: Text = "", open: Text = "" }

// The steps in columns and rows to each neighbor, clockwise from the right.
const directions = [(2, 0), (1, 1), (-1, 1), (-2, 0), (-1, -1), (1, -1)]

fn Placement.walls(self) -> Walls {
  var walls = Walls {}
  for spot in @horn.chambers {
    for side, (across, down) in directions {
      beyond = (spot.column + across, spot.row + down)
      angle = 60.0 * F64(side)
      edge = polyline([
        @center(spot).polar(angle - 30.0, @radius),
        @center(spot).polar(angle + 30.0, @radius),
      ])
      if is_among(beyond, @horn.chambers) {
        if side < 3 { walls.inner += edge }  // The neighbor has the same wall on its far side.
      } else if is_among(beyond, @horn.bell) or is_among(beyond, [@horn.mouthpiece]) {
        walls.open += edge
      } else {
        walls.outer += edge
      }
    }
  }

  walls
}

fn is_among(place: (Int, Int), spots: [Spot]) -> Bool {
  spots.any(spot => spot.column == place.0 and spot.row == place.1)
}

// Shades each small, closed gap, so that nobody takes it for a chamber or a hole.
fn Placement.hatching(self) -> Text {
  var gaps = List<Spot>(), path = ""
  for spot in @horn.chambers {
    for (across, down) in directions {
      column = Coordinate.of(spot.column + across) else continue
      gap = Spot { column, row: Coordinate.of(spot.row + down) else continue }
      if @horn.chambers.has(gap) or @horn.bell.has(gap) { continue }
      if @horn.chambers.count(other => other.touches(gap)) >= 5 { _ = gaps.push_unique(gap) }
    }
  }

  closing = @horn.chambers + @horn.bell + gaps
  for gap in gaps {
    if closing.count(other => other.touches(gap)) < 6 { continue }

    for line in -3..=3 {
      offset = F64(line) * column_pitch * @radius / 3.5
      half = @radius - offset.abs() / (2.0 * column_pitch)
      middle = @center(gap).polar(60.0, offset)
      path += polyline([middle.polar(150.0, half), middle.polar(-30.0, half)])
    }
  }

  path
}

// Breath can pass through a thin wall or a dotted one, but not through a thick one.
pub fn Placement.draw_walls(self, color: Color, thickness: F64) -> Html {
  walls = @walls()
  Html.join([
    stroke(@hatching(), mix(color, paper, 0.3), max(thickness * 0.25, 0.2)),
    stroke(walls.inner, mix(color, paper, 0.15), max(thickness * 0.25, 0.18)),
    dotted(walls.open, color, max(thickness * 0.45, 0.25)),
    stroke(walls.outer, color, thickness),
  ])
}

// An arrow in at the mouthpiece, and one out of each chamber that opens to the bell.
fn Placement.draw_arrows(self, color: Color, width: F64) -> Html {
  var arrows = List<Html>()
  mouth = @center(@horn.mouthpiece)
  for spot in @horn.chambers {
    center = @center(spot)
    if spot.touches(@horn.mouthpiece) {
      arrows.push(arrow(mouth.toward(center, -0.05), mouth.toward(center, 0.38), color, width))
    }

    if @outlet(spot) is some(outlet) {
      arrows.push(arrow(center.toward(outlet, 0.64), center.toward(outlet, 1.1), color, width))
    }
  }

  Html.join(arrows)
}

// The cup, the bell and a sleeve of frost, all of which go behind the chambers.
pub fn Placement.draw_body(self, tint: Color, outline: Color) -> Html {
  sleeve = @horn.chambers.map(spot => @hexagon(spot)).join("")
  Html.join([
    stroke(sleeve, tint, @radius * 0.5),
    @draw_cup(tint, outline),
    @draw_bell(tint, outline),
  ])
}

fn Placement.draw_cup(self, tint: Color, outline: Color) -> Html {
  (at, r) = (@center(@horn.mouthpiece), @radius)
  profile = [
    (column_pitch, 0.5),
    (0.3, 0.3),
    (-0.1, 0.27),
    (-0.35, 0.3),
    (-0.45, 0.72),
    (-1.0, 0.78),
  ]
  a = profile.map(((x, y)) => at.moved(x * r, -y * r))
  b = profile.map(((x, y)) => at.moved(x * r, y * r))
  path = "M{a[0]}Q{a[1]} {a[2]}C{a[3]} {a[4]} {a[5]}L{b[5]}C{b[4]} {b[3]} {b[2]}Q{b[1]} {b[0]}"
  Html.join([
    fill(path, tint),
    stroke(path, outline, r * 0.045),
    oval(at.moved(-r, 0.0), 0.22 * r, 0.8 * r, outline, r * 0.045),
  ])
}

fn Placement.draw_bell(self, tint: Color, outline: Color) -> Html {
  r = @radius
  (top, bottom) = @rim_ends()
  lip = @bell_x() + 1.45 * r
  reach = Scale.full.spread * r
  (a, b) = (flare(top, lip, -r, -reach), flare(bottom, lip, r, reach))
  throat = @bell_x() - 2.0 * column_pitch * r
  Html.join([
    fill(
      "M{Point(throat, top.y)}L{a[0]}C{a[1]} {a[2]} {a[3]}L{b[3]}C{b[2]} {b[1]} {b[0]}L{Point(throat, bottom.y)}Z",
      tint,
    ),
    stroke("M{a[0]}C{a[1]} {a[2]} {a[3]}M{b[0]}C{b[1]} {b[2]} {b[3]}", outline, r * 0.045),
    oval(
      Point(lip, (top.y + bottom.y) / 2.0),
      0.6 * r,
      (bottom.y - top.y) / 2.0 + reach,
      outline,
      r * 0.045,
    ),
  ])
}

// A curve from a chamber's corner, `out` from its center, to the bell's lip, `reach` from it.
fn flare(center: Point, lip: F64, out: F64, reach: F64) -> [Point; 4] {
  start = center.moved(0.0, out)
  [
    start,
    start.moved(1.4 * out.abs(), 0.0),
    Point(lip - 0.7 * out.abs(), center.y + 1.15 * out),
    Point(lip - 0.1 * out.abs(), center.y + reach),
  ]
}

fn oval(at: Point, across: F64, down: F64, outline: Color, width: F64) -> Html {
  "<ellipse cx='{mm(at.x)}' cy='{mm(at.y)}' rx='{mm(across)}' ry='{mm(down)}' fill='{paper}' stroke='{outline}' stroke-width='{mm(width)}'/>\n"
}

// Thicker ice is bluer, but never too dark to write on.
pub fn ice_tint(layers: Size) -> Color { mix(paper, lake_ice, 0.7 * F64(layers) / F64(layers + 3)) }

pub fn Placement.draw_letters(self) -> Html {
  Html.join(List.filled_by(@horn.size(), chamber => {
    write(chamber_name(chamber), @chamber(chamber).moved(0.0, @radius * 0.6), :label, 2.9)
  }))
}

// The horn as it was before the solo. Its numbers sit high, to leave room for a pencil.
pub fn draw_whole_horn(horn: Horn, thickness: [Size], frame: Frame) -> Html {
  place = Placement(horn, frame, :full)
  r = place.radius
  var parts: List<Html> = [place.draw_body(frost, wall)]
  for chamber, spot in horn.chambers {
    center = place.center(spot)
    glint = polyline([
      center.polar(170.0, 0.72 * r),
      center.polar(210.0, 0.82 * r),
      center.polar(228.0, 0.745 * r),
    ])
    parts.push(fill(place.hexagon(spot), ice_tint(thickness[chamber])))
    parts.push(stroke(glint, paper, r * 0.06))
    parts.push(write("{thickness[chamber]}", center.moved(0.0, -0.38 * r), :number, r * 0.58))
  }

  Html.join(
    parts
      + [place.draw_walls(wall, r * 0.095), place.draw_arrows(ink, r * 0.045), place.draw_letters()]
  )
}

// A puzzle sheet's small horn, to trace one breath in.
pub fn draw_blank_horn(horn: Horn, frame: Frame) -> Html {
  place = Placement(horn, frame, :small)
  Html.join([
    place.draw_small_walls(),
    place.draw_arrows(faint_wall, 0.25),
    place.draw_small_letters(),
  ])
}

fn Placement.draw_small_walls(self) -> Html { @draw_walls(faint_wall, 0.45) }

fn Placement.draw_small_letters(self) -> Html {
  Html.join(List.filled_by(@horn.size(), chamber => {
    write(chamber_name(chamber), @chamber(chamber), :label, pen.smallest_type)
  }))
}

// A route is a pale band with dark edges, and then an arrow. `edges` is what both of those add to
// its width, in millimeters. The rest are shares of the way from its last chamber to its way out,
// and a band with no `band_end` stops in that chamber.
// - A given route has no color, so its edges are heavier, to show in gray. Its horn has a letter
//   in every chamber, so its arrow fits between the last of its own and a hole's ring.
// - An answer's band runs on to the wall, and its arrow into the hole, where nothing is written.
table RouteStyle | edges: F64 | band_end: F64? | arrow_tail: F64 | arrow_tip: F64 {
  given          | 0.6        | none           | 0.33            | 0.7
  answer         | 0.4        | 0.5            | 0.42            | 1.1
}

// The two are kept apart, so that a ring can go between them.
data RouteArt { band: Html, arrow: Html }

fn Placement.draw_route(
  self,
  breath: Breath,
  style: RouteStyle,
  edge: Color,
  tint: Color,
) -> RouteArt {
  course = @course(breath)
  (last, way_out) = (course[course.size - 2], course[course.size - 1])
  var stops = copy course[..course.size - 1]
  if style.band_end is some(share) { stops.push(last.toward(way_out, share)) }

  (path, width) = (polyline(stops), 0.98 * @radius)
  (tail, tip) = (last.toward(way_out, style.arrow_tail), last.toward(way_out, style.arrow_tip))
  RouteArt {
    band: Html.join([stroke(path, edge, width + style.edges), stroke(path, tint, width)]),
    arrow: arrow(tail, tip, ink, 0.35),
  }
}

fn Placement.draw_ring(self, hole: Int, color: Color) -> Html {
  oval(@chamber(hole), 0.5 * @radius, 0.5 * @radius, color, 0.2)
}

// A puzzle sheet's small horn for a given breath. It keeps its letters, and rings just its own
// hole.
pub fn draw_given_horn(horn: Horn, breath: Breath, frame: Frame) -> Html {
  place = Placement(horn, frame, :small)
  route = place.draw_route(breath, :given, edge: wall, tint: given_tint)
  var parts: List<Html> = [place.draw_small_walls(), route.band]
  if breath.exit is :hole(hole) { parts.push(place.draw_ring(hole, wall)) }
  Html.join(parts + [route.arrow, place.draw_small_letters()])
}

// An answer sheet's small horn: one breath's route, over the ice that was left just before it. A
// hole has a ring for a number.
pub fn draw_answer_horn(
  horn: Horn,
  ice: [Size],
  breath: Breath,
  pigment: Color,
  frame: Frame,
) -> Html {
  place = Placement(horn, frame, :small)
  type_size = max(place.radius * 0.8, pen.smallest_type)
  var under = List<Html>(), over = List<Html>()
  for chamber, spot in horn.chambers {
    if ice[chamber] == 0 {
      under.push(place.draw_ring(chamber, faint_wall))
    } else {
      under.push(fill(place.hexagon(spot), frost))
      over.push(write("{ice[chamber]}", place.center(spot), :number, type_size))
    }
  }

  route =
    place.draw_route(breath, :answer, edge: mix(pigment, ink, 0.35), tint: route_tint(pigment))
  Html.join(under + [place.draw_small_walls(), route.band, route.arrow] + over)
}

// Pale enough for the numbers on it to be read.
pub fn route_tint(pigment: Color) -> Color { mix(paper, pigment, 0.42) }
