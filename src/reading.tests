// Reads a horn and a staff off the paper as a player does, from nothing but where the marks are.
import ./horn { Horn }
import ./paper { Paper, Shape, is_at }
import ./pen { Point }

// All that the rules need to know of a horn's shape.
pub data Passages { neighbors: List<List<Int>>, inlets: List<Int>, outlets: List<Int> }

pub fn passages_of(horn: Horn) -> Passages {
  chambers = List.filled_by(horn.size(), chamber => Int(chamber))
  Passages {
    neighbors: chambers.map(a => chambers.filter(b => horn.are_neighbors(a, b))),
    inlets: chambers.filter(chamber => horn.is_inlet(chamber)),
    outlets: chambers.filter(chamber => horn.opens_to_bell(chamber)),
  }
}

pub type Wall = thick | thin | dotted

// `beyond` is the center of the hexagon on the wall's other side.
pub data Side { wall: Wall, beyond: Point }
pub data Cell { center: Point, sides: List<Side> }

// The chambers are in the order that their letters should be: left to right, and then downward.
pub data DrawnHorn { paper: Paper, radius: F64, chambers: List<Cell> }

// A hexagon's corners, in turn, in units of its radius.
const corners = [
  (0.866, -0.5),
  (0.866, 0.5),
  (0.0, 1.0),
  (-0.866, 0.5),
  (-0.866, -0.5),
  (0.0, -1.0),
]

// A chamber is a hexagon with six walls, of which at least one is thin.
pub fn DrawnHorn.new(paper: Paper) -> DrawnHorn {
  lines = paper.shapes.filter(shape => shape.points.size == 2)
  radius = length(lines.first_where(line => line.is_dotted) else panic("the horn has no opening"))
  walls = lines.filter(line => (length(line) - radius).abs() < 0.05)

  var chambers = List<Cell>()
  for wall in walls {
    if (wall.points[0].x - wall.points[1].x).abs() > 0.05 { continue }
    center = wall.points[0].toward(wall.points[1], 0.5).moved(0.866 * radius, 0.0)
    cell = cell_at(center, radius, walls) else continue
    if cell.sides.any(side => side.wall is :thin) { chambers.push(cell) }
  }

  left = chambers.map(cell => cell.center.x).min_by(x => x) else panic("the horn has no chambers")
  chambers.sort_by(cell => (((cell.center.x - left) / (0.866 * radius)).round(), cell.center.y))
  DrawnHorn { paper, radius, chambers }
}

fn length(line: Shape) -> F64 { line.points[0].distance_to(line.points[1]) }

fn cell_at(center: Point, radius: F64, walls: [Shape]) -> Cell? {
  thickest = try walls.map(wall => wall.width).max_by(width => width)
  ends = corners.map(((x, y)) => center.moved(x * radius, y * radius))
  var sides = List<Side>()
  for at, from in ends {
    to = ends[(at + 1) % 6]
    [line] = walls.filter(wall => [from, to].all(end => wall.points.any(p => is_at(p, end))))
      else return none
    wall: Wall = if line.is_dotted {
      :dotted
    } else if line.width > thickest / 2.0 {
      :thick
    } else {
      :thin
    }

    sides.push(Side { wall, beyond: center.toward(from.toward(to, 0.5), 2.0) })
  }

  Cell { center, sides }
}

// The chamber whose walls are all clear of this point, and around it.
pub fn DrawnHorn.chamber_at(self, point: Point) -> Int? {
  @chambers.find_where(cell => cell.center.distance_to(point) < 0.8 * @radius)
}

// What's behind the dotted wall that's farthest to the left.
pub fn DrawnHorn.mouthpiece(self) -> Point {
  @chambers.flat_map(cell => openings(cell)).min_by(point => point.x) else panic("no opening")
}

fn openings(cell: Cell) -> List<Point> {
  cell.sides.filter(side => side.wall is :dotted).map(side => side.beyond)
}

pub fn DrawnHorn.passages(self) -> Passages {
  mouth = @mouthpiece()
  chambers = List.filled_by(@chambers.size, chamber => Int(chamber))
  Passages {
    neighbors: @chambers.map(cell => {
      cell.sides
        .filter(side => side.wall is :thin)
        .map(side => {
          @chamber_at(side.beyond) else panic("a thin wall leads nowhere")
        })
        .sorted()
    }),
    inlets: chambers.filter(at => openings(@chambers[at]).any(beyond => is_at(beyond, mouth))),
    outlets: chambers.filter(at => openings(@chambers[at]).any(beyond => not is_at(beyond, mouth))),
  }
}

// All that's written in each chamber, from the top down.
pub fn DrawnHorn.writing(self) -> List<Text> {
  List.filled_by(@chambers.size, chamber => {
    labels = @paper.labels.filter(label => @chamber_at(label.at) == chamber)
    labels.sorted_by(label => label.at.y).map(label => label.words).join(" ")
  })
}

// Where each arrow starts and ends. An arrow is a line, followed by a barb around its end.
pub fn DrawnHorn.arrows(self) -> List<(Point, Point)> {
  var arrows = List<(Point, Point)>()
  for at in 1..@paper.shapes.size {
    [tail, tip] = @paper.shapes[at - 1].points else continue
    if @paper.shapes[at].points is [_, middle, _] and is_at(middle, tip) {
      arrows.push((tail, tip))
    }
  }

  arrows
}

// The chambers that have an arrow pointing in at a dotted wall, and those with one pointing out.
pub fn DrawnHorn.arrowed(self) -> (List<Int>, List<Int>) {
  var inward = List<Int>(), outward = List<Int>()
  for (tail, tip) in @arrows() {
    for chamber, cell in @chambers {
      for beyond in openings(cell) {
        if runs_along(tail, tip, beyond, cell.center) { inward.push(chamber) }
        if runs_along(tail, tip, cell.center, beyond) { outward.push(chamber) }
      }
    }
  }

  (inward.sorted(), outward.sorted())
}

// Whether an arrow is centered between these two points, and points from the first to the second.
pub fn runs_along(tail: Point, tip: Point, from: Point, to: Point) -> Bool {
  middle = tail.toward(tip, 0.5)
  from.distance_to(middle) + middle.distance_to(to) < from.distance_to(to) + 0.05
    and is_at(tail.polar(from.angle_to(to), tail.distance_to(tip)), tip)
}

// `pitch` is its name, as in "C4" for middle C. `words` are what's written under it.
pub data DrawnNote { head: Point, pitch: Text, words: List<Text> }

// Reads the notes of a treble staff, from left to right.
pub fn read_staff(paper: Paper) -> List<DrawnNote> {
  [top, _, _, _, bottom] = paper.shapes
      .filter(shape => shape.points.size == 2 and length(shape) > 50.0)
      .map(line => line.points[0].y)
      .sorted_by(y => y)
    else panic("a staff has five lines")

  paper.ovals.sorted_by(oval => oval.center.x).map(oval => {
    head = oval.center
    above_e = ((bottom - head.y) / (bottom - top) * 8.0).round().to_int() else panic("no height")
    above_c = above_e + 2
    under = paper.labels.filter(label => (label.at.x - head.x).abs() < 0.1 and label.at.y > head.y)
    DrawnNote {
      head,
      pitch: "{Char("CDEFGAB"[above_c.floor_mod(7)])}{4 + above_c.floor_div(7)}",
      words: under.sorted_by(label => label.at.y).map(label => label.words),
    }
  })
}
