// Reads an SVG sheet back into the marks that it puts on paper. It knows nothing about horns, and
// uses none of the code that drew them.
import ./pen { Frame, Point }
import ./typeface { width_of }

// `at` is where the text is anchored, halfway up its capitals. `layer` counts the shapes that were
// drawn before it. `extent` is the room that it takes in a wide font, with its tails.
pub data Label { words: Text, at: Point, size: F64, color: Text, layer: Int, extent: Frame }

pub fn Label.overlaps(self, other: Label) -> Bool {
  (a, b) = (@extent, other.extent)
  -a.width < a.left - b.left < b.width and -a.height < a.top - b.top < b.height
}

// A printer may not reach the last 10 mm of a page of A4, at its sides.
pub fn Label.is_within_margins(self) -> Bool {
  10.0 <= @extent.left and @extent.left + @extent.width <= 200.0
}

// Straight lines through some points. A path gives one of these for each of its pieces.
pub data Shape {
  points: List<Point>,
  fill: Text,
  opacity: F64,
  stroke: Text,
  width: F64,
  is_dotted: Bool,
  is_filtered: Bool,
  is_mixed: Bool,  // with all the other colors under it, as paints are
}

// The heights of its highest ink and its lowest.
pub fn Shape.top(self) -> F64 {
  (@points.min_by(point => point.y) else panic("a shape has points")).y - @width / 2.0
}

pub fn Shape.bottom(self) -> F64 {
  (@points.max_by(point => point.y) else panic("a shape has points")).y + @width / 2.0
}

// A point is inside if a line from it to the right crosses the outline an odd number of times.
pub fn Shape.encloses(self, point: Point) -> Bool {
  var is_inside = false
  for at, a in @points {
    b = @points[(at + 1) % @points.size]
    if (a.y > point.y) == (b.y > point.y) { continue }
    if a.x + (b.x - a.x) * (point.y - a.y) / (b.y - a.y) > point.x { is_inside = not is_inside }
  }

  is_inside
}

// The color that this shape gives to a point, if it hides what was there.
pub fn Shape.color_at(self, point: Point) -> Text? {
  for at in 1..@points.size {
    if distance_from(@points[at - 1], @points[at], point) < @width / 2.0 { return @stroke }
  }

  if @fill != "none" and @opacity == 1.0 and @encloses(point) { @fill } else { none }
}

fn distance_from(a: Point, b: Point, point: Point) -> F64 {
  along = (point.x - a.x) * (b.x - a.x) + (point.y - a.y) * (b.y - a.y)
  point.distance_to(a.toward(b, (along / a.distance_to(b).powi(2)).clamp(0.0, 1.0)))
}

pub data Oval { center: Point, across: F64 }

pub data Paper { labels: List<Label> = [], shapes: List<Shape> = [], ovals: List<Oval> = [] }

// Leaves out curves, which only the clef, the cup and the bell have.
pub fn Paper.new(svg: Str) -> Paper {
  var paper = Paper {}, groups = List<Text>()
  for piece in svg.split('<') {
    (tag, some(words)) = piece.cut('>') else continue
    element = Element { tags: groups + ["{tag}"] }
    match tag.cut(' ').0 {
      "g" => groups.push(tag)
      "/g" => _ = groups.pop()
      "text" => paper.labels.push(element.label(words, layer: paper.shapes.size))
      "path" => paper.shapes += element.shapes()
      "ellipse" => paper.ovals.push(element.oval())
      else => {}
    }
  }

  paper
}

// The marks that lie wholly in this part of the page, give or take a millimeter.
pub fn Paper.within(self, frame: Frame) -> Paper {
  Paper {
    labels: @labels.filter(label => holds(frame, label.at)),
    shapes: @shapes.filter(shape => shape.points.all(point => holds(frame, point))),
    ovals: @ovals.filter(oval => holds(frame, oval.center)),
  }
}

fn holds(frame: Frame, point: Point) -> Bool {
  -1.0 <= point.x - frame.left <= frame.width + 1.0
    and -1.0 <= point.y - frame.top <= frame.height + 1.0
}

// Lengths on a sheet are rounded to a hundredth of a millimeter.
pub fn is_at(a: Point, b: Point) -> Bool { (a.x - b.x).abs() < 0.1 and (a.y - b.y).abs() < 0.1 }

// An element's own tag, after those of the groups that it inherits from.
data Element { tags: List<Text> }

fn Element.get(self, name: Str) -> Text? {
  for _, tag in reverse @tags {
    (_, some(rest)) = tag.cut_text(" {name}=") else continue
    return "{rest[1..].cut_text(rest[..1]).0}"
  }

  none
}

fn Element.number(self, name: Str) -> F64 {
  (@get(name) else "").to_float() else panic("an attribute isn't a number")
}

fn Element.label(self, escaped: Str, layer: Int) -> Label {
  require @get("transform") is none

  size = @number("font-size")
  at = Point(@number("x"), @number("y") - 0.35 * size)
  words = escaped.replace("&#39;", "'")
  width = size * width_of(words, @get("font-family") else "", @get("font-weight") else "normal")
  left = match @get("text-anchor") else "start" {
    "start" => at.x
    "middle" => at.x - width / 2.0
    "end" => at.x - width
    else => panic("no such anchor")
  }

  extent = Frame { left, top: @number("y") - 0.76 * size, width, height: size }
  Label { words, at, size, color: @get("fill") else "none", layer, extent }
}

fn Element.shapes(self) -> List<Shape> {
  path = @get("d") else panic("a path has data")
  if path.contains("C") or path.contains("Q") { return [] }
  if @get("transform") is not none { panic("this reader can't move a path") }

  stroke = @get("stroke") else "none"
  path.split('M').filter(piece => not piece.is_empty()).map(piece => Shape {
    points: piece.trim_suffix("Z").words().map(pair => point_in(pair)),
    fill: @get("fill") else "none",
    opacity: if @get("fill-opacity") is none { 1.0 } else { @number("fill-opacity") },
    stroke,
    width: if stroke == "none" { 0.0 } else { @number("stroke-width") },
    is_dotted: @get("stroke-dasharray") is not none,
    is_filtered: @get("filter") is not none,
    is_mixed: @is_mixed(),
  })
}

// A group only mixes with what's in the group around it, so each of them has to.
fn Element.is_mixed(self) -> Bool {
  groups = @tags[..@tags.size - 1]
  not groups.is_empty() and groups.all(tag => tag.contains("mix-blend-mode:multiply"))
}

fn Element.oval(self) -> Oval {
  center = if @get("transform") is some(move) {
    point_in(move.trim_prefix("translate(").cut(')').0)
  } else {
    Point(@number("cx"), @number("cy"))
  }

  Oval { center, across: @number("rx") }
}

fn point_in(pair: Str) -> Point {
  [x, y] = pair.split(',').filter_map(part => part.to_float()) else panic("not a point")
  Point(x, y)
}
