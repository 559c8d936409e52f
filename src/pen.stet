// The basics of drawing a sheet. All lengths are in millimeters, on a page of A4.
import colors { Color }
import markup

pub const paper = colors.rgb(255, 255, 255)
pub const ink = colors.rgb(24, 34, 48)
pub const soft_ink = colors.rgb(66, 78, 94)

pub data Point { x: F64, y: F64 }

pub fn Point.new(x: F64, y: F64) -> Point { Point { x, y } }
pub fn Point.moved(self, x: F64, y: F64) -> Point { Point(@x + x, @y + y) }

pub fn Point.toward(self, other: Point, share: F64) -> Point {
  Point(@x + (other.x - @x) * share, @y + (other.y - @y) * share)
}

// The angle is in degrees, clockwise from the right.
pub fn Point.polar(self, angle: F64, distance: F64) -> Point {
  @moved(angle.to_radians().cos() * distance, angle.to_radians().sin() * distance)
}

pub fn Point.angle_to(self, other: Point) -> F64 { (other.y - @y).atan2(other.x - @x).to_degrees() }

pub fn Point.distance_to(self, other: Point) -> F64 { (other.x - @x).hypot(other.y - @y) }

pub Point is Shown {
  fn text(self) -> Text { "{mm(@x)},{mm(@y)}" }
}

pub data Frame { left: F64, top: F64, width: F64, height: F64 }

pub fn mm(length: F64) -> Text { length.to_fixed(2) }

pub fn polyline(points: [Point]) -> Text { "M{points.map(point => "{point}").join(" ")}" }
pub fn polygon(points: [Point]) -> Text { "{polyline(points)}Z" }

pub fn stroke(path: Str, color: Color, width: F64) -> Html {
  "<path d='{path}' fill='none' stroke='{color}' stroke-width='{mm(width)}'/>\n"
}

pub fn dotted(path: Str, color: Color, width: F64) -> Html {
  "<g stroke-dasharray='0.01 {mm(width * 2.6)}'>{stroke(path, color, width)}</g>\n"
}

pub fn fill(path: Str, color: Color) -> Html { "<path d='{path}' fill='{color}'/>\n" }

pub fn arrow(from: Point, tip: Point, color: Color, width: F64) -> Html {
  back = tip.angle_to(from)
  head = [tip.polar(back - 32.0, width * 3.6), tip, tip.polar(back + 32.0, width * 3.6)]
  stroke(polyline([from, tip]) + polyline(head), color, width)
}

// All lettering is in one of these styles, which is what keeps it legible.
pub table Lettering | family: Str                          | weight: Str | slant: Str | color: Color {
  title             | "Georgia, 'Liberation Serif', serif" | "normal"    | "italic"   | ink
  body              | "Georgia, 'Liberation Serif', serif" | "normal"    | "normal"   | ink
  number            | "Helvetica, Arial, sans-serif"       | "bold"      | "normal"   | ink
  label             | "Helvetica, Arial, sans-serif"       | "normal"    | "normal"   | soft_ink
}

pub type Anchor = start | middle | end

// A little over 7 points.
pub const smallest_type = 2.5

// Writes one line, whose capitals are centered on the height of `at`.
pub fn write(words: Str, at: Point, style: Lettering, size: F64, anchor: Anchor = :middle) -> Html {
  require size >= smallest_type

  """
    <text x="{mm(at.x)}" y="{mm(at.y + size * 0.35)}" text-anchor="{anchor.name}" font-size="{mm(size)}" font-family="{style.family}" font-weight="{style.weight}" font-style="{style.slant}" fill="{style.color}">{words}</text>

    """
}

pub fn page(title: Str, parts: [Html]) -> Text {
  svg: Html = """
    <svg xmlns="http://www.w3.org/2000/svg" width="210mm" height="297mm" viewBox="0 0 210 297" stroke-linecap="round" stroke-linejoin="round">
    <title>{title}</title>
    <rect width="210" height="297" fill="{paper}"/>
    {parts}</svg>

    """
  svg.xml()
}

pub fn mix(from: Color, to: Color, share: F64) -> Color {
  colors.rgb(
    mix_channel(from.red(), to.red(), share),
    mix_channel(from.green(), to.green(), share),
    mix_channel(from.blue(), to.blue(), share),
  )
}

fn mix_channel(from: u8, to: u8, share: F64) -> u8 {
  u8((F64(from) + (F64(to) - F64(from)) * share).round().to_int_clamped(0, 255))
}
