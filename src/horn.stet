// The shape of a horn: a honeycomb of chambers between a mouthpiece and a bell.

// Each chamber is named by a letter. I and O are left out, since they look like numbers.
const letters = "ABCDEFGHJKLMNPQRSTUVWXYZ"
pub const max_chambers = 24

pub type Coordinate = Int where 0 <= it < 100

// A hexagon's place. Neighbors in a row are two columns apart, and each row is shifted by one.
pub data Spot { column: Coordinate, row: Coordinate }

pub fn Spot.touches(self, other: Spot) -> Bool {
  across = (@column - other.column).abs()
  down = (@row - other.row).abs()
  (across == 2 and down == 0) or (across == 1 and down == 1)
}

// Everywhere else, a chamber is its index in `chambers`.
pub data Horn { mouthpiece: Spot, chambers: List<Spot>, bell: List<Spot> }
  where chambers.size <= max_chambers

// Reads one of the program's own drawings, in which `>` is the mouthpiece, `o` is a chamber and `)`
// is part of the bell. Chambers are numbered from left to right, the way that breath travels.
pub fn Horn.from_drawing(drawing: Str) -> Horn {
  [mouthpiece] = spots_of(drawing, '>') else panic("a horn has one mouthpiece")
  Horn { mouthpiece, chambers: spots_of(drawing, 'o'), bell: spots_of(drawing, ')') }
}

pub fn spots_of(drawing: Str, symbol: u8) -> List<Spot> {
  var spots = List<Spot>()
  for row, line in drawing.lines() {
    for column, byte in line.bytes {
      if byte == symbol { spots.push(Spot { column, row }) }
    }
  }

  spots.sorted_by(spot => (spot.column, spot.row))
}

pub fn Horn.size(self) -> Int { @chambers.size }

pub fn Horn.is_inlet(self, chamber: Int) -> Bool {
  0 <= chamber < @chambers.size and @mouthpiece.touches(@chambers[chamber])
}

pub fn Horn.opens_to_bell(self, chamber: Int) -> Bool {
  0 <= chamber < @chambers.size and @bell.any(spot => spot.touches(@chambers[chamber]))
}

pub fn Horn.are_neighbors(self, a: Int, b: Int) -> Bool {
  0 <= a < @chambers.size and 0 <= b < @chambers.size and @chambers[a].touches(@chambers[b])
}

pub fn chamber_name(chamber: Int) -> Str { letters[chamber..chamber + 1] }
