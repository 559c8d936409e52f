// Which of a horn's chambers touch which, in a form that's quick to search.
import ./chambers { Chambers }
import ./horn { Horn }

pub type Atlas {
  pub readonly all: Chambers,
  pub readonly inlets: Chambers,
  pub readonly rim: Chambers,
  pub readonly neighbors: List<Chambers>,
}

pub fn Atlas.new(horn: Horn) -> Atlas {
  size = horn.size()
  Atlas {
    all: Chambers.matching(size, _ => true),
    inlets: Chambers.matching(size, chamber => horn.is_inlet(chamber)),
    rim: Chambers.matching(size, chamber => horn.opens_to_bell(chamber)),
    neighbors: List.filled_by(size, a => Chambers.matching(size, b => horn.are_neighbors(a, b))),
  }
}

// The chambers that touch any of these.
pub fn Atlas.around(self, chambers: Chambers) -> Chambers {
  var around = Chambers.empty()
  for chamber in chambers.members() { around = around.plus(@neighbors[chamber]) }
  around
}

// Item n holds the open chambers that are at most n steps from `start`, by way of open chambers.
pub fn Atlas.spread(self, start: Chambers, open: Chambers, count: Size) -> List<Chambers> {
  var rings = List<Chambers>(), reached = start.among(open)
  for _ in 0..count {
    rings.push(reached)
    reached = reached.plus(@around(reached).among(open))
  }

  rings
}
