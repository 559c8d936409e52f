// A horn's routes and neighbors, worked out once, in a form that's quick to search.
import ./chambers { Chambers }
import ./horn { Horn }
import ./routes { routes_of_length }
import ./rules { Breath }

// `hole` holds the chamber that the route escapes by, and is empty if it leaves by the bell.
pub data Route { crosses: Chambers, hole: Chambers, last: Int, index: Int }

pub type Atlas {
  pub readonly all: Chambers,
  pub readonly inlets: Chambers,
  pub readonly rim: Chambers,
  pub readonly neighbors: List<Chambers>,
  pub readonly by_length: List<List<Route>>,
  breaths: List<Breath>,
}

pub fn Atlas.new(horn: Horn, longest: Size) -> Atlas {
  var by_length = List<List<Route>>(), breaths = List<Breath>()
  for length in 0..=longest {
    var routes = List<Route>()
    for breath in take routes_of_length(horn, length) {
      crosses = Chambers.of(breath.chambers)
      hole = if breath.exit is :hole(chamber) { Chambers.one(chamber) } else { Chambers.empty() }
      if crosses.meets(hole) { continue }  // What a breath has just crossed wasn't a hole.

      routes.push(Route { crosses, hole, last: breath.chambers[length - 1], index: breaths.size })
      breaths.push(breath)
    }

    by_length.push(routes)
  }

  size = horn.size()
  Atlas {
    all: Chambers.matching(size, _ => true),
    inlets: Chambers.matching(size, chamber => horn.is_inlet(chamber)),
    rim: Chambers.matching(size, chamber => horn.opens_to_bell(chamber)),
    neighbors: List.filled_by(size, a => Chambers.matching(size, b => horn.are_neighbors(a, b))),
    by_length,
    breaths,
  }
}

pub fn Atlas.breath(self, route: Route) -> Breath { @breaths[route.index] }

// The chambers that touch any of these.
pub fn Atlas.around(self, chambers: Chambers) -> Chambers {
  var around = Chambers.empty()
  for chamber, neighbors in @neighbors {
    if chambers.has(chamber) { around = around.plus(neighbors) }
  }

  around
}
