// What a player has penciled in so far, and what can be read straight off those marks.
import ./atlas { Atlas, Route }
import ./chambers { Chambers }
import ./rules { Puzzle }

// What's known of one breath. `routes` may still hold some that the marks rule out, until
// `strike_routes` is next called.
pub data Marks {
  note: Size,
  crosses: Chambers = Chambers.empty(),
  avoids: Chambers = Chambers.empty(),
  routes: List<Route>,
}

// A breath is known by its turn, which is its index in `breaths`.
pub data Notebook { thickness: List<Size>, breaths: List<Marks> }

pub fn Notebook.new(puzzle: Puzzle, atlas: Atlas) -> Notebook {
  Notebook {
    thickness: puzzle.thickness,
    breaths: puzzle.notes.map(note => Marks { note, routes: atlas.by_length[note] }),
  }
}

pub fn Marks.decided(self) -> Chambers { @crosses.plus(@avoids) }

pub fn Notebook.mark(edit self, turn: Int, crosses: Chambers, avoids: Chambers) {
  edit marks = @breaths[turn]
  marks.crosses = marks.crosses.plus(crosses)
  marks.avoids = marks.avoids.plus(avoids)
}

pub fn Notebook.undecided_turns(self, chamber: Int) -> List<Int> {
  var turns = List<Int>()
  for turn, marks in @breaths {
    if not marks.decided().has(chamber) { turns.push(turn) }
  }

  turns
}

pub fn Notebook.known_crossings(self, chamber: Int) -> Int {
  @breaths.count(marks => marks.crosses.has(chamber))
}

// How many of the breaths before this turn could have crossed the chamber.
pub fn Notebook.possible_crossings(self, chamber: Int, before: Int) -> Int {
  @breaths[..before].count(marks => not marks.avoids.has(chamber))
}

// The chambers that could have worn through by the time of this breath.
pub fn Notebook.possible_holes(self, turn: Int) -> Chambers {
  Chambers.matching(@thickness.size, chamber => {
    @possible_crossings(chamber, before: turn) >= @thickness[chamber]
      and not @breaths[turn..].any(marks => marks.crosses.has(chamber))
  })
}

// Drops the routes that go against the marks, or that escape where there can't yet be a hole.
pub fn Notebook.strike_routes(edit self) {
  for turn in 0..@breaths.size {
    holes = @possible_holes(turn)
    edit marks = @breaths[turn]
    (crosses, avoids) = (marks.crosses, marks.avoids)
    marks.routes.retain(route => {
      route.crosses.has_all(crosses)
        and not route.crosses.meets(avoids)
        and holes.has_all(route.hole)
    })
  }
}
