// What a player has penciled in so far, and what can be read straight off those marks.
import ./atlas { Atlas }
import ./chambers { Chambers }
import ./rules { Breath, Exit, Puzzle }

// `hole` holds the chamber that the breath escapes by, and is empty if it leaves by the bell.
pub data Route { breath: Breath, crosses: Chambers, hole: Chambers }

pub fn Route.new(take breath: Breath) -> Route {
  Route { crosses: Chambers.of(breath.chambers), hole: hole_of(breath.exit), breath }
}

fn hole_of(exit: Exit) -> Chambers {
  if exit is :hole(chamber) { Chambers.one(chamber) } else { Chambers.empty() }
}

// What's known of one breath. `routes` are those that fitted when `list_routes` was last called.
pub data Facts {
  note: Size,
  crosses: Chambers = Chambers.empty(),
  misses: Chambers = Chambers.empty(),
  settled: Route? = none,
  struck: List<Route> = [],
  routes: List<Route> = [],
}

// A breath is known by its turn, which is its index in `breaths`.
pub data Notebook { thickness: List<Size>, breaths: List<Facts> }

pub fn Notebook.new(puzzle: Puzzle) -> Notebook {
  Notebook { thickness: puzzle.thickness, breaths: puzzle.notes.map(note => Facts { note }) }
}

pub fn Facts.decided(self) -> Chambers { @crosses.plus(@misses) }

pub fn Notebook.mark(edit self, turn: Int, crosses: Chambers, misses: Chambers) {
  edit facts = @breaths[turn]
  facts.crosses = facts.crosses.plus(crosses)
  facts.misses = facts.misses.plus(misses)
}

pub fn Notebook.undecided_turns(self, chamber: Int) -> List<Int> {
  var turns = List<Int>()
  for turn, facts in @breaths {
    if not facts.decided().has(chamber) { turns.push(turn) }
  }

  turns
}

pub fn Notebook.known_crossings(self, chamber: Int) -> Int {
  @breaths.count(facts => facts.crosses.has(chamber))
}

// How many of the breaths before this turn could have crossed the chamber.
pub fn Notebook.possible_crossings(self, chamber: Int, before: Int) -> Int {
  @breaths[..before].count(facts => not facts.misses.has(chamber))
}

// The chambers that could have worn through by the time of this breath.
pub fn Notebook.possible_holes(self, turn: Int) -> Chambers {
  Chambers.matching(@thickness.size, chamber => {
    @possible_crossings(chamber, before: turn) >= @thickness[chamber]
      and not @breaths[turn..].any(facts => facts.crosses.has(chamber))
  })
}

// Item n holds the chambers from which this breath could get out within n more.
pub fn Notebook.ways_out(self, atlas: Atlas, turn: Int) -> List<Chambers> {
  facts = @breaths[turn]
  exits = atlas.rim.plus(atlas.around(@possible_holes(turn)))
  atlas.spread(exits, atlas.all.minus(facts.misses), facts.note)
}

// Lists each breath's routes again, but gives up on a breath once it has found `enough`.
pub fn Notebook.list_routes(edit self, atlas: Atlas, enough: Int) {
  for turn in 0..@breaths.size {
    if @breaths[turn].settled is some(route) {
      @breaths[turn].routes = [route]
      continue
    }

    var search = Search { holes: @possible_holes(turn), ways_out: @ways_out(atlas, turn), enough }
    search.extend(atlas, @breaths[turn], Chambers.empty(), atlas.inlets)
    @breaths[turn].routes = take search.found
  }
}

type Search {
  holes: Chambers,
  ways_out: List<Chambers>,
  enough: Int,
  walk: List<Int> = [],
  found: List<Route> = [],
}

// Tries each of `next` as the next chamber of the walk, which has covered `crossed` so far.
fn Search.extend(edit self, atlas: Atlas, facts: Facts, crossed: Chambers, next: Chambers) {
  left = facts.note - @walk.size
  if facts.crosses.minus(crossed).size() > left { return }
  if left == 0 {
    last = @walk.last() else return
    if atlas.rim.has(last) { @finish(facts, crossed, :bell) }
    for hole in next.among(@holes).minus(crossed).members() { @finish(facts, crossed, :hole(hole)) }
    return
  }

  for chamber in next.among(@ways_out[left - 1]).minus(crossed).members() {
    if @found.size >= @enough { return }
    @walk.push(chamber)
    @extend(atlas, facts, crossed.plus(Chambers.one(chamber)), atlas.neighbors[chamber])
    _ = @walk.pop()
  }
}

fn Search.finish(edit self, facts: Facts, crosses: Chambers, exit: Exit) {
  route = Route { breath: Breath { chambers: @walk, exit }, crosses, hole: hole_of(exit) }
  if not facts.struck.has(route) { @found.push(route) }
}
