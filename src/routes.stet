// Lists the ways that a breath could travel through a horn, whatever the state of its ice.
import ./horn { Horn }
import ./rules { Breath, is_route, is_walk }

pub fn routes_of_length(horn: Horn, length: Size) -> List<Breath> {
  claim every breath: Breath {
    if is_route(horn, breath) and breath.chambers.size == length { result.has(breath) }
  }

  walks(horn, length).flat_map(walk => ways_out(horn, walk))
}

fn walks(horn: Horn, length: Size) -> List<List<Int>> {
  claim every walk: List<Int> {
    if is_walk(horn, walk) and walk.size == length { result.has(walk) }
  }

  if length == 0 { return [[]] }
  shorter = walks(horn, length - 1)
  longer = shorter.flat_map(walk => continuations(horn, walk))
  prove every walk: List<Int> {
    if is_walk(horn, walk) and walk.size == length { longer.has(walk) }
  } by {
    spec start = walk[..length - 1]
    prove shorter.has(start)
    prove walk == start + [walk[length - 1]]
  }

  longer
}

fn continuations(horn: Horn, walk: [Int]) -> List<List<Int>> {
  claim every next in 0..horn.size() {
    if can_step(horn, walk, next) { result.has(walk + [next]) }
  }

  var longer = List<List<Int>>()
  for next in 0..horn.size() {
    if can_step(horn, walk, next) { longer.push(walk + [next]) }
  }

  longer
}

fn can_step(horn: Horn, walk: [Int], next: Int) -> Bool {
  last = walk.last() else return horn.is_inlet(next)
  horn.are_neighbors(last, next) and not walk.has(next)
}

fn ways_out(horn: Horn, walk: [Int]) -> List<Breath> {
  claim every breath: Breath {
    if is_route(horn, breath) and breath.chambers == walk { result.has(breath) }
  }

  var breaths = List<Breath>()
  last = walk.last() else return breaths
  if horn.opens_to_bell(last) { breaths.push(Breath { chambers: walk, exit: :bell }) }
  for hole in 0..horn.size() {
    if horn.are_neighbors(last, hole) { breaths.push(Breath { chambers: walk, exit: :hole(hole) }) }
  }

  breaths
}
