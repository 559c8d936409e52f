// A set of chambers, with a bit for each, since composing a puzzle tries millions of routes.
import ./horn { chamber_name, max_chambers }

pub type Chambers { bits: u32 = 0 }

pub fn Chambers.empty() -> Chambers { Chambers {} }

pub fn Chambers.one(chamber: Int) -> Chambers {
  require 0 <= chamber < max_chambers

  Chambers { bits: 1 << chamber }
}

pub fn Chambers.of(chambers: [Int]) -> Chambers {
  var set = Chambers {}
  for chamber in chambers { set = set.plus(Chambers.one(chamber)) }
  set
}

// The chambers from 0 up to `count` that pass the test.
pub fn Chambers.matching(count: Int, test: fn(Int) -> Bool) -> Chambers {
  var set = Chambers {}
  for chamber in 0..count {
    if test(chamber) { set = set.plus(Chambers.one(chamber)) }
  }

  set
}

pub fn Chambers.plus(self, other: Chambers) -> Chambers { Chambers { bits: @bits | other.bits } }
pub fn Chambers.minus(self, other: Chambers) -> Chambers { Chambers { bits: @bits & ~other.bits } }
pub fn Chambers.among(self, other: Chambers) -> Chambers { Chambers { bits: @bits & other.bits } }

pub fn Chambers.has(self, chamber: Int) -> Bool { @meets(Chambers.one(chamber)) }
pub fn Chambers.has_all(self, other: Chambers) -> Bool { other.minus(self).is_empty() }
pub fn Chambers.meets(self, other: Chambers) -> Bool { not @among(other).is_empty() }
pub fn Chambers.is_empty(self) -> Bool { @bits == 0 }
pub fn Chambers.size(self) -> Int { @bits.count_ones() }

pub type Members { left: u32 }

pub Members is Iterator {
  fn next(edit self) -> Int? {
    if @left == 0 { return none }
    chamber = @left.trailing_zeros()
    @left &= @left - 1
    chamber
  }
}

pub fn Chambers.members(self) -> Members { Members { left: @bits } }

pub fn Chambers.names(self) -> List<Text> { @members().map(chamber => "{chamber_name(chamber)}") }

test "acts as a Set does" (left: List<u8>, right: List<u8>) {
  (a, b) = (left.map(n => Int(n) % max_chambers), right.map(n => Int(n) % max_chambers))
  (x, y) = (Chambers.of(a), Chambers.of(b))
  expect x.size() == Set.of(a).size
  expect x.has_all(y) == b.all(n => a.has(n)) and x.meets(y) == b.any(n => a.has(n))
  expect x.plus(y) == Chambers.of(a + b)
  expect x.minus(y) == Chambers.matching(max_chambers, n => a.has(n) and not b.has(n))
}

expect Chambers.of([23, 0, 2]).names() == ["A", "C", "Z"]
