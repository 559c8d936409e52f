// Chooses one grade's puzzles for a book. It takes the numbers in order, and leaves out repeats.
import ./composer { Composition, Number }
import ./rules { Puzzle }
import ./sameness { are_same, is_same }
import ./solver { Grade }

pub const max_count = 1000

pub type Count = Int where 1 <= it <= max_count

pub data Entry { number: Number, puzzle: Puzzle }

pub spec fn are_all_different(entries: [Entry]) -> Bool {
  every at, entry in entries {
    every earlier in entries[..at] { not are_same(earlier.puzzle, entry.puzzle) }
  }
}

pub type Selection {
  pub readonly entries: List<Entry>,
  // The last number that was kept or left out, or the one before the first.
  pub readonly last: Int,
  // How many more puzzles the book needs.
  pub readonly missing: Int,
}
  claim are_all_different(@entries)
  claim @last >= 0 and @missing >= 0 and @missing <= Int.max_value() - @last

pub data OutOfNumbers { grade: Grade, repeat: Number, original: Number }

pub OutOfNumbers is Shown {
  fn text(self) -> LogLine {
    "{@grade} {@repeat} repeats {@grade} {@original}, and leaving it out would take the book past the largest number"
  }
}

pub fn Selection.new(first: Number, count: Count) -> Selection {
  require count - 1 <= Int.max_value() - first

  Selection { entries: [], last: first - 1, missing: count }
}

// The next numbers, up to `limit` of them. All are needed, whichever turn out to be repeats.
pub fn Selection.upcoming(self, limit: Size) -> List<Number> {
  List.filled_by(min(limit, @missing), i => @last + 1 + i)
}

// Keeps the next number's puzzle, or else returns the number under which the book already has it.
pub fn Selection.consider(edit self, piece: Composition) -> Number? {
  proved require @missing > 0 and piece.number == @last + 1
  claim fails
    == (piece.number + old @missing > Int.max_value()
      and any entry in old @entries { are_same(entry.puzzle, piece.puzzle) })
  claim if succeeds { @last == piece.number }
  claim if succeeds {
    match result {
      none => @entries == old @entries + [Entry { number: piece.number, puzzle: piece.puzzle }]
        and @missing == old @missing - 1
      some(original) => @entries == old @entries
        and @missing == old @missing
        and any entry in @entries {
          entry.number == original and are_same(entry.puzzle, piece.puzzle)
        }
    }
  }

  original = @entries.first_where(entry => is_same(entry.puzzle, piece.puzzle))?.number
  match original {
    none => {
      @entries.push(Entry { number: piece.number, puzzle: piece.puzzle })
      @missing -= 1
    }
    some(number) => if @missing > Int.max_value() - piece.number {
      fail OutOfNumbers { grade: piece.grade, repeat: piece.number, original: number }
    }
  }

  @last = piece.number
  original
}
