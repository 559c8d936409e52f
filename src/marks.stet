// What can be penciled in about a breath.
import ./rules { Breath }

pub data Mark { turn: Int, finding: Finding }

// Chambers are kept in the order that the player wrote them.
pub type Finding = crosses(List<Int>) | misses(List<Int>) | settled(Breath) | struck(Breath)
