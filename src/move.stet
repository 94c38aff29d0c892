// A move as players see it and write it.
import ./board { Square }
import ./effect { has_all }
import ./position { Kind }

// `via` has the squares that the piece lands on along the way, and `becomes` is its kind afterward.
// If several routes have these effects, `via` and the order of `captured` are those of one of them.
pub data Move {
  from: Square,
  via: List<Square>,
  to: Square,
  captured: List<Square>,
  becomes: Kind,
  notation: Text,  // As "32-28" or "c3xe5xg7", or "c3xg7" with short captures.
}

pub Move is Shown {
  fn text(self) -> Text { @notation }
}

pub fn Move.is_capture(self) -> Bool { not @captured.is_empty() }

// What a move does to the board, whichever route it takes.
pub data Effects { from: Square, to: Square, captured: List<Square>, becomes: Kind }

pub fn Move.effects(self) -> Effects {
  captured = @captured.sorted_by(square => (square.rank, square.file))
  Effects { from: @from, to: @to, captured, becomes: @becomes }
}

// Whether the same piece takes all that it does in the other move, and more.
pub fn Move.goes_beyond(self, other: Move) -> Bool {
  @from == other.from
    and @captured.size > other.captured.size
    and other.captured.all(square => @captured.has(square))
}

pub spec fn Move.takes_each_once(self) -> Bool { @captured.all_distinct(square => square) }

// Whether two moves have identical effects.
pub spec fn Move.is_like(self, other: Move) -> Bool {
  @from == other.from
    and @to == other.to
    and @becomes == other.becomes
    and @captured.size == other.captured.size
    and has_all(@captured, other.captured)
    and has_all(other.captured, @captured)
}

pub spec fn all_differ(moves: [Move]) -> Bool {
  every i in 0..moves.size {
    every j in 0..i { not moves[j].is_like(moves[i]) }
  }
}

pub spec fn Move.is_among(self, moves: [Move]) -> Bool {
  any move in moves { @is_like(move) }
}

pub spec fn Move.is_smaller_capture(self, legal: [Move]) -> Bool {
  any larger in legal { 0 < @captured.size < larger.captured.size }
}
