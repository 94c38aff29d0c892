// A move as players see it and write it.
import ./board { Board, Square }
import ./position { Kind }

// `via` has the squares that the piece lands on along the way, and `becomes` is its kind afterward.
// If several routes have these effects, `via` and the order of `captured` are those of one of them.
pub data Move { from: Square, via: List<Square>, to: Square, captured: List<Square>, becomes: Kind }

pub fn Move.is_capture(self) -> Bool { not @captured.is_empty() }

// Writes a move in full, as "32-28" or "c3xe5xg7".
pub fn Move.notation(self, board: Board) -> Text {
  names = ([@from] + @via + [@to]).map(square => board.name(square))
  names.join(if @is_capture() { "x" } else { "-" })
}
