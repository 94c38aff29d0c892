// Reads a written move, and says why one is rejected.
import ./board { Board, Side, Square }
import ./move { Move }
import ./position { Position }
import ./priority { Haul, Priority, Value }
import ./variant { Variant }
import ./verifier { Purpose }

// Every Move that a rejection holds is a legal one.
pub type Rejection =
  | unreadable(Text)
  | no_such_square(Text)
  | game_over(Side)  // This side is to move, and can't.
  | no_piece(Text)
  | not_your_turn(Side)  // This side is to move.
  | occupied(Text)
  | must_capture(Move)
  | outranked(Priority, Move)
  | unfinished(Move)
  | ambiguous(List<Move>)
  | no_such_move(List<Move>)  // The moves that this piece has, or else those of the others.

pub Rejection is Shown {
  fn text(self) -> Text {
    match self {
      :unreadable(text) => "\"{text}\" isn't written like 32-28 or c3xe5xg7"
      :no_such_square(name) => "the board has no square {name}"
      :game_over(side) => "the game is over, since {side.title} has no move"
      :no_piece(name) => "there's no piece on {name}"
      :not_your_turn(side) => "it's {side.title}'s turn"
      :occupied(name) => "there's already a piece on {name}"
      :must_capture(move) => "you must capture, as {move} does"
      :outranked(priority, move) => "you must {priority.demand}, as {move} does"
      :unfinished(move) => "the capture must go on, as {move} does"
      :ambiguous(moves) => "that could be {alternatives(moves)}"
      :no_such_move(moves) =>
        "that piece can't move that way, but you can play {alternatives(moves)}"
    }
  }
}

fn alternatives(moves: [Move]) -> Text { moves.map(move => move.notation).join(" or ") }

pub data Written { purpose: Purpose, from: Square, via: List<Square>, to: Square }

const digits = ascii_set("0123456789")

// Squares are joined by "-" in a walk, and by "x" or ":" in a capture. An x can be a file too, so a
// name runs to the end of its digits, and not to the next x.
pub fn Written.parse(board: Board, text: Str) -> Written fails Rejection {
  var squares = List<Square>(), purposes = Set<Purpose>(), rest = text.trim()
  loop {
    name = rest[..rest.skip(rest.find_in(digits) else fail :unreadable(text), digits)]
    squares.push(board.square(name) else fail :no_such_square(name))
    rest = rest[name.size..].trim_start()
    match rest.get(0) else break {
      '-' => purposes.add(:walk)
      'x' | ':' => purposes.add(:capture)
      else => fail :unreadable(text)
    }

    rest = rest[1..].trim_start()
  }

  [purpose] = purposes.keys() else fail :unreadable(text)
  last = squares.size - 1
  Written { purpose, from: squares[0], via: squares[1..last], to: squares[last] }
}

// The reason that's plain from the board, without asking how the piece moves.
pub fn Written.obstacle(self, board: Board, position: Position) -> Rejection? {
  piece = position.pieces.get(@from) else return :no_piece(board.name(@from))
  if piece.side != position.turn { return :not_your_turn(position.turn) }
  none
}

// Why a piece may not make a move that's within its powers, if a legal move takes precedence.
pub fn overruled(attempt: Move, legal: [Move], variant: Variant, position: Position) -> Rejection? {
  // Where the largest capture is required, a smaller one is rejected with a larger one shown.
  claim if variant.priorities.first() == :most_pieces
      and attempt.is_capture()
      and legal.any(move => move.captured.size > attempt.captured.size) {
    result is some(:outranked(:most_pieces, larger))
      and larger.captured.size > attempt.captured.size
  }

  // A player who plays the move that's shown won't be rejected again.
  claim if result is some(:must_capture(shown) | :outranked(_, shown) | :unfinished(shown)) {
    legal.has(shown)
  }

  // Of the largest captures, one that carries on from the attempt is the most help.
  shown = try legal.max_by(move => (move.captured.size, move.goes_beyond(attempt)))
  if not shown.is_capture() { return none }
  if not attempt.is_capture() {
    return if variant.must_capture { :must_capture(shown) } else { none }
  }

  standing = haul_of(attempt, variant, position)
    .against(haul_of(shown, variant, position), variant.priorities)
  if standing is :below(priority) { return :outranked(priority, shown) }
  :unfinished(try legal.first_where(move => move.goes_beyond(attempt)))
}

fn haul_of(move: Move, variant: Variant, position: Position) -> Haul {
  victims = move.captured.map(square => value_on(square, variant, position))
  Haul { capturer: value_on(move.from, variant, position), victims }
}

fn value_on(square: Square, variant: Variant, position: Position) -> Value {
  piece = position.pieces.get(square) else panic("a move's pieces are on the board")
  variant.powers.get(piece.kind)?.value else panic("a game has only its variant's pieces")
}

// Why a move is beyond its piece's powers.
pub fn Written.impossibility(self, legal: [Move], board: Board, position: Position) -> Rejection {
  if @to != @from and position.pieces.has(@to) { return :occupied(board.name(@to)) }
  own = legal.filter(move => move.from == @from)
  :no_such_move(if own.is_empty() { copy legal } else { own })
}
