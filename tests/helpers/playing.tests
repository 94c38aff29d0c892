// Plays and reads games by the calls that a user has.
import draughts { Game, Move, Variant }

pub fn game_after(variant: Variant, fen: Str?, moves: Str) -> Game {
  var game = Game.new(variant)
  if fen is some(text) { game.set_fen(text) }
  for text in moves.words() { _ = game.play(text) }
  game
}

pub fn shortened(take variant: Variant) -> Variant {
  variant.set_short_captures(true)
  variant
}

pub fn written(moves: [Move]) -> Text { moves.map(move => move.notation).join(" ") }

// The legal moves, in alphabetical order.
pub fn listed(edit game: Game) -> Text {
  game.legal_moves().map(move => move.notation).sorted().join(" ")
}

// The move that `check` gives for a text, or else its reason.
pub fn checked(edit game: Game, text: Str) -> Text {
  "{game.check(text)}" catch rejection { "{rejection}" }
}

// Counts by playing every line.
pub fn plain_count(take game: Game, depth: Int) -> Int {
  moves = game.legal_moves()
  if depth == 1 { return moves.size }
  moves.sum(move => {
    var next = copy game
    next.play_move(move)
    plain_count(next, depth - 1)
  })
}
