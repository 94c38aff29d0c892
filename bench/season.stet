// Makes up a season's records by random play, and checks them as a recorder would.
import draughts { Game, Move, Variant }
import random { Rng }

const max_turns = 140

// `variant` is an index into the season's variants, and `moves` has the written moves, with spaces
// between them.
pub data Record { variant: Size, moves: Text }

// `letters` is the size of all the explanations and last positions.
pub data Totals { listed: Int = 0, played: Int = 0, rejected: Int = 0, letters: Int = 0 }

pub fn check(variants: [Variant], records: [Record]) -> Totals {
  var totals = Totals {}
  for record in records {
    var game = Game.new(variants[record.variant]), is_new_turn = true
    for text in record.moves.words() {
      if is_new_turn { totals.listed += game.legal_moves().size }
      _ = game.play(text) catch rejection {
        totals.rejected += 1
        totals.letters += "{rejection}".size
        is_new_turn = false
        continue
      }

      totals.played += 1
      is_new_turn = true
    }

    totals.letters += game.fen().size
  }

  totals
}

// Random games on the smaller boards end early, so each record is the longest of a few.
pub fn make_up(variants: [Variant], games: Size) -> List<Record> {
  var rng = random.new(1)
  List.filled_by(games, index => {
    variant = index % variants.size
    var longest = List<Text>()
    for _ in 0..6 {
      moves = random_game(edit rng, variants[variant])
      if moves.size > longest.size { longest = moves }
      if longest.size >= 100 { break }
    }

    Record { variant, moves: longest.join(" ") }
  })
}

fn random_game(edit rng: Rng, variant: Variant) -> List<Text> {
  var game = Game.new(variant), written = List<Text>()
  for _ in 0..max_turns {
    legal = game.legal_moves()
    move = rng.choice(legal) else break
    if rng.below(10) == 0 { written.push(miswritten(edit rng, edit game, move, legal)) }
    written.push(move.notation)
    game.play_move(move)
  }

  written
}

// A slip of the pen: a move's ends are swapped, mixed up with another's, or joined by the wrong
// sign.
fn miswritten(edit rng: Rng, edit game: Game, move: Move, legal: [Move]) -> Text {
  (from, to) = ends_of(move)
  loop {
    (other_from, other_to) = ends_of(legal[rng.below(legal.size)])
    sign = if move.is_capture() == (rng.below(4) > 0) { "x" } else { "-" }
    text = match rng.below(4) {
      0 => "{to}{sign}{from}"
      1 => "{from}{sign}{other_from}"
      else => "{from}{sign}{other_to}"
    }

    _ = game.check(text) catch _ { return text }
  }
}

fn ends_of(move: Move) -> (Str, Str) {
  names = move.notation.split(if move.is_capture() { 'x' } else { '-' }).list()
  (names[0], names[names.size - 1])
}
