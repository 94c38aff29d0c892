// Writes down all that a caller is told in some games: the moves in their order, the route that
// stands for each, and every verdict. The model doesn't say which of several right answers is
// given.
import draughts { Game, Move, Variant }
import random { Rng }
import ./house_rules { random_position }
import ./model { all_trips }
import ./model_moves { conceivable_routes }
import ./sampling { spread }

pub fn transcript(edit rng: Rng, variant: Variant, turns: Size) -> Text {
  var game = Game.new(variant), out = ""
  for chance in [10, 30, 60, 0] {
    for _ in 0..turns {
      legal = game.legal_moves()
      out.add("{game.fen()} {game.position().pieces.keys()} {legal.map(described)}\n")
      for text in texts_to_try(edit rng, game, variant) {
        out.add(described(game.check(text)) catch rejection { "{rejection}" })
      }

      game.play_move(rng.choice(legal) else break)
      game.play_move(legal[0]) catch rejection { out.add("{rejection}") }
    }

    game.set_position(random_position(edit rng, variant, chance))
  }

  out
}

// The answers to some routes in crowded positions, whether or not they're legal. Each is written by
// its ends, read with and without `captures_by_ends`, and handed over.
pub fn transcript_of_routes(edit rng: Rng, variant: Variant, positions: Size) -> Text {
  var game = Game.new(variant), out = ""
  for _ in 0..positions {
    position = random_position(edit rng, variant, 20 + rng.below(40))
    game.set_position(position)
    out.add("{game.legal_moves().map(described)}\n")
    for route in spread(conceivable_routes(variant, position), 12) {
      sign = if route.is_capture() { "x" } else { "-" }
      ends = "{variant.board.name(route.from)}{sign}{variant.board.name(route.to)} *"
      for by_ends in [false, true] {
        out.add(answer_to(game, trial => trial.play_record(ends, captures_by_ends: by_ends)))
      }

      out.add(answer_to(game, trial => trial.play_move(route)))
    }
  }

  out
}

fn answer_to<E: Shown>(take game: Game, play: fn(edit Game) fails E) -> Text {
  play(edit game) catch reason { return "{reason}\n" }
  "{game.history().map(described)}\n"
}

fn described(move: Move) -> Text {
  "{move} {move.from} {move.via} {move.to} {move.captured} {move.becomes}"
}

// Some routes, whether or not they're legal, each written in full, in short and wrongly.
fn texts_to_try(edit rng: Rng, game: Game, variant: Variant) -> List<Text> {
  board = variant.board
  squares = board.squares()
  trips = all_trips(variant, game.position())
  var texts = List<Text>()
  for _ in 0..3 {
    stray = board.name(squares[rng.below(squares.size)])
    texts.push("{stray}-{board.name(squares[rng.below(squares.size)])}")

    trip = rng.choice(trips) else continue
    sign = if trip.captured.is_empty() { "-" } else { "x" }
    (from, to) = (board.name(trip.from), board.name(trip.at))
    path = ([trip.from] + trip.landings).map(square => board.name(square))
    texts += [path.join(sign), (path + [to]).join(sign), path.first_items(2).join(sign)]
    texts += ["{from}-{to}", "{from}x{to}", " {from} : {to}", "{from}{sign}{stray}"]
  }

  texts
}

// FNV-1a.
pub fn digest(text: Str) -> u64 {
  var hash: u64 = 0xcbf2_9ce4_8422_2325
  for byte in text.bytes { hash = (hash ^ byte) *% 0x100_0000_01b3 }
  hash
}
