// Compares a game that has short captures with one that hasn't. The model says which are short.
import draughts { Board, Game, Move, Position, Rejection, Variant }
import random
import ../variants
import ./helpers/house_rules { outnumbered, random_position, random_variant }
import ./helpers/model { all_trips, legal_trips }
import ./helpers/model_moves { conceivable_routes, move_of }
import ./helpers/playing { shortened }
import ./helpers/sampling { spread }
import ./helpers/spellings { usual_variant }

// The model's routes in one position.
data Routes { board: Board, legal: List<Move>, conceivable: List<Move> }

fn Routes.by_ends(self, move: Move) -> Text { "{@board.name(move.from)}x{@board.name(move.to)}" }

// A legal move as it should be written.
fn Routes.rewritten(self, take move: Move) -> Move {
  rivals = @legal.filter(other => has_ends_of(other, move))
  is_short = move.is_capture()
    and rivals.all(other => other.effects() == move.effects())
    and (rivals.any(other => other.via.is_empty())
      or not @conceivable.any(other => has_ends_of(other, move) and other.via.is_empty()))
  if is_short { move.notation = @by_ends(move) }
  move
}

fn has_ends_of(route: Move, move: Move) -> Bool {
  route.is_capture() and route.from == move.from and route.to == move.to
}

fn Routes.reworded(self, rejection: Rejection) -> Rejection {
  match rejection {
    :must_capture(move) => :must_capture(@rewritten(move))
    :outranked(priority, move) => :outranked(priority, @rewritten(move))
    :unfinished(move) => :unfinished(@rewritten(move))
    :ambiguous(moves) => :ambiguous(moves.map(move => @rewritten(move)))
    :no_such_move(moves) => :no_such_move(moves.map(move => @rewritten(move)))
    else => rejection
  }
}

fn expect_only_writing_differs(variant: Variant, position: Position) {
  var full = Game.new(variant), short = Game.new(shortened(variant))
  full.set_position(position)
  short.set_position(position)
  trips = legal_trips(variant, position, all_trips(variant, position))
  routes = Routes {
    board: variant.board,
    legal: trips.map(trip => move_of(trip, variant.board)),
    conceivable: conceivable_routes(variant, position),
  }

  listed = full.legal_moves()
  expect short.legal_moves() == listed.map(move => routes.rewritten(move))
  expect short.count_positions(1) == listed.size

  // A move that's lost its landings is still read as that move.
  for index, move in short.legal_moves() {
    if move != listed[index] { expect full.check(move.notation).effects() == move.effects() }
  }

  for route in routes.legal.first_items(4) + spread(routes.conceivable, 8) {
    for text in [route.notation, routes.by_ends(route)] {
      expect_same_play(full, short, routes, game => { _ = game.play(text) })
    }

    expect_same_play(full, short, routes, game => game.play_move(route))
  }
}

fn expect_same_play(
  take full: Game,
  take short: Game,
  routes: Routes,
  play: fn(edit Game) fails Rejection,
) {
  play(edit full) catch rejection {
    expect play(edit short) fails answer and answer == routes.reworded(rejection)
    return
  }

  play(edit short)
  expect short.fen() == full.fen()
  expect short.history() == full.history().map(move => routes.rewritten(move))
}

test "short captures change only the writing" {
  variant = each(
    variants.international(),
    variants.russian(),
    variants.english(),
    variants.italian(),
    variants.frisian(),
    variants.turkish(),
  )

  var rng = random.new(1)
  for _ in 0..20 {
    expect_only_writing_differs(variant, outnumbered(edit rng, variant))
    expect_only_writing_differs(variant, random_position(edit rng, variant, 30))
  }
}

test "short captures change only the writing under made-up rules too" {
  seed = each(0..200)
  var rng = random.new(u64(seed))
  variant = if seed % 2 == 0 { usual_variant(edit rng) } else { random_variant(edit rng) }
  for chance in [25, 50] {
    expect_only_writing_differs(variant, random_position(edit rng, variant, chance))
  }
}
