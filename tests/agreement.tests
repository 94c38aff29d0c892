// Compares the package with the plain model: what's listed, what's accepted, and what it does.
import draughts { Board, Game, Move, Pattern, Position, Variant }
import random
import ../rules
import ../variants
import ./helpers/house_rules { random_position, random_variant }
import ./helpers/model { all_trips, legal_trips }
import ./helpers/model_moves { move_of }
import ./helpers/spellings { usual_variant }

fn effects_of(move: Move) -> Text {
  "{move.from} {move.to} {move.becomes} {move.captured.map(square => "{square}").sorted()}"
}

fn expect_agreement(edit game: Game, variant: Variant, position: Position) {
  trips = all_trips(variant, position)
  legal = Set.of(
    legal_trips(variant, position, trips).map(trip => effects_of(move_of(trip, variant.board)))
  )

  game.set_position(position)
  expect game.legal_moves().map(effects_of).sorted() == legal.keys().sorted()
  expect game.count_positions(1) == legal.size
  expect game.position() == position and game.fen() == position.fen(variant.board)

  // Up to a dozen of the routes are played, spread over all of them.
  for index in 0..trips.size by 1 + trips.size / 12 {
    move = move_of(trips[index], variant.board)
    game.set_position(position)
    expect_fair_reading(edit game, variant, move, legal)
    for alike in [move, rewritten(move, move_of(trips[(index + 1) % trips.size], variant.board))] {
      game.set_position(position)
      expect_fair_verdict(edit game, variant, alike, trips[index].position, legal)
    }
  }
}

// A move that has one's effects, with the landings and the notation of another.
fn rewritten(move: Move, other: Move) -> Move {
  Move { ..move, via: other.via, notation: other.notation }
}

// Under made-up rules, routes with different effects may be written the same.
fn expect_fair_reading(edit game: Game, variant: Variant, move: Move, legal: Set<Text>) {
  is_legal = legal.has(effects_of(move))
  reading = game.check(move.notation) catch rejection {
    match rejection {
      :ambiguous(moves) => {
        expect moves.size > 1 and moves.all(other => other.notation == move.notation)
        expect moves.map(effects_of).has(effects_of(move)) == is_legal
      }
      :must_capture(_) => expect not is_legal and not move.is_capture()
      :outranked(_, shown) | :unfinished(shown) => {
        expect not is_legal and move.is_capture()
        if variant.priorities == [:most_pieces] { expect shown.captured.size > move.captured.size }
      }
      else => panic("{move} has the wrong reason: {rejection}")
    }

    return
  }

  expect reading.notation == move.notation and legal.has(effects_of(reading))
  expect (effects_of(reading) == effects_of(move)) == is_legal
}

fn expect_fair_verdict(
  edit game: Game,
  variant: Variant,
  move: Move,
  after: Position,
  legal: Set<Text>,
) {
  before = game.position()
  is_too_small = variant.priorities.first() == :most_pieces
    and move.is_capture()
    and game.legal_moves().any(other => other.captured.size > move.captured.size)

  game.play_move(move) catch rejection {
    expect not legal.has(effects_of(move)) and game.position() == before
    match rejection {
      :must_capture(shown) => expect legal.has(effects_of(shown)) and not move.is_capture()
      :outranked(priority, shown) => {
        expect legal.has(effects_of(shown)) and move.is_capture()
        if is_too_small {
          expect priority == :most_pieces and shown.captured.size > move.captured.size
        }
      }
      else => panic("{move} has the wrong reason: {rejection}")
    }

    return
  }

  expect legal.has(effects_of(move)) and game.position() == after
}

// In these variants, a route's squares say just what it does.
fn expect_notation_is_enough(edit game: Game, variant: Variant, position: Position) {
  game.set_position(position)
  legal = Set.of(game.legal_moves().map(effects_of))
  for trip in all_trips(variant, position) {
    move = move_of(trip, variant.board)
    if legal.has(effects_of(move)) {
      expect game.check(move.notation) == move
    } else {
      expect game.check(move.notation) fails :must_capture(_) | :outranked(_, _)
    }
  }
}

test "the well-known variants agree with the model" {
  variant = each(
    variants.international(),
    variants.brazilian(),
    variants.canadian(),
    variants.russian(),
    variants.spanish(),
    variants.english(),
    variants.italian(),
    variants.frisian(),
    variants.turkish(),
  )

  var game = Game.new(variant), rng = random.new(1)
  for chance in 5..65 {
    position = random_position(edit rng, variant, chance)
    expect_agreement(edit game, variant, position)
    expect_notation_is_enough(edit game, variant, position)
  }
}

// The seeds are fixed, since nothing bounds how many routes a made-up rule could have.
test "made-up variants agree with the model" {
  var rng = random.new(u64(each(0..400)))
  variant = random_variant(edit rng)
  var game = Game.new(variant)
  for chance in [10, 30, 60] {
    expect_agreement(edit game, variant, random_position(edit rng, variant, chance))
  }
}

test "the usual rules agree with the model, however they're written" {
  var rng = random.new(u64(each(0..200)))
  variant = usual_variant(edit rng)
  var game = Game.new(variant)
  for chance in [10, 25, 70] {
    expect_agreement(edit game, variant, random_position(edit rng, variant, chance))
  }
}

test "the largest boards agree with the model" {
  variant =
    variants.international_on(Board { files: 26, ranks: 26, pattern: each(Pattern.all) }, 12)
  var game = Game.new(variant), rng = random.new(1)
  expect_agreement(edit game, variant, variant.start())
  expect_agreement(edit game, variant, random_position(edit rng, variant, 40))
}

test "a variant with every letter for a kind agrees with the model" {
  var variant = variants.brazilian(), rng = random.new(1)
  for kind in u8('A')..='Z' {
    variant.set_value(kind, kind)
    variant.add_walk(kind, rules.walk(rules.diagonals))
    variant.add_capture(kind, rules.jump(rules.diagonals))
    variant.add_promotion(kind, :far_row, 'Z')
  }

  variant.set_priorities([:most_value])
  var game = Game.new(variant)
  for chance in 20..40 {
    expect_agreement(edit game, variant, random_position(edit rng, variant, chance))
  }
}

test "a king with over a hundred moves, each by many routes, agrees with the model" {
  var variant = variants.international()
  variant.set_priorities([])
  var game = Game.new(variant)
  game.set_fen("W:WK2:B7-10,17-20,27-30,37-40")
  expect game.legal_moves().size > 100
  expect_agreement(edit game, variant, game.position())
}
