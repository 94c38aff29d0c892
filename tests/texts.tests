// The claims say that an accepted move is a legal one, but not that it's the one that was written.
// So this works out from the model what each text means, including short and mistaken ones.
import draughts { Game, Move, Position, Square, Variant }
import random
import ../variants
import ./helpers/house_rules { outnumbered, random_position }
import ./helpers/model { all_trips, legal_trips }
import ./helpers/model_moves { conceivable_routes, move_of }
import ./helpers/sampling { spread }
import ./helpers/spellings { usual_variant }

fn path_of(route: Move) -> List<Square> { [route.from] + route.via + [route.to] }

fn expect_meanings(edit game: Game, variant: Variant, position: Position) {
  game.set_position(position)
  conceivable = conceivable_routes(variant, position)
  legal = legal_trips(variant, position, all_trips(variant, position))
    .map(trip => move_of(trip, variant.board))

  for route in legal.first_items(4) + spread(conceivable, 8) {
    full = path_of(route)
    for path in [
      full,
      [route.from, route.to],
      [route.from] + full[min(2, full.size - 1)..],
      full + [route.to],
    ] {
      for is_capture in [false, true] {
        is_short = path.size == 2
          and not conceivable.any(
            other => other.is_capture() == is_capture and path_of(other) == path
          )
        meant = legal.filter(other => {
          other.is_capture() == is_capture
            and if is_short { path == [other.from, other.to] } else { path == path_of(other) }
        })

        text =
          path.map(square => variant.board.name(square)).join(if is_capture { "x" } else { "-" })
        expect_verdict(edit game, text, meant)

        is_jump = is_capture and path.size == 2 and meant.is_empty()
        by_ends = legal.filter(other => other.is_capture() and path == [other.from, other.to])
        expect_verdict_by_ends(game, text, if is_jump { by_ends } else { meant })
      }
    }
  }
}

// `meant` has the legal routes that the text stands for.
fn expect_verdict(edit game: Game, text: Text, meant: [Move]) {
  effects = Set.of(meant.map(route => route.effects()))
  match effects.size {
    0 => expect game.check(text) fails rejection and rejection is not :ambiguous(_)
    1 => expect meant.has(game.check(text))
    else => expect game.check(text) fails :ambiguous(moves)
      and moves.size == effects.size
      and Set.of(moves.map(move => move.effects())) == effects
  }
}

fn expect_verdict_by_ends(take game: Game, text: Text, meant: [Move]) {
  effects = Set.of(meant.map(route => route.effects()))
  game.play_record("{text} *", captures_by_ends: true) catch fault {
    if fault.reason is :rejected(:ambiguous(moves)) {
      expect moves.size > 1 and Set.of(moves.map(move => move.effects())) == effects
    } else {
      expect effects.is_empty()
    }

    return
  }

  expect game.history().map(move => move.effects()) == effects.keys()
}

test "a text means just the legal routes that it spells" {
  variant =
    each(variants.international(), variants.russian(), variants.italian(), variants.turkish())
  var game = Game.new(variant), rng = random.new(1)
  for _ in 0..40 {
    expect_meanings(edit game, variant, outnumbered(edit rng, variant))
  }
}

test "a text means just those routes under made-up rules too" {
  var rng = random.new(u64(each(0..100)))
  variant = usual_variant(edit rng)
  var game = Game.new(variant)
  for chance in [25, 50] {
    expect_meanings(edit game, variant, random_position(edit rng, variant, chance))
  }
}

test "a game of the Old Fourteenth opening is accepted with its captures in short" {
  record = """
    11-15 23-19 8-11 22-17 4-8 17-13 15-18 24-20 11-15 28-24 8-11 26-23 9-14 31-26 6-9 13x6 2x9
    26-22 1-6 32-28 3-8 30-26 9-13 19-16 12x19 23x16 13-17 22x13 8-12 24-19 15x31 26-22 12x19 22x8
    """
  var game = Game.new(variants.english())
  for text in record.words() { _ = game.play(text) }
  expect game.fen() == "B:W8,13,20,21,25,28,29:B5,6,7,10,14,19,K31"
}
