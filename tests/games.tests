// Plays random games beside the model, under rules that depend on the earlier moves.
import draughts { Board, Game, Variant }
import random { Rng }
import ../variants
import ./helpers/house_rules { random_position, random_variant }
import ./helpers/model { Sheet, Trip, all_trips }
import ./helpers/model_moves { move_of }
import ./helpers/playing { plain_count }
import ./helpers/sampling { pick }
import ./helpers/spellings { usual_variant }

// The boards take one word, two or more, and most of the kinds get a low limit. None has a draw.
fn limited_variant(edit rng: Rng, seed: Int) -> Variant {
  var variant = match seed % 8 {
    0 => variants.italian()
    1 => variants.frisian()
    2 => variants.international_on(Board { files: 26, ranks: pick(edit rng, [5, 10]) }, 1)
    3 | 4 => random_variant(edit rng)
    else => usual_variant(edit rng)
  }

  for kind in variant.powers.keys() {
    if rng.below(4) > 0 { variant.set_walk_limit(kind, 1 + rng.below(3)) }
  }

  variant
}

fn sparse_sheet(edit rng: Rng, variant: Variant) -> Sheet {
  Sheet { start: random_position(edit rng, variant, 2 + 700 / variant.board.squares().size) }
}

// Mostly goes on with the piece that the side moved last, and often straight back, so that runs get
// long and positions recur.
fn next_trip(edit rng: Rng, sheet: Sheet, trips: [Trip]) -> Trip? {
  last = sheet.trips.get(sheet.trips.size - 2)
  same = trips.filter(trip => trip.from == last?.at)
  if rng.below(2) == 0 and same.first_where(trip => trip.at == last?.from) is some(back) {
    return back
  }

  rng.choice(if same.is_empty() or rng.below(4) == 0 { trips } else { same })
}

fn expect_same_game(edit game: Game, variant: Variant, sheet: Sheet) {
  board = variant.board
  open = Set.of(sheet.open_trips(variant).map(trip => move_of(trip, board).effects()))
  expect game.position() == sheet.position()
  expect game.history().map(move => move.effects())
    == sheet.trips.map(trip => move_of(trip, board).effects())
  expect game.count_positions(1) == open.size
  outcome = sheet.outcome(variant)
  expect game.outcome() == outcome
  if outcome is :drawn(draw) {
    expect game.legal_moves() == []
    for trip in all_trips(variant, sheet.position()).first_items(3) {
      expect game.play_move(move_of(trip, board)) fails :drawn(reason) and reason == draw
    }

    return
  }

  expect Set.of(game.legal_moves().map(move => move.effects())) == open

  is_forced = variant.must_capture and open.any(effects => not effects.captured.is_empty())
  for trip in all_trips(variant, sheet.position()) {
    if not sheet.is_over_limit(variant, trip) { continue }
    move = move_of(trip, board)
    expect game.check(move.notation) fails by_text and match by_text {
      :game_over(_) => open.is_empty()
      :must_capture(_) => is_forced
      :walk_limit(_) => not open.is_empty() and not is_forced
      else => false
    }
  }
}

test "games agree with the model, as their moves are played and taken back" {
  seed = each(0..120)
  var rng = random.new(u64(seed))
  var variant = limited_variant(edit rng, seed)
  if rng.below(3) > 0 { variant.set_repetition_draw(2 + rng.below(2)) }
  if rng.below(2) > 0 {
    variant.set_quiet_draw(1 + rng.below(8), variant.powers.keys().filter(_ => rng.below(3) > 0))
  }

  var game = Game.new(variant), sheet = sparse_sheet(edit rng, variant)
  game.set_position(sheet.start)
  for _ in 0..30 {
    if rng.below(6) > 0
        and sheet.outcome(variant) is :going_on
        and next_trip(edit rng, sheet, sheet.open_trips(variant)) is some(trip) {
      game.play_move(move_of(trip, variant.board))
      sheet.trips.push(trip)
    } else if sheet.trips.pop() is not none {
      game.take_back()
    }

    expect_same_game(edit game, variant, sheet)
  }
}

test "a count under a walk limit is what playing every line gives, with runs under way" {
  seed = each(0..120)
  var rng = random.new(u64(seed))
  variant = limited_variant(edit rng, seed)
  var game = Game.new(variant), sheet = sparse_sheet(edit rng, variant)
  game.set_position(sheet.start)
  for _ in 0..rng.below(6) {
    trip = next_trip(edit rng, sheet, sheet.open_trips(variant)) else break
    game.play_move(move_of(trip, variant.board))
    sheet.trips.push(trip)
  }

  for depth in 1..=8 {
    count = plain_count(game, depth)
    expect game.count_positions(depth) == count
    if count > 1000 { break }
  }
}
