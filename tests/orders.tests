// A move that's handed over gets one answer, in whatever order it names its victims.
import draughts { Game, Instruction, Move, Position, Priority, Rejection, Variant, man }
import random { Rng }
import ../rules { diagonals }
import ../src/helpers { rule_of, up_left, up_right }
import ../variants
import ./helpers/house_rules { random_position }
import ./helpers/model { all_trips, score }
import ./helpers/model_moves { conceivable_routes, move_of }
import ./helpers/sampling { spread }
import ./helpers/spellings { usual_variant }

fn rejection_of(take game: Game, move: Move) -> Rejection? {
  game.play_move(move) catch rejection { return rejection }
  none
}

fn expect_one_answer(edit rng: Rng, game: Game, move: Move) {
  var shuffled = copy move.captured
  rng.shuffle(edit shuffled)
  answer = rejection_of(game, move)
  for captured in [shuffled, move.captured.reversed(), move.effects().captured] {
    expect rejection_of(game, Move { ..move, captured }) == answer
  }
}

// A capture is outranked by the first priority that puts its best route below the best of all.
fn expect_fair_answers(edit rng: Rng, variant: Variant, position: Position) {
  var game = Game.new(variant)
  game.set_position(position)
  routes = all_trips(variant, position)
    .filter(trip => not trip.captured.is_empty())
    .map(trip => (move_of(trip, variant.board), score(variant, position, trip)))
    .sorted_by(route => copy route.1)

  for (move, _) in spread(routes, 8) {
    best = routes[routes.size - 1].1
    (_, own) = routes.last_where(route => route.0.effects() == move.effects())
      else panic("a move has its own effects")
    answer = rejection_of(game, move)
    match first_difference(own, best) {
      some(at) =>
        expect answer is some(:outranked(priority, _)) and priority == variant.priorities[at]
      none => expect answer is none
    }

    expect_one_answer(edit rng, game, move)
  }

  // Some of these stop too soon.
  attempts = conceivable_routes(variant, position).filter(move => move.captured.size > 1)
  for attempt in spread(attempts, 4) { expect_one_answer(edit rng, game, attempt) }
}

fn first_difference(a: [List<Int>], b: [List<Int>]) -> Int? {
  for at in 0..a.size {
    if a[at] != b[at] { return at }
  }

  none
}

test "a capture gets the answer of its best route, in any order and under any priorities" {
  seed = each(0..120)
  var rng = random.new(u64(seed))
  var variant = match seed % 4 {
    0 => variants.italian()
    1 => variants.brazilian()
    else => usual_variant(edit rng)
  }

  var priorities = copy Priority.all[..]
  rng.shuffle(edit priorities)
  variant.set_priorities(priorities)
  for chance in [30, 45, 60] {
    expect_fair_answers(edit rng, variant, random_position(edit rng, variant, chance))
  }
}

// Each of White's pieces can go either way round a ring of four, and only one way takes its king
// first. So the man's better route ties with the king's until the second priority.
test "a ring of victims is explained by the better way round" {
  var variant = variants.international()
  variant.add_capture('Z', rules.jump(diagonals))
  variant.set_value('Z', 2)
  variant.set_priorities([:strongest_first, :strongest_capturer])

  var game = Game.new(variant), rng = random.new(1)
  game.set_fen("W:Wc1,Zh6:B{each("Kb2,d2", "b2,Kd2")},b4,d4,Kg7,i7,g9,i9")
  expect_fair_answers(edit rng, variant, game.position())
  for trip in all_trips(variant, game.position()).filter(trip => trip.kind == man) {
    expect game.play_move(move_of(trip, variant.board)) fails :outranked(:strongest_capturer, _)
  }
}

test "a better way round doesn't count if the piece's rule forbids it" {
  var jump: List<Instruction> = [:prefer("left"), :choose([up_right]), :jump("jump")]
  jump += [:label("left"), :choose([up_left]), :label("jump"), :step, :capture(:after_move)]
  jump += [:step, :test(:empty), :land, :prefer("again"), :finish]
  jump += [:label("again"), :choose(diagonals), :jump("jump")]

  var variant = variants.international()
  variant.add_capture('Y', rule_of(jump))
  variant.set_priorities([:strongest_first])

  var game = Game.new(variant), rng = random.new(1)
  game.set_fen("W:WYc1,h6:Bb2,Kd2,b4,d4,Kg7,i7,g9,i9")
  expect game.check("c1xc1") fails :outranked(:strongest_first, _)
  expect_fair_answers(edit rng, variant, game.position())
}
