// How games end, on positions worked out by hand.
import draughts { Board, Game, Variant, king, man }
import ../variants { international, international_on }
import ./history { game_after }

const there_and_back = "47-42 4-9 42-47 9-4"

fn with_draws(occurrences: Int, quiet_turns: Int) -> Variant {
  var variant = international()
  variant.set_repetition_draw(occurrences)
  variant.set_quiet_draw(quiet_turns, [king])
  variant
}

test "a side with no move has lost" {
  var game = game_after(international(), "W:W28:B23", "")
  expect game.outcome() == :going_on
  _ = game.play("28x19")
  expect game.outcome() == :won(:white) and "{game.outcome()}" == "White has won"

  game.set_fen("W:W15:B4,10")
  expect game.outcome() == :won(:black)
}

test "a drawn game has no moves, but is still counted" {
  var game = game_after(with_draws(3, 50), "W:WK47:BK4", "{there_and_back} {there_and_back}")
  expect game.outcome() == :drawn(:repetition) and game.legal_moves() == []
  expect game.play(each("47-42", "1-6", "4x9")) fails rejection
    and "{rejection}" == "the game is drawn by repetition"
  expect game.play("47") fails :unreadable(_)
  expect game.count_positions(1) == 9

  game.take_back()
  expect game.outcome() == :going_on and game.legal_moves().size == 11
  _ = game.play("9-4")
  expect game.outcome() == :drawn(:repetition)

  game.set_position(game.position())
  expect game.outcome() == :going_on
}

test "the same pieces with the other side to move aren't a repetition" {
  var game = game_after(with_draws(2, 50), "W:WK47:BK4", "47-42 4-9 42-38 9-4 38-47")
  expect game.outcome() == :going_on
}

test "a position recurs on a board of any size" {
  var variant = international_on(Board { files: each(8, 20, 26), ranks: each(8, 12) }, 1)
  variant.set_repetition_draw(2)
  var game = game_after(variant, "W:WKa1:BKh2", "a1-b2 h2-g1 b2-a1 g1-h2")
  expect game.outcome() == :drawn(:repetition)
}

test "quiet play counts both sides' turns, and a man's walk ends it" {
  var game = game_after(with_draws(3, 4), "W:WK47,45:BK4,6", "47-42 4-9 42-48 9-3")
  expect game.outcome() == :drawn(:quiet_play)

  game.take_back()
  _ = game.play("6-11")
  expect game.outcome() == :going_on and game.legal_moves().size == 10

  game.take_back()
  _ = game.play("9-3")
  expect game.check("45-40") fails :drawn(:quiet_play)
}

test "neither a king's capture nor the walk that crowns it is quiet" {
  (fen, move) = each(("W:WK47:B42,5", "47x38"), ("W:W6:B5", "6-1"))
  var game = game_after(with_draws(3, 1), fen, move)
  expect game.outcome() == :going_on
}

test "if both draws apply, the reason is repetition" {
  var game = game_after(with_draws(2, 4), "W:WK47:BK4", there_and_back)
  expect game.outcome() == :drawn(:repetition)
}

test "a side with no move loses even where a draw would apply, and even through the walk limit" {
  var variant = international()
  variant.set_walk_limit(king, 1)
  variant.set_quiet_draw(2, [man, king])
  var game = game_after(variant, "W:WK47,15:B4,10,1", "47-42 1-6")
  expect game.outcome() == :won(:black)
  expect game.check("42-48") fails :game_over(:white)
}
