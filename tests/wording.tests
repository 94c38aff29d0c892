// How flaws, refusals and outcomes print.
import draughts { Game, king, man }
import ../src/helpers { rule_of }
import ../variants { international }
import ./helpers/playing { game_after }

test "a walk limit that's too low" {
  var variant = international()
  variant.set_walk_limit(king, 0)
  expect Game.new(variant) fails flaw
    and "{flaw}" == "piece K has to be allowed at least 1 walk in a row"
}

test "a walk that loops forever" {
  var variant = international()
  variant.add_walk(man, rule_of([:label("a"), :jump("a")]))
  expect Game.new(variant) fails flaw
    and "{flaw}"
      == "in a walk of piece M, instruction 0 is in a loop that neither captures nor goes straight on"
}

test "a position that uses a square twice" {
  var game = Game.new(international())
  expect game.set_fen("W:W32,32:B19") fails problem and "{problem}" == "there are two pieces on 32"
}

test "taking a move back in a new game" {
  var game = Game.new(international())
  expect game.take_back() fails problem and "{problem}" == "there's no move to take back"
}

test "a draw by quiet play" {
  var variant = international()
  variant.set_quiet_draw(1, [king])
  var game = game_after(variant, "W:WK47:BK4", "47-42")
  expect "{game.outcome()}" == "the game is drawn by quiet play"
}
