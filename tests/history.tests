// The moves that a game remembers, and taking them back.
import draughts { Board, Game, NothingToTakeBack }
import ../variants { english, international, international_on, russian }
import ./helpers/playing { game_after, written }

test "moves are taken back one at a time, as far as the start" {
  var game = game_after(international(), none, "32-28 19-23 28x19 14x23")
  expect written(game.history()) == "32-28 19-23 28x19 14x23"

  expect written([game.take_back(), game.take_back()]) == "14x23 28x19"
  expect written(game.legal_moves()) == "28x19" and written(game.history()) == "32-28 19-23"

  game.take_back()
  game.take_back()
  expect game.take_back() fails NothingToTakeBack {}
  expect game.position() == international().start() and game.history() == []
}

test "a capture that promotes is taken back, on a board of any size" {
  var game = Game.new(international_on(Board { files: each(8, 20, 26), ranks: each(8, 12) }, 1))
  top = game.board().ranks
  game.set_fen("W:Wb{top - 4}:Bc{top - 3},Ke{top - 1}")
  before = game.fen()
  expect game.play("b{top - 4}xf{top}") == game.take_back()
  expect game.fen() == before
}

test "a new position starts a new history, unless it's refused" {
  var game = game_after(international(), none, "32-28")
  expect game.set_fen("W:W51") fails _
  expect game.play("32-28") fails _
  expect written(game.history()) == "32-28"

  game.set_position(game.position())
  expect game.history() == []
  expect game.take_back() fails NothingToTakeBack {}
}

test "the history has the route that was written" {
  route = each("c1xa3xc5xe3xc1", "c1xe3xc5xa3xc1")
  expect written(game_after(russian(), "W:Wc1:Bb2,d2,b4,d4", route).history()) == route
}

test "a move from another club's game is remembered as this one writes it" {
  var numbered = game_after(english(), "W:Wc3:Bh8", ""), game = Game.new(russian())
  game.play_move(numbered.check("22-18"))
  expect written(game.history()) == "c3-d4"
}
