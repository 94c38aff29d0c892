// A limit on one piece's walks in a row, on positions worked out by hand.
import draughts { Variant, king, man }
import ../variants { frisian, international }
import ./helpers/playing { checked, game_after, plain_count, written }

fn limited(walks: Int) -> Variant {
  var variant = international()
  variant.set_walk_limit(king, walks)
  variant
}

test "a piece at the limit may not walk, until its side makes another move" {
  var game = game_after(limited(2), "W:WK47,45:B4,5", "47-42 4-9 42-48 5-10")
  expect written(game.legal_moves()) == "45-40"
  expect checked(edit game, "48-43") == "that piece has reached its limit of 2 walks in a row"

  for text in ["45-40", "10-14"] { _ = game.play(text) }
  expect checked(edit game, "48-43") == "48-43"
}

test "the limit is the reason only for a walk that the piece could make" {
  var game = game_after(limited(1), "W:WK47,45:B4", "47-42 4-9")
  expect game.check(each("42-43", "42x37")) fails :no_such_move(_)

  var afresh = game_after(limited(1), game.fen(), "")
  expect game.play_move(afresh.check("42-37")) fails :walk_limit(1)
}

test "a piece at the limit may capture, which ends its run" {
  var variant = limited(1)
  must_capture = each(true, false)
  variant.set_must_capture(must_capture)
  var game = game_after(variant, "W:WK47,45:B4,26", "47-42 26-31")
  expect checked(edit game, "42-48")
    == if must_capture {
      "you must capture, as 42x26 does"
    } else {
      "that piece has reached its limit of 1 walk in a row"
    }

  for text in ["42x26", "4-9"] { _ = game.play(text) }
  expect checked(edit game, "26-21") == "26-21"
}

test "two pieces of the kind can take turns" {
  var game = game_after(limited(1), "W:WK47,K50,45:B4,5", "47-42 4-9 50-44 5-10 42-48 10-14")
  expect game.check("48-43") fails :walk_limit(1)
  expect checked(edit game, "44-49") == "44-49"
}

test "the limit lapses when the side's last piece of another kind is taken" {
  var game = game_after(limited(1), "W:WK47,K50,19:BK2", "47-41 2x35")
  expect checked(edit game, "41-46") == "41-46"
}

test "a walk that promotes isn't part of a run" {
  var variant = limited(1)
  variant.set_walk_limit(man, 2)
  var game = game_after(variant, "W:W11,45:B15", "11-6 15-20 6-1 20-25 1-6 25-30")
  expect game.check("6-1") fails :walk_limit(1)
}

test "a run ends with its piece, even if another takes its square" {
  var game = game_after(limited(1), "W:WK47,45:BK26,4", "47-42 26x48 45-40 4-9")
  expect written(game.legal_moves()) == "40-34 40-35"
}

test "a side that the limit leaves with no move is told that the game is over" {
  var game = game_after(limited(1), "W:WK47,15:B4,10,1", "47-42 1-6")
  expect game.legal_moves() == []
  expect game.check("42-48") fails :game_over(:white)
}

test "taking a move back restores the run" {
  var game = game_after(limited(1), "W:WK47,45:B4", "47-42 4-9 45-40")
  game.take_back()
  expect game.check("42-48") fails :walk_limit(1)
}

const three_walks = "47-42 4-9 42-48 5-10 48-43 10-14"

test "a Frisian king may walk three times in a row" {
  var game = game_after(frisian(), "W:WK47,45:B4,5", three_walks)
  expect written(game.legal_moves()) == "45-40"
  expect game.check("43-49") fails :walk_limit(3)
  expect game.count_positions(3) == 28

  for text in ["45-40", "14-19"] { _ = game.play(text) }
  expect game.legal_moves().size == 13 and checked(edit game, "43-49") == "43-49"
}

test "a position that's set up has no run under way" {
  var game = game_after(frisian(), "W:WK47,45:B4,5", three_walks)
  game.set_fen("W:WK43,45:B9,14")
  expect game.legal_moves().size == 12 and game.count_positions(3) == 293
}

test "a Frisian count leaves out each fourth walk" {
  var game = game_after(frisian(), "W:WK47,45:B4,5", "")
  expect game.count_positions(6) == 20348 and game.count_positions(7) == 70212
}

test "a Frisian king with no man may go on walking" {
  var game = game_after(frisian(), "W:WK47:B4,5", three_walks)
  expect game.legal_moves().size == 11
}

test "a king that's crowned where the last one was taken doesn't inherit its run in a count" {
  var variant = frisian()
  variant.set_walk_limit(king, 1)
  variant.set_must_capture(false)
  var game = game_after(variant, "W:WK13,7,45:B1,25", "13-2 1x3")
  expect game.count_positions(3) == plain_count(game, 3)
}
