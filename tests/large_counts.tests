// Counts that come near the largest Int, or pass it. A few pieces get there in moments.
import draughts { Board, Game, Variant, man }
import ../rules { toward }

test "a count is given even if too many lines have died out on the way" {
  var variant = Variant.new(Board { files: 6, ranks: 9, pattern: :all_squares })
  variant.add_walk(man, rules.walk([toward(0, 1)]))

  // Each side's 24 steps can come in over nine billion orders, and then the game is over.
  var game = Game.new(variant)
  game.set_fen("W:Wa1-c1:Bd9-f9")
  expect game.count_positions(49) == 0
}
