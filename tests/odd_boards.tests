// Boards that are very narrow or just fill their words, and steps that cross most of them.
import draughts { Board, Direction, Game, Naming, Pattern, Removal, Variant, king, man }
import random { Rng }
import ../rules { toward }
import ./helpers/house_rules { random_position }
import ./helpers/model_moves { expect_same_moves }
import ./helpers/sampling { pick }

// Some directions of any length, each with its opposite.
fn far_directions(edit rng: Rng, board: Board) -> List<Direction> {
  var directions = List<Direction>()
  for part in [1, 2, 3, 3] {
    right = (rng.below(2 * board.files - 1) - board.files + 1) / part
    forward = rng.below(board.ranks) / part
    directions += [toward(right, forward), toward(-right, -forward)]
  }

  Set.of(directions.filter(direction => board.has_direction(direction))).keys()
}

test "long steps on odd boards agree with the model" {
  (files, ranks) =
    each((1, 2), (1, 26), (2, 26), (26, 2), (16, 4), (13, 5), (16, 8), (13, 10), (15, 17), (26, 26))
  var rng = random.new(u64(each(0..4)))
  board = Board { files, ranks, pattern: each(Pattern.all), naming: pick(edit rng, Naming.all) }
  directions = far_directions(edit rng, board)

  var variant = Variant.new(board)
  variant.place(man, :rows(1, 1))
  variant.add_walk(man, rules.walk(directions))
  variant.add_capture(man, rules.jump(directions, pick(edit rng, Removal.all)))
  variant.add_promotion(man, :far_row, king)
  variant.add_walk(king, rules.slide(directions))
  variant.add_capture(king, rules.flying_jump(directions))

  var game = Game.new(variant)
  expect game.position() == variant.start()
  for chance in [20, 60] {
    expect_same_moves(edit game, variant, random_position(edit rng, variant, chance))
  }
}
