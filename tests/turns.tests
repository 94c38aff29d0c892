// A turn never faces the opposite way along the same line, whatever the lengths of the two steps.
import draughts { Board, Direction, Game, Instruction, Variant, king, man }
import ../rules { toward }
import ../src/helpers { rule_of }
import ./history { game_after }

const board = Board { files: 8, ranks: 8, pattern: :all_squares }

fn listed(take game: Game) -> Text {
  game.legal_moves().map(move => move.notation).sorted().join(" ")
}

// A man on d4 steps, faces another way, and steps again.
fn with_two_steps(first: Direction, face: Instruction) -> Game {
  var variant = Variant.new(board)
  variant.add_walk(man, rule_of([:choose([first]), :step, face, :step, :finish]))
  game_after(variant, "W:Wd4:Bh8", "")
}

test "a walk can't turn straight back by a longer step" {
  var game = with_two_steps(toward(0, 1), :turn([toward(0, -2)]))
  expect listed(game) == "" and game.count_positions(1) == 0
  expect game.play("d4-d3") fails :game_over(:white)
}

test "a walk can turn any other way" {
  ahead = with_two_steps(toward(0, 1), :turn([toward(0, -2), toward(0, 2), toward(1, -2)]))
  expect listed(ahead) == "d4-d7 d4-e3"

  aslant = with_two_steps(toward(2, 2), :turn([toward(-3, -3), toward(-1, -1), toward(-1, -2)]))
  expect listed(aslant) == "d4-e4"
}

test "a direction that's chosen afresh may be straight back" {
  expect listed(with_two_steps(toward(0, 1), :choose([toward(0, -2)]))) == "d4-d3"
}

test "a capture can't turn straight back by a longer step" {
  var variant = Variant.new(board)
  variant.set_value(man, 1)
  variant.add_capture(king, rules.flying_jump([toward(0, 1), toward(0, -2)], :at_once))
  var game = game_after(variant, "W:WKd4:Bd3,d5", "")
  expect listed(game) == "d4xd6 d4xd7 d4xd8"
  expect game.play("d4xd7xd1") fails :no_such_move(_)
}
