// A turn never faces the opposite way along the same line, whatever the lengths of the two steps.
import draughts { Board, Direction, Game, Instruction, Removal, Variant, king, man }
import random
import ../rules { toward }
import ../src/helpers { rule_of }
import ./helpers/house_rules { outnumbered }
import ./helpers/model_moves { expect_same_moves }
import ./helpers/playing { game_after, listed }

const board = Board { files: 8, ranks: 8, pattern: :all_squares }

// A man on d4 steps, faces another way, and steps again.
fn with_two_steps(first: Direction, face: Instruction) -> Game {
  var variant = Variant.new(board)
  variant.add_walk(man, rule_of([:choose([first]), :step, face, :step, :finish]))
  game_after(variant, "W:Wd4:Bh8", "")
}

test "a walk can't turn straight back by a longer step" {
  var game = with_two_steps(toward(0, 1), :turn([toward(0, -2)]))
  expect listed(edit game) == "" and game.count_positions(1) == 0
  expect game.play("d4-d3") fails :game_over(:white)
}

test "a walk can turn any other way" {
  var ahead = with_two_steps(toward(0, 1), :turn([toward(0, -2), toward(0, 2), toward(1, -2)]))
  expect listed(edit ahead) == "d4-d7 d4-e3"

  var aslant = with_two_steps(toward(2, 2), :turn([toward(-3, -3), toward(-1, -1), toward(-1, -2)]))
  expect listed(edit aslant) == "d4-e4"
}

test "a direction that's chosen afresh may be straight back" {
  var game = with_two_steps(toward(0, 1), :choose([toward(0, -2)]))
  expect listed(edit game) == "d4-d3"
}

test "a capture can't turn straight back by a longer step" {
  var variant = Variant.new(board)
  variant.set_value(man, 1)
  variant.add_capture(king, rules.flying_jump([toward(0, 1), toward(0, -2)], :at_once))
  var game = game_after(variant, "W:WKd4:Bd3,d5", "")
  expect listed(edit game) == "d4xd6 d4xd7 d4xd8"
  expect game.play("d4xd7xd1") fails :no_such_move(_)
}

fn times(length: Int, step: Direction) -> Direction {
  toward(length * step.right, length * step.forward)
}

// The machine has one way to turn in a walk and another in a capture, and a count follows a man's
// jumps without it.
test "turns agree with the model, for any two lengths of step on a line" {
  line = each(toward(0, 1), toward(1, 0), toward(-1, 1), toward(1, 2))
  directions = [times(each(1, 2), line), times(each(-3, -2, -1, 3), line), toward(1, 1)]
  removal = each(Removal.all)

  var variant = Variant.new(board)
  match each(0..3) {
    0 => variant.add_walk(man, rule_of([
      :choose(directions),
      :step,
      :turn(directions),
      :step,
      :finish,
    ]))
    1 => variant.add_capture(man, rules.flying_jump(directions, removal))
    else => {
      var jump: List<Instruction> = [:choose(directions), :label("jump"), :step, :capture(removal)]
      jump += [:step, :test(:empty), :land, :prefer("turn"), :finish]
      jump += [:label("turn"), :turn(directions), :jump("jump")]
      variant.add_capture(man, rule_of(jump))
    }
  }

  variant.set_priorities([:most_pieces])
  var game = Game.new(variant), rng = random.new(1)
  for _ in 0..5 {
    expect_same_moves(edit game, variant, outnumbered(edit rng, variant))
  }
}
