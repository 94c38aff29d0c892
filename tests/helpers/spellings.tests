// Makes up variants of the usual rules, each written in one of the ways that an organizer might,
// and now and then with a stray instruction that makes it a different rule.
import draughts {
  Board, Condition, Game, Instruction, Pattern, Priority, Removal, Rule, Square, Variant, king, man,
}
import random { Rng }
import ../../rules
import ../../src/helpers { rule_of }
import ./house_rules { random_branch, random_directions, random_instruction, random_zone }
import ./sampling { pick }

pub fn usual_variant(edit rng: Rng) -> Variant {
  loop {
    variant = unchecked_variant(edit rng)
    _ = Game.new(variant) catch _ { continue }
    return variant
  }
}

// A stray instruction may be a flaw.
fn unchecked_variant(edit rng: Rng) -> Variant {
  holes = List.filled_by(rng.below(3), _ => Square { file: rng.below(5), rank: rng.below(5) })
  pattern = pick(edit rng, Pattern.all)
  board = Board { files: 5 + rng.below(6), ranks: 5 + rng.below(6), pattern, holes }

  var variant = Variant.new(board)
  variant.place(man, :rows(1, 2 + rng.below(2)))
  variant.add_promotion(pick(edit rng, [man, man, king]), random_zone(edit rng, board), king)
  for kind in [man, king] {
    variant.set_value(kind, u32(rng.below(3)))
    for _ in 0..1 + rng.below(2) {
      code = walk(edit rng, board)
      variant.add_walk(kind, varied(edit rng, board, code))
    }

    for _ in 0..1 + rng.below(5) / 4 {
      code = capture(edit rng, board)
      variant.add_capture(kind, varied(edit rng, board, code))
    }
  }

  variant.set_priorities(List.filled_by(rng.below(3), _ => pick(edit rng, Priority.all)))
  variant.set_must_capture(rng.below(4) > 0)
  variant
}

fn varied(edit rng: Rng, board: Board, take code: List<Instruction>) -> Rule {
  at = rng.below(code.size)
  stray = random_instruction(edit rng, board)
  match rng.below(8) {
    0 | 1 => code.insert(at, stray)
    2 if code[at] is :land | :test(_) => code.remove(at)
    else => {}
  }

  rule_of(code)
}

fn walk(edit rng: Rng, board: Board) -> List<Instruction> {
  face: Instruction = :choose(random_directions(edit rng, board))
  over: Instruction = :test(pick(edit rng, [Condition.friend, :enemy, :empty]))
  branch = random_branch(edit rng, "a")
  match rng.below(8) {
    0 | 1 => [face, :step, :finish]
    2 => [face, :step, :test(:empty), :land, :finish]
    3 => [face, :step, over, :step, :finish]
    4 => [face, :step, branch, :finish, :label("a"), over, :step, :finish]
    5 => [face, :label("b"), :step, :test(:empty), branch, :jump("b"), :label("a"), :finish]
    6 => [face, :label("b"), :step, branch, :finish, :label("a"), over, :jump("b")]
    else => [face, :label("a"), :step, :test(:empty), branch, :finish]
  }
}

fn capture(edit rng: Rng, board: Board) -> List<Instruction> {
  directions = random_directions(edit rng, board) + pick(edit rng, [[], rules.diagonals])
  removal = pick(edit rng, Removal.all)
  match rng.below(8) {
    0 => return rules.flying_jump(rules.diagonals, removal).instructions
    1 => return rules.crowning_jump(rules.diagonals).instructions
    2 => return rules.jump(directions, removal, :enemy_of_kind(man)).instructions
    else => {}
  }

  var code: List<Instruction> = [:label("again"), :choose(directions), :label("near")]
  take_it = random_branch(edit rng, "take")
  match rng.below(5) {
    0 => code += [:step, take_it, :test(:empty), :jump("near"), :label("take")]
    1 => code += [take_it, :step, :test(:empty), :jump("near"), :label("take"), :step]
    else => code.push(:step)
  }

  code += [:capture(removal), :step, :test(:empty)]
  match rng.below(5) {
    0 => code += [:prefer("on"), :finish, :label("on"), :land, :turn(directions), :jump("near")]
    1 => code += [:land, :fork("again"), :finish]
    else => code += [:land, :prefer("again"), :finish]
  }

  code
}
