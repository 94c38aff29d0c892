// The shortcuts have to tell the usual rules from those that are nearly the same. So this tries
// every rule that's one edit away from a usual one.
import draughts { Board, Game, Instruction, Position, Purpose, Variant, king, man }
import random { Rng }
import ../rules { diagonals, forward_diagonals, toward }
import ../src/helpers { rule_of }
import ./agreement { expect_same_moves }
import ./house_rules { random_position }

const strays: List<Instruction> = [
  :choose(forward_diagonals),
  :choose(diagonals + [toward(2, 2)]),
  :turn(diagonals),
  :step,
  :test(:empty),
  :test(:enemy),
  :test(:friend),
  :test(:enemy_of_kind(man)),
  :test(:inside(:rows(3, 5))),
  :test(:outside(:rows(4, 4))),
  :capture(:after_move),
  :capture(:at_once),
  :land,
  :become(king),
  :finish,
]

fn branches_to(label: Str) -> List<Instruction> { [:jump(label), :fork(label), :prefer(label)] }

// An instruction is dropped, added or replaced, or a branch is added to a place nearby.
pub fn edits_of(rule: [Instruction]) -> List<List<Instruction>> {
  var others = copy strays, edits = List<List<Instruction>>()
  for instruction in rule {
    if instruction is :label(name) { others += branches_to(name) }
  }

  label = "new {rule.size}"
  for at in 0..rule.size {
    edits.push(rule[..at] + rule[at + 1..])
    for other in others {
      edits += [rule[..at] + [other] + rule[at..], rule[..at] + [other] + rule[at + 1..]]
    }

    labeled = rule[..at] + [Instruction.label(label)] + rule[at..]
    for from in max(0, at - 3)..min(labeled.size, at + 5) {
      for branch in branches_to(label) { edits.push(labeled[..from] + [branch] + labeled[from..]) }
    }
  }

  edits
}

// A man has just this rule, and a king stands still.
pub fn variant_with(rule: [Instruction], purpose: Purpose) -> Variant {
  var variant = Variant.new(Board { files: 7, ranks: 7 })
  variant.set_value(king, 2)
  variant.add_promotion(man, :far_row, king)
  match purpose {
    :walk => variant.add_walk(man, rule_of(rule))
    :capture => variant.add_capture(man, rule_of(rule))
  }

  variant
}

fn expect_edits_agree(usual: [Instruction], purpose: Purpose, positions: Size) {
  var rng = random.new(1), played = 0
  edits = edits_of(usual)
  for rule in edits {
    variant = variant_with(rule, purpose)
    var game = Game.new(variant) catch :bad_rule(_, _, _) { continue }
    played += 1
    for _ in 0..positions {
      expect_same_moves(edit game, variant, outnumbered(edit rng, variant))
    }
  }

  expect played > edits.size / 3
}

// The side to move has a few men among many enemies, which makes for long captures.
pub fn outnumbered(edit rng: Rng, variant: Variant) -> Position {
  var position = random_position(edit rng, variant, 50)
  turn = position.turn
  for _, edit piece in position.pieces {
    piece.side = if rng.below(4) == 0 { turn } else { turn.opponent() }
    if piece.side == turn { piece.kind = man }
  }

  position
}

test "walks that are nearly usual agree with the model" {
  vault: List<Instruction> = [:choose(diagonals), :step, :test(:friend), :step, :finish]
  usual = each(rules.walk(diagonals).instructions, rules.slide(diagonals).instructions, vault)
  expect_edits_agree(usual, :walk, 4)
}

test "jumps that are nearly usual agree with the model" {
  set_time_limit(120s)
  usual = each(rules.jump(diagonals), rules.jump(diagonals, :at_once, :enemy_of_kind(man)))
  expect_edits_agree(usual.instructions, :capture, 12)
}

test "flying jumps that are nearly usual agree with the model" {
  set_time_limit(120s)
  expect_edits_agree(rules.flying_jump(diagonals).instructions, :capture, 4)
}

test "crowning jumps that are nearly usual agree with the model" {
  set_time_limit(120s)
  expect_edits_agree(rules.crowning_jump(diagonals).instructions, :capture, 2)
}
