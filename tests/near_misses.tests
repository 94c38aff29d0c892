// The shortcuts have to tell the usual rules from those that are nearly the same. So this tries
// every rule that's one edit away from a usual one.
import draughts { Game, Instruction, Purpose, king, man }
import random
import ../rules { diagonals, forward_diagonals, toward }
import ./helpers/house_rules { outnumbered, variant_with }
import ./helpers/model_moves { expect_same_moves }

const strays: List<Instruction> = [
  :choose(forward_diagonals),
  :choose(diagonals + [toward(2, 2)]),
  :turn(diagonals),
  :step,
  :test(:empty),
  :test(:enemy),
  :test(:friend),
  :test(:enemy_of_kind(man)),
  :test(:inside(:rows(3, 5))),
  :test(:outside(:rows(4, 4))),
  :capture(:after_move),
  :capture(:at_once),
  :land,
  :become(king),
  :finish,
]

fn branches_to(label: Str) -> List<Instruction> { [:jump(label), :fork(label), :prefer(label)] }

// An instruction is dropped, added or replaced, or a branch is added to a place nearby.
fn edits_of(rule: [Instruction]) -> List<List<Instruction>> {
  var others = copy strays, edits = List<List<Instruction>>()
  for instruction in rule {
    if instruction is :label(name) { others += branches_to(name) }
  }

  label = "new {rule.size}"
  for at in 0..rule.size {
    edits.push(rule[..at] + rule[at + 1..])
    for other in others {
      edits += [rule[..at] + [other] + rule[at..], rule[..at] + [other] + rule[at + 1..]]
    }

    labeled = rule[..at] + [Instruction.label(label)] + rule[at..]
    for from in max(0, at - 3)..min(labeled.size, at + 5) {
      for branch in branches_to(label) { edits.push(labeled[..from] + [branch] + labeled[from..]) }
    }
  }

  edits
}

fn expect_edits_agree(usual: [Instruction], purpose: Purpose, positions: Size) {
  var rng = random.new(1), played = 0
  edits = edits_of(usual)
  for rule in edits {
    variant = variant_with(rule, purpose)
    var game = Game.new(variant) catch :bad_rule(_, _, _) { continue }
    played += 1
    for _ in 0..positions {
      expect_same_moves(edit game, variant, outnumbered(edit rng, variant))
    }
  }

  expect played > edits.size / 3
}

test "walks that are nearly usual agree with the model" {
  vault: List<Instruction> = [:choose(diagonals), :step, :test(:friend), :step, :finish]
  usual = each(rules.walk(diagonals).instructions, rules.slide(diagonals).instructions, vault)
  expect_edits_agree(usual, :walk, 4)
}

test "jumps that are nearly usual agree with the model" {
  set_time_limit(120s)
  usual = each(rules.jump(diagonals), rules.jump(diagonals, :at_once, :enemy_of_kind(man)))
  expect_edits_agree(usual.instructions, :capture, 12)
}

test "flying jumps that are nearly usual agree with the model" {
  set_time_limit(120s)
  expect_edits_agree(rules.flying_jump(diagonals).instructions, :capture, 4)
}

test "crowning jumps that are nearly usual agree with the model" {
  set_time_limit(120s)
  expect_edits_agree(rules.crowning_jump(diagonals).instructions, :capture, 2)
}
