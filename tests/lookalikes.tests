// Rules that a shortcut could mistake for the usual ones, and that no single edit reaches.
import draughts { Board, Game, Instruction, Priority, Variant, king, man }
import random
import ../rules { diagonals, forward_diagonals, toward }
import ../src/helpers { rule_of }
import ./helpers/house_rules { outnumbered, variant_with }
import ./helpers/model_moves { expect_same_moves }

const mark: Instruction = :capture(:after_move)
const face: Instruction = :choose(diagonals)

fn expect_like_model(variant: Variant, positions: Size = 40) {
  var game = Game.new(variant), rng = random.new(1)
  for _ in 0..positions {
    expect_same_moves(edit game, variant, outnumbered(edit rng, variant))
  }
}

// Goes to the label with the cursor on a neighbor, or else on any square in sight.
fn approach(flies: Bool, name: Str, label: Str) -> List<Instruction> {
  if not flies { return [:step, :jump(label)] }
  [:label(name), :step, :fork(label), :test(:empty), :jump(name)]
}

test "a first jump may differ from the later ones" {
  later: Instruction = each(face, :turn(diagonals), :choose(forward_diagonals))
  var rule: List<Instruction> = [:choose(each(diagonals, forward_diagonals))]
  rule += approach(each(false, true), "first", "take")
  rule += [:label("again"), later]
  rule += approach(each(false, true), "later", each("take", "take last"))
  rule += [:label("take"), mark, :step, :test(:empty), :land, :prefer("again"), :finish]
  rule += [:label("take last"), :test(:enemy_of_kind(king)), mark, :step, :finish]

  // Without a priority, a count wouldn't tell one jump from two.
  var variant = variant_with(rule, :capture)
  variant.set_priorities([:most_pieces])
  expect_like_model(variant, 100)
}

test "a rule may test its square between choosing a direction and stepping" {
  var rule: List<Instruction> = [face, :step, mark, :step]
  rule += [face, :test(:empty), :step, mark, :step, :finish]
  expect_like_model(variant_with(rule, :capture))
}

test "a vault may go on, and a slide may pass over pieces" {
  ends: List<List<Instruction>> = [
    [:test(:friend), :label("a"), :step, :test(:empty), :fork("a"), :finish],
    [:test(:enemy), :step, :test(:empty), :step, :finish],
    [:test(:empty), :label("a"), :fork("b"), :finish, :label("b"), :step, :jump("a")],
  ]

  expect_like_model(variant_with([face, :step] + each(ends), :walk))
}

test "a leap along a slide is counted once" {
  line = each(diagonals + rules.orthogonals)
  var variant = Variant.new(Board { files: 5, ranks: 5, pattern: :all_squares })
  variant.add_walk(man, rules.slide([line]))
  variant.add_walk(man, rules.walk([toward(2 * line.right, 2 * line.forward)]))
  expect_like_model(variant)
}

test "a jump may have more directions than a word has bits" {
  all = List
    .filled_by(81, at => toward(at % 9 - 4, at / 9 - 4))
    .filter(step => step != toward(0, 0))
  var variant = Variant.new(Board { files: 9, ranks: 9, pattern: :all_squares })
  variant.add_capture(man, rule_of([:choose(all[..each(64, 65)]), :step, mark, :step, :finish]))
  expect_like_model(variant, 4)
}

test "a man's jumps over kings are ranked by each priority" {
  var variant = variant_with(rules.jump(diagonals).instructions, :capture)
  variant.set_priorities([each(Priority.all)])
  expect_like_model(variant)
}

test "any number of kinds are told apart" {
  var variant = Variant.new(Board { files: 10, ranks: 10 })
  for kind in man..man + u8(each(2, 3, 8, 9)) { variant.set_value(kind, kind) }
  variant.add_capture(man, rules.jump(diagonals))
  variant.set_priorities([:most_value])
  expect_like_model(variant)
}
