import ./board { Board, Direction }
import ./helpers { rule_of, up_right }
import ./position { man }
import ./rule { Instruction }

const face: Instruction = :choose([up_right])
const step: List<Instruction> = [face, :step, :finish]
const leap: List<Instruction> = [:choose([Direction { right: 2, forward: 2 }]), :step, :finish]
const vault: List<Instruction> = [face, :step, :test(:friend), :step, :finish]
const slide: List<Instruction> = [face, :label("a"), :step, :test(:empty), :fork("a"), :finish]

fn gaits(walks: [List<Instruction>]) -> List<Gait>? {
  var code = Code.new(Board { files: 8, ranks: 8 })
  for walk in walks { code.add_rule(man, :walk, rule_of(walk)) }
  (try code.pieces[0].strides).map(stride => stride.gait)
}

expect gaits([step, vault, step]) == [:step, :vault_friend]
expect gaits([[face, :step, :land, :finish]]) == [:step]
expect gaits([[face, :step, :land, :land, :finish]]) is none
expect gaits([step, leap]) == [:step, :step]
expect gaits([slide, vault]) == [:slide, :vault_friend]

test "walks that can give the same move are left to the machine" {
  expect gaits([step, slide]) is none
  expect gaits([vault, leap]) is none
}

test "a slide that has to go all the way is left to the machine" {
  expect gaits([[face, :label("a"), :step, :test(:empty), :prefer("a"), :finish]]) is none
}

test "steps are listed without being compared, unless they can be the same move" {
  // On three files, these two have one offset.
  directions = [Direction { right: 2, forward: 0 }, Direction { right: -1, forward: 1 }]
  var code = Code.new(Board { files: 3, ranks: 3, pattern: :all_squares })
  code.add_rule(man, :walk, rule_of([:choose(directions), :step, :finish]))
  expect code.pieces[0].only_steps

  steps = try code.pieces[0].strides
  expect not check_apart(code.headings, steps + [steps[0]])
}
