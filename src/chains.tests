import ../rules { diagonals, toward }
import ./board { Board }
import ./position { man }
import ./rule { Rule }

fn chain(captures: [Rule]) -> Chain? {
  var code = Code.new(Board { files: 8, ranks: 8 })
  for rule in captures { code.add_rule(man, :capture, rule) }
  code.pieces[0].chain
}

expect chain([rules.jump(diagonals, :at_once)]) is some(Chain { victim: none, .. })

expect chain([rules.jump(diagonals, victim: :enemy_of_kind(man))])
  is some(Chain { victim: some(0), .. })

expect chain([rules.crowning_jump(diagonals)]) is some(found) and not found.zones[0].is_empty()

expect chain([rules.flying_jump(diagonals)]) is none
expect chain([rules.jump(diagonals + diagonals)]) is none
expect chain([rules.jump(diagonals + [toward(2, 2)], :at_once)]) is none
expect chain([rules.jump(diagonals), rules.jump([toward(0, 2)])]) is none
