import ./board { Direction }
import ./rule { Instruction, Rule }

pub const up_left = Direction { right: -1, forward: 1 }
pub const up_right = Direction { right: 1, forward: 1 }

// Builds a rule by the calls that an organizer would make.
pub fn rule_of(instructions: [Instruction]) -> Rule {
  var rule = Rule.new()
  for instruction in instructions {
    match instruction {
      :choose(directions) => rule.choose(directions)
      :turn(directions) => rule.turn(directions)
      :step => rule.step()
      :test(condition) => rule.test(condition)
      :capture(removal) => rule.capture(removal)
      :land => rule.land()
      :become(kind) => rule.become(kind)
      :label(name) => rule.label(name)
      :jump(label) => rule.jump(label)
      :fork(label) => rule.fork(label)
      :prefer(label) => rule.prefer(label)
      :finish => rule.finish()
    }
  }

  rule
}
