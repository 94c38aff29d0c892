import random
import ./board { Board }
import ./bytecode { Code, Fan, Op }
import ./helpers { rule_of, up_left, up_right }
import ./position { man }
import ./program { Program }

const face: Instruction = :choose([up_left, up_right])
const mark: Instruction = :capture(:after_move)

fn verify_walk(instructions: [Instruction]) { verify(rule_of(instructions), :walk) }
fn verify_capture(instructions: [Instruction]) { verify(rule_of(instructions), :capture) }

test "a loop may slide, or capture again and again" {
  verify_walk([face, :label("a"), :step, :fork("a"), :finish])
  verify_capture([:label("a"), face, :step, mark, :step, :prefer("a"), :finish])
}

test "a loop that stands still or wanders is refused" {
  expect verify_walk([:label("a"), :jump("a")]) fails :endless_loop(0)
  expect verify_walk([:label("a"), face, :step, :fork("a"), :finish]) fails :endless_loop(1)
  expect verify_walk([face, :label("a"), :step, :turn([up_left]), :jump("a")]) fails :endless_loop(
    3
  )
  expect verify_capture([
    :label("a"),
    face,
    :step,
    :fork("a"),
    mark,
    :jump("a"),
  ]) fails :endless_loop(1)
}

test "a rule has to hang together" {
  expect verify_walk([]) fails :runs_off_the_end
  expect verify_walk([face, :step]) fails :runs_off_the_end
  expect verify_walk([:jump("a")]) fails :unknown_label("a")
  expect verify_walk([:label("a"), :label("a"), :finish]) fails :label_used_twice("a")
  expect verify_walk([:fork("a"), face, :label("a"), :step, :finish]) fails :no_direction_yet(3)
}

test "a walk never captures, and a capture always does" {
  expect verify_walk([face, :step, mark, :step, :finish]) fails :captures_in_a_walk(2)
  expect verify_capture([:fork("a"), mark, :label("a"), :finish]) fails :finishes_without_capture(3)
}

// Each kind of instruction, with its op. A label is named after the address that it stands for.
fn parts(addresses: u32) -> List<(Instruction, Op)> {
  fan = Fan { start: 0, end: 2 }
  var all: List<(Instruction, Op)> = [
    (face, :choose(fan)),
    (mark, :capture(:after_move)),
    (:finish, :finish),
    (:turn([up_left, up_right]), :turn(fan)),
    (:step, :step),
    (:test(:empty), :test(:empty)),
  ]

  for at in 0..addresses {
    all += [(:jump("{at}"), :jump(at)), (:fork("{at}"), :fork(at)), (:prefer("{at}"), :prefer(at))]
  }

  all
}

// The rule begins with a choice and a capture, and ends with a finish, so a loop is the only flaw
// that it can have.
fn expect_proved_verdict(middle: [(Instruction, Op)]) {
  whole = parts(0)[..2] + middle + parts(0)[2..3]
  var instructions = List<Instruction>()
  for at, (instruction, _) in whole { instructions += [:label("{at}"), instruction] }

  if Program.of(whole.map(part => part.1)) is none {
    expect verify_capture(instructions) fails :endless_loop(_)
  } else {
    expect verify_capture(instructions) succeeds

    // This checks the ops again once they're fused, and would panic.
    var code = Code.new(Board { files: 2, ranks: 2 })
    code.add_rule(man, :capture, rule_of(instructions))
  }
}

test "every short rule is refused just if the proved check finds a loop" {
  all = parts(6)
  for first in all {
    for second in all {
      for third in all { expect_proved_verdict([first, second, third]) }
    }
  }
}

test "a longer rule is refused just if the proved check finds a loop" (seed: u64) {
  var rng = random.new(seed)
  for size in u32(4)..12 {
    // Most of the instructions go straight on, or nearly every rule would have a loop.
    all = parts(size + 3)
    expect_proved_verdict(
      List.filled_by(size, _ => all[rng.below(if rng.below(3) == 0 { all.size } else { 6 })])
    )
  }
}
