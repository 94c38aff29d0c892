// Finds the mistakes in a rule's flow, before the machine ever runs it.
import ./rule { Instruction, Rule }

pub type Purpose = walk | capture

// A number is an instruction's index, from 0.
pub type RuleFlaw =
  | unknown_label(Text)
  | label_used_twice(Text)
  | runs_off_the_end
  | no_direction_yet(Size)
  | endless_loop(Size)
  | captures_in_a_walk(Size)
  | finishes_without_capture(Size)

pub RuleFlaw is Shown {
  fn text(self) -> Text {
    match self {
      :unknown_label(name) => "there's no label \"{name}\""
      :label_used_twice(name) => "there are two labels \"{name}\""
      :runs_off_the_end => "it has to end with a finish or a jump"
      :no_direction_yet(at) => "instruction {at} may run before a direction is chosen"
      :endless_loop(at) =>
        "instruction {at} is in a loop that neither captures nor goes straight on"
      :captures_in_a_walk(at) => "instruction {at} captures, which a walk can't"
      :finishes_without_capture(at) => "instruction {at} may finish with nothing captured"
    }
  }
}

pub fn verify(rule: Rule, purpose: Purpose) fails RuleFlaw {
  flow = Flow.of(rule)
  for at in flow.reachable([0], instruction => instruction is :choose(_)) {
    if rule.instructions[at] is :step | :turn(_) { fail :no_direction_yet(at) }
  }

  for at in flow.reachable([0], instruction => instruction is :capture(_)) {
    match (purpose, rule.instructions[at]) {
      (:walk, :capture(_)) => fail :captures_in_a_walk(at)
      (:capture, :finish) => fail :finishes_without_capture(at)
      else => {}
    }
  }

  for at in 0..rule.instructions.size {
    if flow.may_repeat_forever(at) { fail :endless_loop(at) }
  }
}

// `next` has, for each instruction, those that can run after it.
type Flow { instructions: [Instruction], next: List<List<Size>> }

fn Flow.of(rule: Rule) -> Flow fails RuleFlaw {
  if rule.instructions.last() is not some(:finish | :jump(_)) { fail :runs_off_the_end }
  var next = List<List<Size>>()
  for at, instruction in rule.instructions {
    match instruction {
      :label(name) if rule.find_label(name) != at => fail :label_used_twice(name)
      :jump(label) => next.push([target(rule, label)])
      :fork(label) | :prefer(label) => next.push([target(rule, label), at + 1])
      :finish => next.push([])
      else => next.push([at + 1])
    }
  }

  Flow { instructions: rule.instructions, next }
}

fn target(rule: Rule, label: Str) -> Size fails RuleFlaw {
  rule.find_label(label) else fail :unknown_label(label)
}

// The instructions that can run from the starts on, up to and including the first barrier.
fn Flow.reachable(self, starts: [Size], is_barrier: fn(Instruction) -> Bool) -> Set<Size> {
  var found = Set.of(starts), waiting = copy starts
  while waiting.pop() is some(at) {
    if is_barrier(@instructions[at]) { continue }
    for next in @next[at] {
      if not found.has(next) { waiting.push(next) }
      found.add(next)
    }
  }

  found
}

// A loop that captures runs out of enemies, and one that steps without changing direction runs off
// the board. Any other might never end. Every loop passes a label, so that's where to look for one
// that stands still.
fn Flow.may_repeat_forever(self, at: Size) -> Bool {
  match @instructions[at] {
    :choose(_) | :turn(_) => @reachable(@next[at], later => later is :capture(_)).has(at)
    :label(_) => @reachable(@next[at], later => later is :capture(_) | :step).has(at)
    else => false
  }
}
