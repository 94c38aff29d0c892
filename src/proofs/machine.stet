// Why the machine ends. Each op leads only to states of less height, and to a limited number of
// them, so the work that's left falls with every op.
part of machine

// No op saves more choices than a list can hold.
const max_ways = 1 << 56

// A mixed-radix number, whose digits are the enemies that might be left, the turns before the next
// capture, the steps before the edge, and the pauses before the next step.
spec fn height(code: Code, now: Registers, captured: Int) -> Int {
  slack = slack_at(code.program.slack, now.address)
  steps = if code.headings.get(now.bearing) is some(heading) {
    heading.room_ahead(now.at)
  } else {
    0
  }

  (((0x1_0000 - captured) * 0x1_0000_0000 + slack.turns) * 0x1_0000 + steps) * 0x1_0000_0000
    + slack.pauses
}

// A bound on the ops that run from a state of this height.
spec fn work_from(level: Int) -> Int {
  opaque

  decreases level + 1
  claim result >= 1

  if level < 0 { 1 } else { (max_ways + 2) * work_from(level - 1) }
}

proof fn lower_is_less_work(low: Int, high: Int) {
  about work_from(low), work_from(high)

  decreases high + 1

  claim if low <= high { work_from(low) <= work_from(high) }

  if low < high and high >= 0 { lower_is_less_work(low, high - 1) }
}

spec fn work_of(code: Code, choices: [Choice]) -> Int {
  claim result >= 0

  choices.sum(choice => work_from(height(code, choice.registers, choice.trail_size)))
}

// Each choice's trail is part of the next one's, so going back to it leaves just that trail.
spec fn are_nested(choices: [Choice], captured: Int) -> Bool {
  every i in 0..choices.size {
    choices[i].trail_size <= captured
      and every j in 0..i { choices[j].trail_size <= choices[i].trail_size }
  }
}

// Whether the choices are some earlier ones, and then others that are below a height.
spec fn adds_below(
  code: Code,
  choices: [Choice],
  earlier: [Choice],
  level: Int,
  captured: Int,
) -> Bool {
  earlier.is_prefix_of(choices) and every i in earlier.size..choices.size {
    choices[i].trail_size == captured and height(code, choices[i].registers, captured) < level
  }
}

proof fn branching_is_less_work(
  code: Code,
  choices: [Choice],
  earlier: [Choice],
  level: Int,
  captured: Int,
) {
  require adds_below(code, choices, earlier, level, captured)
  require level >= 0, choices.size <= earlier.size + max_ways
  claim work_of(code, choices) + work_from(level - 1) < work_of(code, earlier) + work_from(level)

  each_adds_a_share(code, choices, earlier, level, captured)
}

proof fn each_adds_a_share(
  code: Code,
  choices: [Choice],
  earlier: [Choice],
  level: Int,
  captured: Int,
) {
  require adds_below(code, choices, earlier, level, captured)
  claim work_of(code, choices)
    <= work_of(code, earlier) + (choices.size - earlier.size) * work_from(level - 1)

  if choices.size > earlier.size {
    each_adds_a_share(code, choices[..choices.size - 1], earlier, level, captured)
  }
}

proof fn backtracking_is_no_more_work(code: Code, saved: [Choice], left: [Choice], taken: Choice) {
  require (left + [taken]).is_prefix_of(saved)
  claim work_of(code, left) + work_from(height(code, taken.registers, taken.trail_size))
    <= work_of(code, saved)
}
