// Ops that can't run forever.
//
// The verifier is what tells an organizer about an endless loop. This checks the same of the very
// ops that the machine runs, in a way that a proof can use.
import ./bytecode { Op }

// At most `turns` choices of direction lie between an op and the next capture, and at most `pauses`
// ops between it and the next capture, choice of direction or step.
pub data Slack { turns: u32 = 0, pauses: u32 = 0 }

// Only proofs read `slack`. It isn't a ProofOnly, since the prover can't follow one in a constant.
pub type Program { pub readonly ops: List<Op> = [], pub readonly slack: List<Slack> = [] }
  claim @slack.size == @ops.size
  claim every at in 0..@ops.size { has_enough(@ops, @slack, at) }

pub fn Program.empty() -> Program { Program {} }

// Returns none if the ops could loop forever.
pub fn Program.of(take ops: List<Op>) -> Program? {
  claim if result is some(program) { program.ops == ops }

  // Each pass settles at least one more op, unless some need more slack without end.
  var slack = List.filled(ops.size, Slack {})
  for _ in 0..=ops.size {
    if not raise(ops, edit slack) { return Program { ops, slack } }
  }

  none
}

// Gives each op the slack that it needs, and says whether any needed more.
fn raise(ops: [Op], edit slack: List<Slack>) -> Bool {
  claim slack.size == old slack.size
  claim result or every at in 0..ops.size { has_enough(ops, slack, at) }

  var has_changed = false
  for at in reverse 0..ops.size {
    need = needed(ops[at], at, slack)
    if need != slack[at] { (slack[at], has_changed) = (need, true) }
  }

  has_changed
}

fn needed(op: Op, at: Size, slack: [Slack]) -> Slack {
  claim is_enough(result, op, at, slack)

  match op {
    :capture(_) | :capture_and_land(_) | :finish => Slack {}
    :choose(_) | :turn(_) => Slack { turns: slack[at + 1].turns + 1 }
    :strike(strike) => Slack { turns: slack[strike.next].turns + 1 }
    :step => Slack { turns: slack[at + 1].turns }
    :slide => Slack { turns: slack[at + 3].turns }
    :jump(label) => before_either(slack[label], slack[label])
    :fork(label) | :prefer(label) => before_either(slack[label], slack[at + 1])
    :test(_) | :test_kind(_) | :test_zone(_, _) | :land | :become(_) =>
      before_either(slack[at + 1], slack[at + 1])
  }
}

fn before_either(a: Slack, b: Slack) -> Slack {
  Slack { turns: max(a.turns, b.turns), pauses: max(a.pauses, b.pauses) + 1 }
}

pub spec fn slack_at(slack: [Slack], at: Int) -> Slack { slack.get(at) else Slack {} }

spec fn has_enough(ops: [Op], slack: [Slack], at: Int) -> Bool {
  ops.get(at) is some(op) and is_enough(slack_at(slack, at), op, at, slack)
}

spec fn is_enough(own: Slack, op: Op, at: Int, slack: [Slack]) -> Bool {
  next = slack_at(slack, at + 1)
  match op {
    :capture(_) | :capture_and_land(_) | :finish => true
    :choose(_) | :turn(_) => next.turns < own.turns
    :strike(strike) => slack_at(slack, strike.next).turns < own.turns
    :step => next.turns <= own.turns
    :slide => slack_at(slack, at + 3).turns <= own.turns
    :jump(label) => pauses_before(own, slack_at(slack, label))
    :fork(label) | :prefer(label) =>
      pauses_before(own, slack_at(slack, label)) and pauses_before(own, next)
    :test(_) | :test_kind(_) | :test_zone(_, _) | :land | :become(_) => pauses_before(own, next)
  }
}

spec fn pauses_before(own: Slack, next: Slack) -> Bool {
  next.turns <= own.turns and next.pauses < own.pauses
}
