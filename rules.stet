// The usual ways to walk and capture, written in the instructions that any organizer can use.

pub module

import ./draughts { Condition, Direction, Removal, Rule, king }

pub const forward_diagonals: List<Direction> = [toward(-1, 1), toward(1, 1)]
pub const diagonals: List<Direction> = forward_diagonals + [toward(-1, -1), toward(1, -1)]
pub const forward_and_sideways: List<Direction> = [toward(0, 1), toward(-1, 0), toward(1, 0)]
pub const orthogonals: List<Direction> = forward_and_sideways + [toward(0, -1)]

// The step that goes so many files to the mover's right, and so many ranks forward.
pub fn toward(right: Int, forward: Int) -> Direction { Direction { right, forward } }

// Moves one step.
pub fn walk(directions: [Direction]) -> Rule {
  var rule = Rule.new()
  rule.choose(directions)
  rule.step()
  rule.finish()
  rule
}

// Moves any distance over empty squares.
pub fn slide(directions: [Direction]) -> Rule {
  var rule = Rule.new()
  rule.choose(directions)
  add_slide(edit rule, "slide")
  rule.finish()
  rule
}

// Jumps a neighbor that meets the `victim` condition, and goes on jumping while it can.
pub fn jump(
  directions: [Direction],
  removal: Removal = :after_move,
  victim: Condition = :enemy,
) -> Rule {
  var rule = Rule.new()
  rule.label("jump")
  add_jump(edit rule, directions, removal, victim)
  rule.prefer("jump")
  rule.finish()
  rule
}

// Jumps an enemy at any distance, and lands at any distance beyond it. If the piece can go on
// capturing from some of those squares, it has to land on one of them.
pub fn flying_jump(directions: [Direction], removal: Removal = :after_move) -> Rule {
  var rule = Rule.new()
  add_flying_jumps(edit rule, directions, removal)
  rule
}

// Jumps like a Russian man, which is crowned as it lands on the far row, and goes on as a flying
// king.
pub fn crowning_jump(directions: [Direction]) -> Rule {
  var rule = Rule.new()
  rule.label("jump")
  add_jump(edit rule, directions, :after_move, :enemy)
  rule.prefer("continue")
  rule.fork("crown and stop")
  rule.test(:outside(:far_row))
  rule.finish()

  rule.label("crown and stop")
  add_crowning(edit rule)
  rule.finish()

  rule.label("continue")
  rule.fork("crown and fly")
  rule.test(:outside(:far_row))
  rule.jump("jump")

  rule.label("crown and fly")
  add_crowning(edit rule)
  add_flying_jumps(edit rule, directions, :after_move)
  rule
}

fn add_crowning(edit rule: Rule) {
  rule.test(:inside(:far_row))
  rule.become(king)
}

// Goes on from each empty square ahead, up to the first obstacle.
fn add_slide(edit rule: Rule, label: Str) {
  rule.label(label)
  rule.step()
  rule.test(:empty)
  rule.fork(label)
}

fn add_jump(edit rule: Rule, directions: [Direction], removal: Removal, victim: Condition) {
  rule.choose(directions)
  rule.step()
  rule.test(victim)
  rule.capture(removal)
  rule.step()
  rule.test(:empty)
  rule.land()
}

fn add_flying_jumps(edit rule: Rule, directions: [Direction], removal: Removal) {
  rule.choose(directions)
  rule.label("approach")
  rule.step()
  rule.fork("take")
  rule.test(:empty)
  rule.jump("approach")

  rule.label("take")
  rule.capture(removal)
  rule.prefer("land and go on")
  add_slide(edit rule, "land and stop")
  rule.finish()

  add_slide(edit rule, "land and go on")
  rule.land()
  rule.turn(directions)
  rule.jump("approach")
}
