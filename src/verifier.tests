import ./helpers { rule_of, up_left, up_right }

const face: Instruction = :choose([up_left, up_right])
const mark: Instruction = :capture(:after_move)

fn verify_walk(instructions: [Instruction]) { verify(rule_of(instructions), :walk) }
fn verify_capture(instructions: [Instruction]) { verify(rule_of(instructions), :capture) }

test "a loop may slide, or capture again and again" {
  verify_walk([face, :label("a"), :step, :fork("a"), :finish])
  verify_capture([:label("a"), face, :step, mark, :step, :prefer("a"), :finish])
}

test "a loop that stands still or wanders is refused" {
  expect verify_walk([:label("a"), :jump("a")]) fails :endless_loop(0)
  expect verify_walk([:label("a"), face, :step, :fork("a"), :finish]) fails :endless_loop(1)
  expect verify_walk([face, :label("a"), :step, :turn([up_left]), :jump("a")]) fails :endless_loop(
    3
  )
  expect verify_capture([
    :label("a"),
    face,
    :step,
    :fork("a"),
    mark,
    :jump("a"),
  ]) fails :endless_loop(1)
}

test "a rule has to hang together" {
  expect verify_walk([]) fails :runs_off_the_end
  expect verify_walk([face, :step]) fails :runs_off_the_end
  expect verify_walk([:jump("a")]) fails :unknown_label("a")
  expect verify_walk([:label("a"), :label("a"), :finish]) fails :label_used_twice("a")
  expect verify_walk([:fork("a"), face, :label("a"), :step, :finish]) fails :no_direction_yet(3)
}

test "a walk never captures, and a capture always does" {
  expect verify_walk([face, :step, mark, :step, :finish]) fails :captures_in_a_walk(2)
  expect verify_capture([:fork("a"), mark, :label("a"), :finish]) fails :finishes_without_capture(3)
}
