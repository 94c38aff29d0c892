import ./bytecode { Fan }
import ./shapes { Strike }

const fan = Fan { start: 0, end: 2 }

fn ends(ops: [Op]) -> Bool { Program.of(ops) is not none }

test "a loop may go straight on, or capture" {
  expect ends([:choose(fan), :step, :fork(1), :finish])
  expect ends([:choose(fan), :step, :capture(:at_once), :prefer(0), :finish])
}

test "a chain of jumps may run backward" {
  expect ends([:finish, :jump(0), :jump(1), :jump(2), :jump(3)])
}

test "a loop that stands still or wanders is refused" {
  expect not ends([:jump(0)])
  expect not ends([:choose(fan), :land, :fork(1), :step, :finish])
  expect not ends([:choose(fan), :step, :turn(fan), :prefer(1), :finish])

  strike = Strike { fan, is_turn: false, flies: true, needs_room: false, next: 1 }
  expect not ends([:strike(strike), :fork(0), :capture(:at_once), :finish])
}
