// Speeds up the runs of ops that most rules are made of.
import ./bytecode { Address, CellTest, Op, any_cell }
import ./openings { max_steps }

// Replaces a step with an op that also does the work of the next few. Those stay where they are, so
// a jump into the middle of a run still works.
pub fn fused(ops: [Op], address: Address) -> Op {
  match ops[address..] {
    [:step, :test(test), :fork(back), :finish, ..] if back == address => :slide_and_finish(test)
    [:step, :fork(exit), :test(test), :jump(back), ..] if back == address => :scan(test, exit)
    [:step, :test(test), ..] => :step_and_test(test)
    else => ops[address]
  }
}

// What the cursor's cell and the next two ahead have to be, for the code at an address to get
// anywhere. A choice that doesn't pass isn't worth saving.
pub type Gate = [CellTest; 3]

pub fn gate_of(ops: [Op], address: Address) -> Gate {
  var gate: Gate = [any_cell; 3], steps = 0
  for op in ops[address..] {
    match op {
      :step if steps < max_steps => steps += 1
      // Only a cell's first test counts, since a capture changes it.
      :test(test) | :capture(test, _) => if gate[steps] == any_cell { gate[steps] = test }
      :test_zone(_) | :land | :become(_) => {}
      else => break
    }
  }

  gate
}
