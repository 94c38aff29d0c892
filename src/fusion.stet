// Speeds up the runs of ops that most rules are made of.
import ./bytecode { Address, Op }
import ./shapes { strike_at }

// Returns an op that also does the work of the next few. Those stay where they are, so a jump into
// the middle of a run still works. The rule's ops mustn't have been fused yet.
pub fn fused(ops: [Op], address: Address) -> Op {
  if strike_at(ops, address) is some(strike) { return :strike(strike) }
  match ops[address..] {
    [:capture(removal), :step, :test(:empty), :land, ..] => :capture_and_land(removal)
    [:step, :test(:empty), :fork(back), ..] if back == address => :slide
    else => ops[address]
  }
}
