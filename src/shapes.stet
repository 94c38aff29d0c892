// Recognizes the usual ways to start a capture. It goes by what the ops do on each kind
// of square, so it doesn't matter much how an organizer has written them.
import ./bytecode { Address, Content, Fan, Op }

// Follows every way on from some addresses, while the cursor stays on a square with this content.
// Returns the first op of each way that does more than branch or test that content, in the order
// that the machine would reach them. It looks past the ops that are ignored.
pub fn stops(
  ops: [Op],
  starts: [Address],
  content: Content,
  ignores: fn(Op) -> Bool,
) -> List<Address> {
  var found = List<Address>(), seen = List<Address>(), waiting = starts.reversed()
  while waiting.pop() is some(at) {
    if seen.has(at) { continue }
    seen.push(at)

    match ops[at] {
      :jump(label) => waiting.push(label)
      :fork(label) => waiting.extend([label, at + 1])
      :prefer(label) if ignores(ops[at]) => waiting.extend([at + 1, label])
      _ if ignores(ops[at]) => waiting.push(at + 1)
      :test(wanted) => if wanted == content { waiting.push(at + 1) }
      :test_kind(_) | :capture(_) => if content is :enemy { found.push(at) }
      _ if finishes_at(ops, at) => if content is :empty { found.push(at) }
      else => found.push(at)
    }
  }

  found
}

// A route's last square is written whether or not the rule lands there.
pub fn finishes_at(ops: [Op], at: Address) -> Bool {
  ops[at..] is [:finish, ..] | [:land, :finish, ..]
}

// Where the machine stops after a step, for each content that the step may reach.
pub data Outcomes {
  empty: List<Address>,
  enemy: List<Address>,
  friend: List<Address>,
  marked: List<Address>,
}

pub fn Outcomes.need_empty(self) -> Bool {
  @enemy.is_empty() and @friend.is_empty() and @marked.is_empty()
}

// Returns none unless every one of the ops is a step.
pub fn outcomes_of(ops: [Op], steps: [Address], ignores: fn(Op) -> Bool) -> Outcomes? {
  if not steps.all(at => ops[at] is :step) { return none }
  next = steps.map(at => at + 1)
  Outcomes {
    empty: stops(ops, next, :empty, ignores),
    enemy: stops(ops, next, :enemy, ignores),
    friend: stops(ops, next, :friend, ignores),
    marked: stops(ops, next, :marked, ignores),
  }
}

// Returns none unless the code steps straight away, whatever square it starts on.
pub fn first_outcomes(ops: [Op], start: Address, ignores: fn(Op) -> Bool) -> Outcomes? {
  steps = stops(ops, [start], :empty, ignores)
  if Content.all.any(content => stops(ops, [start], content, ignores) != steps) { return none }
  outcomes_of(ops, steps, ignores)
}

// A choice of direction that gets nowhere unless it meets an enemy, either on the next square or,
// if it flies, after any number of empty ones. The code goes on from `next`, on the enemy's square.
// If it needs room, it also gets nowhere unless the square behind that enemy is empty.
pub data Strike { fan: Fan, is_turn: Bool, flies: Bool, needs_room: Bool, next: Address }

pub fn strike_at(ops: [Op], address: Address) -> Strike? {
  :choose(fan) | :turn(fan) = ops[address] else return none
  if fan.end - fan.start > 64 { return none }  // The machine keeps a bit for each direction.

  // The ways that survive all reach the same op on the same square, so a `prefer` among them only
  // saves the machine from finding their routes twice.
  first = try first_outcomes(ops, address + 1, is_prefer)
  [next] = first.enemy else return none
  if not first.friend.is_empty() or not first.marked.is_empty() { return none }

  flies = not first.empty.is_empty()
  if flies and outcomes_of(ops, first.empty, is_prefer) != first { return none }
  Strike { fan, is_turn: ops[address] is :turn(_), flies, needs_room: needs_room(ops, next), next }
}

pub fn is_prefer(op: Op) -> Bool { op is :prefer(_) }

fn needs_room(ops: [Op], at_enemy: Address) -> Bool {
  steps = stops(ops, [at_enemy], :empty, op => op is not :choose(_) | :turn(_) | :step | :finish)
  outcomes_of(ops, steps, op => op is :prefer(_) | :land) is some(behind) and behind.need_empty()
}

// The strikes with which a rule's routes begin, unless some can begin in another way.
pub fn openings_of(ops: [Op], entry: Address) -> List<Strike>? {
  starts =
    stops(ops, [entry], :empty, op => op is :prefer(_) | :test_zone(_, _) | :land | :become(_))
  var strikes = List<Strike>()
  for start in starts { strikes.push(try strike_at(ops, start)) }
  strikes
}
