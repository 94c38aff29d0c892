// Recognizes the usual walks, which can be listed without running the machine.
import ./board { Side }
import ./bytecode { Address, Bearing, Code, Op, seen_by }
import ./heading { Heading }
import ./shapes { Outcomes, finishes_at, first_outcomes, outcomes_of }

// A vault goes over one piece, to the square behind it.
pub type Gait = step | slide | vault_friend | vault_enemy

pub fn Gait.is_vault(self) -> Bool { self is :vault_friend | :vault_enemy }

pub data Stride { bearing: Bearing, gait: Gait }

// Adds a walk's strides to those of a piece's other walks, in the order that the machine would find
// their routes. Returns none if the walk is of another shape, or two strides could give one move.
pub fn with_strides_of(
  code: Code,
  ops: [Op],
  entry: Address,
  take strides: List<Stride>,
) -> List<Stride>? {
  :choose(fan) = ops[entry] else return none
  gaits = try gaits_of(ops, entry + 1)
  for bearing in code.fan(fan) {
    for gait in gaits {
      stride = Stride { bearing, gait }
      if strides.has(stride) { continue }
      if strides.any(other => may_overlap(code, stride, other)) { return none }
      strides.push(stride)
    }
  }

  strides
}

// What's on the first square picks one of the gaits, so their order doesn't matter.
fn gaits_of(ops: [Op], start: Address) -> List<Gait>? {
  first = try first_outcomes(ops, start, _ => false)
  var gaits = List<Gait>()
  if not first.empty.is_empty() { gaits.push(try gait_over_empty(ops, first)) }
  for (steps, gait) in [(first.friend, Gait.vault_friend), (first.enemy, Gait.vault_enemy)] {
    if steps.is_empty() { continue }
    behind = try outcomes_of(ops, steps, _ => false)
    if not (behind.need_empty() and behind.empty is [end] and finishes_at(ops, end)) { return none }
    gaits.push(gait)
  }

  gaits
}

fn gait_over_empty(ops: [Op], first: Outcomes) -> Gait? {
  if not finishes_at(ops, first.empty[0]) { return none }
  if first.empty.size == 1 { return :step }
  later = try outcomes_of(ops, first.empty[1..], _ => false)
  if later.need_empty() and later.empty == first.empty { :slide } else { none }
}

fn may_overlap(code: Code, a: Stride, b: Stride) -> Bool {
  if a.bearing == b.bearing { return not a.gait.is_vault() and not b.gait.is_vault() }
  if a.gait is :step and b.gait is :step { return false }
  code.headings[a.bearing].direction.points_like(code.headings[b.bearing].direction)
}

// Confirms that single steps can be listed without being compared.
pub fn check_apart(headings: [Heading], steps: [Stride]) -> Bool {
  claim if result { lead_apart(headings, steps) }

  check_apart_for(:white, headings, steps) and check_apart_for(:black, headings, steps)
}

fn check_apart_for(side: Side, headings: [Heading], steps: [Stride]) -> Bool {
  claim if result { lead_apart_for(side, headings, steps) }

  for i, step in steps {
    invariant lead_apart_for(side, headings, steps[..i])

    heading = headings[seen_by(step.bearing, side)]
    for j in 0..i {
      invariant every k in 0..j {
        heading.leads_apart(headings[seen_by(steps[k].bearing, side)])
      }

      if heading.may_meet(headings[seen_by(steps[j].bearing, side)]) { return false }
    }
  }

  true
}

// Whether no two of the steps go between the same squares.
pub spec fn lead_apart(headings: [Heading], steps: [Stride]) -> Bool {
  lead_apart_for(:white, headings, steps) and lead_apart_for(:black, headings, steps)
}

pub spec fn lead_apart_for(side: Side, headings: [Heading], steps: [Stride]) -> Bool {
  (every step in steps { seen_by(step.bearing, side) < headings.size })
    and every i in 0..steps.size {
      every j in 0..i {
        headings[seen_by(steps[i].bearing, side)].leads_apart(
          headings[seen_by(steps[j].bearing, side)]
        )
      }
    }
}
