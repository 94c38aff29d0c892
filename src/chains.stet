// Recognizes the usual capture of a man, which jumps a neighbor and goes on jumping while it can.
import ./bytecode { Address, Code, Fan, Op, opposite }
import ./places { Mask }
import ./rule { Removal }
import ./setup { Tag }
import ./shapes { stops, strike_at }

// `victim` is the only kind that may be jumped. The rule may do anything once the piece lands in
// one of `zones`, which has a mask for each side.
pub data Chain { fan: Fan, victim: Tag?, zones: [Mask; 2] }

// The rule has to be the last in the ops.
pub fn chain_of(code: Code, ops: [Op], entry: Address) -> Chain? {
  [start] = stops(ops, [entry], :empty, _ => false) else return none
  first = try strike_at(ops, start)
  if first.flies or not first.needs_room { return none }

  victim = if ops[first.next] is :test_kind(tag) { some(tag) } else { none }
  [taking] = stops(ops, [first.next + u32(victim is not none)], :enemy, _ => false) else return none
  :capture(removal) = ops[taking] else return none
  if ops[taking + 1] is not :step { return none }

  [branch] = stops_after_landing(ops, taking + 2) else return none
  :prefer(label) = ops[branch] else return none
  [end] = stops_outside_zones(ops, branch + 1) else return none
  [again] = stops_after_landing(ops, label) else return none
  later = try strike_at(ops, again)
  if ops[end] is not :finish or later.flies or later.next != first.next { return none }
  if code.fan(later.fan) != code.fan(first.fan) or not is_plain(code, first.fan, removal) {
    return none
  }

  if later.is_turn and has_uneven_line(code, first.fan) { return none }

  Chain { fan: first.fan, victim, zones: zones_of(code, ops[entry..]) }
}

// Where the machine stops on an empty square that's in no zone.
fn stops_outside_zones(ops: [Op], start: Address) -> List<Address> {
  stops(ops, [start], :empty, op => op is :test_zone(_, false))
    .filter(at => ops[at] is not :test_zone(_, true))
}

// This looks past one `land`. A second would have the square written twice.
fn stops_after_landing(ops: [Op], start: Address) -> List<Address> {
  found = stops_outside_zones(ops, start)
  if found is [at] and ops[at] is :land { stops_outside_zones(ops, at + 1) } else { found }
}

// No direction may come twice, and no jump may land where a victim was, which takes a step that's
// even in both files and ranks.
fn is_plain(code: Code, fan: Fan, removal: Removal) -> Bool {
  code.fan(fan).all(bearing => {
    direction = code.headings[bearing].direction
    is_double = direction.right % 2 == 0 and direction.forward % 2 == 0
    code.fan(fan).count(other => other == bearing) == 1 and not (is_double and removal is :at_once)
  })
}

// Whether two directions are opposite, with steps of different lengths. A turn then rules out a
// jump that a chain would make. With equal steps, that jump would only meet the last victim's
// square.
fn has_uneven_line(code: Code, fan: Fan) -> Bool {
  code.fan(fan).any(bearing => {
    code.fan(fan).any(other => code.is_straight_back(other, bearing) and other != opposite(bearing))
  })
}

fn zones_of(code: Code, ops: [Op]) -> [Mask; 2] {
  var zones = [Mask.empty(); 2]
  for op in ops {
    :test_zone(zone, _) = op else continue
    for side in 0..2 { zones[side] = zones[side].either(code.zones[zone][side]) }
  }

  zones
}
