// How a variant ranks one capture against another.

// A piece's value, which only the priorities use.
pub type Value = u32

pub table Priority   | demand: Str {
  most_pieces        | "take more pieces"
  most_value         | "take more valuable pieces"
  strongest_capturer | "capture with a more valuable piece"
  strongest_first    | "take a more valuable piece sooner"
}

// The values of a capturing piece, and of its victims in the order that it takes them.
pub data Haul { capturer: Value = 0, victims: List<Value> = [] }

// Each case holds the priority that decided it.
pub type Standing = below(Priority) | level | above(Priority)

// The first priority that tells two hauls apart decides between them.
pub fn Haul.against(self, other: Haul, priorities: [Priority]) -> Standing {
  claim if priorities.first() == :most_pieces {
    (result == :below(:most_pieces)) == (@victims.size < other.victims.size)
      and (result == :above(:most_pieces)) == (@victims.size > other.victims.size)
  }

  // A player is never told to swap a capture for one that's just like it.
  claim if self == other { result == :level }

  for priority in priorities {
    if @is_below(other, priority) { return :below(priority) }
    if other.is_below(self, priority) { return :above(priority) }
  }

  :level
}

fn Haul.is_below(self, other: Haul, priority: Priority) -> Bool {
  match priority {
    :most_pieces => @victims.size < other.victims.size
    :most_value => @total_value() < other.total_value()
    :strongest_capturer => @capturer < other.capturer
    :strongest_first => @victims < other.victims
  }
}

fn Haul.total_value(self) -> Int { @victims.sum(value => Int(value)) }
