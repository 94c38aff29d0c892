// How a variant ranks one capture against another.

// A piece's value, which only the priorities use.
pub type Value = u32

pub table Priority   | demand: Str {
  most_pieces        | "take more pieces"
  most_value         | "take more valuable pieces"
  strongest_capturer | "capture with a more valuable piece"
  strongest_first    | "take a more valuable piece sooner"
}

// The values of a capturing piece, and of its victims in the order that it takes them.
pub data Haul { capturer: Value = 0, victims: List<Value> = [] }

// Each case holds the priority that decided it.
pub type Standing = below(Priority) | level | above(Priority)

// The first priority that tells two hauls apart decides between them.
pub fn Haul.against(self, other: Haul, priorities: [Priority]) -> Standing {
  claim if priorities.first() == :most_pieces {
    (result == :below(:most_pieces)) == (@victims.size < other.victims.size)
      and (result == :above(:most_pieces)) == (@victims.size > other.victims.size)
  }

  claim (result is :below(_)) == ranks_below(@values(), other.values(), priorities)
  claim (result is :above(_)) == ranks_below(other.values(), @values(), priorities)

  // A player is never told to swap a capture for one that's just like it.
  claim if self == other { result == :level }

  for done, priority in priorities {
    invariant every k in 0..done {
      score(@values(), priorities[k]) == score(other.values(), priorities[k])
    }

    if @is_below(other, priority) { return :below(priority) }
    if other.is_below(self, priority) { return :above(priority) }
  }

  :level
}

fn Haul.is_below(self, other: Haul, priority: Priority) -> Bool {
  claim result == (score(@values(), priority) < score(other.values(), priority))

  match priority {
    :most_pieces => @victims.size < other.victims.size
    :most_value => @total_value() < other.total_value()
    :strongest_capturer => @capturer < other.capturer
    :strongest_first => @victims < other.victims
  }
}

fn Haul.total_value(self) -> Int { @victims.sum(value => Int(value)) }

// A haul, as proofs see it.
pub spec data Values { capturer: Value, victims: List<Value> }

pub spec fn Haul.values(self) -> Values { Values { capturer: @capturer, victims: @victims } }

// What a priority compares, as a dictionary compares words.
spec fn score(haul: Values, priority: Priority) -> [Int] {
  match priority {
    :most_pieces => [haul.victims.size]
    :most_value => [haul.victims.sum()]
    :strongest_capturer => [haul.capturer]
    :strongest_first => haul.victims
  }
}

pub spec fn ranks_below(a: Values, b: Values, priorities: [Priority]) -> Bool {
  opaque

  claim if priorities.first() == :most_pieces and a.victims.size != b.victims.size {
    result == (a.victims.size < b.victims.size)
  }

  claim if priorities.is_empty() or a == b { not result }

  first = priorities.first() else return false
  if score(a, first) == score(b, first) {
    ranks_below(a, b, priorities[1..])
  } else {
    score(a, first) < score(b, first)
  }
}

// So a capture only has to be compared with one of the best so far.
pub proof fn ranking_is_an_order(a: Values, b: Values, c: Values, priorities: [Priority]) {
  about ranks_below(a, b, priorities), ranks_below(b, c, priorities)
  claim if ranks_below(a, b, priorities) == ranks_below(b, c, priorities) {
    ranks_below(a, c, priorities) == ranks_below(a, b, priorities)
  }

  if priorities.size > 0 { ranking_is_an_order(a, b, c, priorities[1..]) }
}
