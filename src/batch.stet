// Screens many positions side by side, on a board of one word with up to two kinds. That finds all
// the moves of most positions, and says which others need the machine.
import ./board { Side }
import ./bytecode { Code, opposite }
import ./chains { Chain }
import ./frontier { Entry }
import ./heading { Heading }
import ./row { Row, lanes }
import ./setup { Tag }

// `second` has the pieces whose tag is 1.
pub data Batch { turn: Side, own: Row, enemy: Row, second: Row, empty: Row }

// The lanes that are left over have no pieces, and so no moves.
pub inline fn Batch.of<n, r>(code: Code, entries: [Entry<n, r>], turn: Side) -> Batch {
  require n == 1, entries.size <= lanes

  var batch = Batch { turn, own: Row.of(0), enemy: Row.of(0), second: Row.of(0), empty: Row.of(0) }
  for lane, entry in entries {
    batch.own.words[lane] = entry.setup.of_side(turn).words[0]
    batch.enemy.words[lane] = entry.setup.of_side(turn.opponent()).words[0]
    batch.second.words[lane] = entry.setup.planes[0].words[0]
  }

  batch.empty = Row.of(code.layout.playable.words[0]).without(batch.own.either(batch.enemy))
  batch
}

inline fn Batch.of_kind(self, pieces: Row, tag: Tag) -> Row {
  flip = if tag == 0 { u64.max_value() } else { 0 }
  pieces.zip(@second, (all, second) => all & (second ^ flip))
}

// The mover's pieces whose walks are limited.
pub inline fn Batch.limited(self, code: Code) -> Row {
  var found = Row.of(0)
  for tag in code.army {
    if code.pieces[tag].walk_limit is not none { found = found.either(@of_kind(@own, tag)) }
  }

  found
}

// A lane needs the machine if it has anything in `unsure`, and its other rows then mean nothing.
// `landings` has the squares that a first jump reaches, and `going_on` those that a second leaves.
pub data Captures { unsure: Row, landings: Row, going_on: Row, count: Row }

inline fn Captures.nothing() -> Captures {
  Captures { unsure: Row.of(0), landings: Row.of(0), going_on: Row.of(0), count: Row.of(0) }
}

// The one kind whose jumps are followed. Those of two kinds would have to be ranked.
pub fn jumper_of(code: Code) -> Tag? {
  code.army.first_where(tag => code.pieces[tag].chain is not none)
}

pub inline fn Batch.captures(self, code: Code) -> Captures {
  var captures = Captures.nothing(), unsure = Row.of(0)
  jumper = jumper_of(code)
  for tag in code.army {
    movers = @of_kind(@own, tag)
    if movers.is_empty() { continue }
    if code.pieces[tag].strides is none { unsure = unsure.either(movers) }
    if tag == jumper and code.pieces[tag].chain is some(chain) {
      captures = @jumps(code, movers, chain)
    } else {
      unsure = unsure.either(@threats(code, movers, tag))
    }
  }

  captures.unsure = captures.unsure.either(unsure)
  captures
}

// Has something in each lane where one of these pieces may begin a capture.
inline fn Batch.threats(self, code: Code, movers: Row, tag: Tag) -> Row {
  var found = Row.of(0)
  for strike in code.pieces[tag].openings else return movers {
    for bearing in code.fan(strike.fan) {
      heading = code.heading(bearing, @turn)
      var ahead = movers.advance(heading), reached = ahead
      while strike.flies and not ahead.both(@empty).is_empty() {
        ahead = ahead.both(@empty).advance(heading)
        reached = reached.either(ahead)
      }

      met = reached.both(@enemy)
      found = found.either(if strike.needs_room { met.advance(heading).both(@empty) } else { met })
    }
  }

  found
}

// The jumps from a set of squares. `shared` has the landings of more than one of them.
data Jumps { starts: Row, victims: Row, landings: Row, shared: Row, count: Row }

inline fn Batch.jumps_from(self, code: Code, chain: Chain, from: Row, prey: Row) -> Jumps {
  none_yet = Row.of(0)
  var starts = none_yet
  var victims = none_yet
  var landings = none_yet
  var shared = none_yet
  var count = none_yet
  for bearing in code.fan(chain.fan) {
    heading = code.heading(bearing, @turn)
    reached = jumped(from, heading, prey, @empty)
    starts = starts.either(reached.shifted(-2 * heading.offset))
    victims = victims.either(reached.shifted(-heading.offset))
    shared = shared.either(landings.both(reached))
    landings = landings.either(reached)
    count = count.plus_sizes(reached)
  }

  Jumps { starts, victims, landings, shared, count }
}

inline fn jumped(from: Row, heading: Heading, prey: Row, empty: Row) -> Row {
  from.advance(heading).both(prey).advance(heading).both(empty)
}

inline fn Batch.prey_of(self, chain: Chain) -> Row {
  if chain.victim is some(tag) { @of_kind(@enemy, tag) } else { @enemy }
}

// Counts the captures of one or two jumps. Both can be found on the unchanged board, since a second
// jump meets the first one's squares only by going straight back, and the mover is in the way
// there.
inline fn Batch.jumps(self, code: Code, movers: Row, chain: Chain) -> Captures {
  prey = @prey_of(chain)
  first = @jumps_from(code, chain, movers, prey)
  second = @jumps_from(code, chain, first.landings, prey)
  in_zones = first.landings.either(second.landings).both(Row.of(chain.zones[Int(@turn)].words[0]))
  tangled = first.shared.both(second.starts).either(second.shared)
  var unsure = in_zones.either(tangled).either(@third_jumps(code, chain, first, second, prey))

  // If all the victims are of one kind, the priorities can only tell two jumps from one.
  if code.priorities.any(priority => priority is :most_value | :strongest_first) {
    unsure = unsure.either(first.victims.either(second.victims).both(@second))
  }

  prefers_two = code.priorities.any(priority => {
    priority is :most_pieces | :strongest_first
      or (priority is :most_value and code.pieces[0].value > 0)
  })

  ending = first.count.zip(second.starts, (count, starts) => count - u64(starts.count_ones()))
  singles = if prefers_two { ending.unless(second.starts) } else { ending }
  count = singles.zip(second.count, (a, b) => a + b)
  Captures { unsure, landings: first.landings, going_on: second.starts, count }
}

// Has something in each lane where there may be a third jump. That can land where the move began.
inline fn Batch.third_jumps(
  self,
  code: Code,
  chain: Chain,
  first: Jumps,
  second: Jumps,
  prey: Row,
) -> Row {
  open = @empty.either(first.starts)
  var found = Row.of(0)
  for bearing in code.fan(chain.fan) {
    reached = jumped(second.landings, code.heading(bearing, @turn), prey, open)
    may_go_back = code.fan(chain.fan).has(opposite(bearing))
    found = found.either(if may_go_back { reached.without(first.landings) } else { reached })
  }

  found
}

// Some moves of one kind of piece, which all go the same way and as far.
pub data Family { tag: Tag, offset: Int, is_jump: Bool }

// Visits each family of walks with the squares that they end on, in the lanes that may walk.
pub inline fn Batch.for_each_walk(
  self,
  code: Code,
  skipped: Row,
  captures: Captures,
  visit: fn(Family, Row),
) {
  walkers = @own.unless(if code.must_capture { skipped.either(captures.landings) } else { skipped })
  for tag in code.army {
    movers = @of_kind(walkers, tag)
    if movers.is_empty() { continue }
    for stride in code.pieces[tag].strides else panic("such a piece needs the machine") {
      heading = code.heading(stride.bearing, @turn)
      var ends = movers, offset = 0
      if stride.gait.is_vault() {
        ends = ends.advance(heading).both(if stride.gait is :vault_friend { @own } else { @enemy })
        offset = heading.offset
      }

      loop {
        ends = ends.advance(heading).both(@empty)
        offset += heading.offset
        visit(Family { tag, offset, is_jump: false }, ends)
        if stride.gait is not :slide or ends.is_empty() { break }
      }
    }
  }
}

// Visits each family of first jumps with the squares that they land on.
pub inline fn Batch.for_each_jump(self, code: Code, skipped: Row, visit: fn(Family, Row)) {
  tag = jumper_of(code) else return
  chain = code.pieces[tag].chain else panic("a jumper has a chain")
  (movers, prey) = (@of_kind(@own, tag).unless(skipped), @prey_of(chain))
  for bearing in code.fan(chain.fan) {
    heading = code.heading(bearing, @turn)
    visit(
      Family { tag, offset: 2 * heading.offset, is_jump: true },
      jumped(movers, heading, prey, @empty),
    )
  }
}
