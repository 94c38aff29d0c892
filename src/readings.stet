// Works out which moves a text means. Its readings are the routes that it could mean, whether or
// not they're legal.
import ./bytecode { Code }
import ./engine { Engine }
import ./machine { Search }
import ./move { Move }
import ./move_list { ListedMove, MoveList }
import ./notation { Written, has_effect, unpack, unpack_as, unpack_plain_walk }
import ./places { Place }

// A text means the routes with just the landings that it has, or else any route between its ends.
type Meaning = as_written | any_route

// What two squares mean, given the piece's direct moves from a lenient search. Those are the moves
// with no landings to write. The squares are short for a longer route only if no direct move joins
// them, or else a jump that's too small could pass for a larger capture.
fn meaning_of_ends(direct: MoveList, to: Place) -> Meaning {
  if direct.moves.any(move => move.to == to) { :as_written } else { :any_route }
}

// Lists a text's readings, if it starts from a piece of the side to move.
pub fn find_readings(
  code: Code,
  edit engine: Engine,
  written: Written,
  search: Search,
  edit readings: MoveList,
) {
  claim if (old engine).is_tidy() { identical(engine, old engine) }

  Written { purpose, from, via, to } = written
  var meaning: Meaning = :as_written
  if via.is_empty() {
    var arrives = false
    engine.routes_where(code, from, purpose, :lenient, edit readings, route => {
      arrives |= route.to == to
      route.to == to and route.via().is_empty()
    })

    // Those are all the lenient readings, unless a longer route both arrives and counts.
    meaning = meaning_of_ends(readings, to)
    if search is :lenient and not (arrives and meaning is :any_route) { return }
  }

  engine.routes_where(code, from, purpose, search, edit readings, route => {
    route.to == to and (meaning is :any_route or route.via() == via)
  })
}

// A legal move that a text means. `move` has the route that was written, and `listed` its effects.
pub data LegalReading { move: Move, listed: ListedMove }

// The index of the first legal move between a text's ends. Without one, it has no legal reading.
pub inline fn first_with_ends(legal: MoveList, written: Written) -> Int? {
  legal.moves.find_where(move => has_ends(move, written))
}

// This has no branch, since the processor could seldom guess it.
inline fn has_ends(move: ListedMove, written: Written) -> Bool {
  (move.from == written.from) & (move.to == written.to)
}

// That first move, if it's sure to be the text's only legal reading, by the route that's listed. It
// usually is, which saves running the machine. Under `strongest_first`, an earlier route that's
// written the same may have ranked lower.
pub inline fn plain_reading(
  code: Code,
  legal: MoveList,
  first: Int,
  written: Written,
) -> LegalReading? {
  claim if result is some(reading) { reading.is_from(legal, code) }

  listed = legal.moves[first]
  if listed.is_plain_walk() {
    if written.purpose is :capture or not written.via.is_empty() { return none }
    return LegalReading { move: unpack_plain_walk(code, listed), listed }
  }

  is_plain = listed.is_capture == (written.purpose is :capture)
    and legal.via_of(listed) == written.via
    and not (code.priorities.has(:strongest_first) and legal.victims_of(listed).size > 1)
    and not legal.moves[first + 1..].any(other => has_ends(other, written))
  if is_plain { LegalReading { move: unpack(code, legal, listed), listed } } else { none }
}

// All of a text's legal readings, if it starts from a piece of the side to move. With
// `captures_by_ends`, two squares that have none mean the legal captures with those ends.
// `readings` is only passed to reuse its memory.
pub fn legal_readings(
  code: Code,
  edit engine: Engine,
  legal: MoveList,
  written: Written,
  captures_by_ends: Bool,
  edit readings: MoveList,
) -> List<LegalReading> {
  claim if (old engine).is_tidy() { identical(engine, old engine) }
  claim every reading in result { reading.is_from(legal, code) }

  find_readings(code, edit engine, written, :strict, edit readings)
  found = keep_legal(code, readings, legal, written.from)
  is_by_ends = captures_by_ends and written.purpose is :capture and written.via.is_empty()
  if not (is_by_ends and found.is_empty()) { return found }

  legal.moves
    .filter(listed => listed.is_capture and has_ends(listed, written))
    .map(listed => LegalReading { move: unpack(code, legal, listed), listed })
}

// Those of one piece's readings that have a legal move's effects, in the order of the readings.
fn keep_legal(code: Code, readings: MoveList, legal: MoveList, from: Place) -> List<LegalReading> {
  claim every reading in result { reading.is_from(legal, code) }

  var found = List<(Int, ListedMove)>()
  for listed in legal.moves {
    invariant every pair in found {
      0 <= pair.0 < readings.moves.size
        and legal.moves.has(pair.1)
        and readings.effect(pair.0).is_like(legal.effect_of(pair.1))
    }

    if listed.from != from { continue }
    if find_like(readings, legal, listed) is some(index) { found.push((index, listed)) }
  }

  found.sort_by(pair => pair.0)
  found.map(((index, listed)) => {
    LegalReading { move: unpack_as(code, readings, readings.moves[index], listed.is_short), listed }
  })
}

// Finds a legal move's effects among some moves of its piece.
fn find_like(moves: MoveList, legal: MoveList, listed: ListedMove) -> Int? {
  moves.find(listed.from, listed.to, legal.victims_of(listed), listed.becomes)
}

// Whether a legal capture is one of the readings of its own ends. `direct` has its piece's direct
// captures from a lenient search, which serve for all of that piece's captures.
pub fn is_read_by_ends(
  code: Code,
  engine: Engine,
  legal: MoveList,
  capture: ListedMove,
  direct: MoveList,
) -> Bool {
  match meaning_of_ends(direct, capture.to) {
    :any_route => true
    // A direct capture has to be another way to play it, and one that its rule allows.
    :as_written => find_like(direct, legal, capture) is not none
      and find_like(direct_captures(code, engine, capture.from, :strict), legal, capture)
        is not none
  }
}

// A piece's captures that have no landings to write, whatever the priorities say of them.
pub fn direct_captures(code: Code, engine: Engine, from: Place, search: Search) -> MoveList {
  var scratch = copy engine, direct = MoveList.new()
  scratch.routes_where(code, from, :capture, search, edit direct, route => route.via().is_empty())
  direct
}

// The moves between two squares by any route, if the first has a piece of the side to move.
pub fn moves_between(code: Code, engine: Engine, ends: Written) -> MoveList {
  var scratch = copy engine, moves = MoveList.new()
  Written { purpose, from, to, .. } = ends
  scratch.routes_where(code, from, purpose, :lenient, edit moves, route => route.to == to)
  moves
}

// The lenient readings, for claims to name.
pub fn attempts_at(code: Code, engine: Engine, written: Written) -> MoveList {
  var scratch = copy engine, readings = MoveList.new()
  find_readings(code, edit scratch, written, :lenient, edit readings)
  readings
}

// Whether this is one way to play a move that's in the list.
pub spec fn LegalReading.is_from(self, legal: MoveList, code: Code) -> Bool {
  legal.moves.has(@listed)
    and @move.takes_each_once()
    and has_effect(@move, legal.effect_of(@listed), code)
}
