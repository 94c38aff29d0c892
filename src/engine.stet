// A generator of the smallest size that fits a variant. Each size is compiled separately.
import ./board { Side }
import ./bytecode { Code }
import ./counting { TooManyPositions }
import ./effect { Effect }
import ./generator { Generator }
import ./machine { Route, Search }
import ./move_list { ListedMove, MoveList }
import ./places { Place, max_words }
import ./position { Kind }
import ./runs { Runs, no_runs }
import ./setup { Setup, Tag, has_room, narrowed }
import ./verifier { Purpose }

pub type Engine = small(Generator<1>) | medium(Generator<2>) | large(Generator<max_words>)

pub fn Engine.new(code: Code, setup: Setup<max_words>, turn: Side) -> Engine {
  claim result.is_tidy()

  (size, kinds) = (code.layout.size, code.pieces.size)
  if has_room<1>(size, kinds) {
    return :small(Generator.new(narrowed<1>(setup), turn, no_runs))
  }

  if has_room<2>(size, kinds) {
    return :medium(Generator.new(narrowed<2>(setup), turn, no_runs))
  }

  :large(Generator.new(setup, turn, no_runs))
}

// All that an engine holds between calls.
pub data Snapshot { pieces: Pieces, turn: Side, runs: Runs }

// The largest is boxed, so that the others take less room.
pub type Pieces = small(Setup<1>) | medium(Setup<2>) | large(Box<Setup<max_words>>)

// Whether the same pieces stand on the same squares, with the same side to move.
pub fn Snapshot.repeats(self, other: Snapshot) -> Bool {
  @turn == other.turn and @pieces == other.pieces
}

// Snapshots that repeat each other have the same hash.
pub fn Snapshot.hash(self) -> u64 {
  hash = match @pieces {
    :small(setup) => setup.hash()
    :medium(setup) => setup.hash()
    :large(setup) => setup.hash()
  }

  hash ^ u64(Int(@turn))
}

pub fn Engine.snapshot(self) -> Snapshot {
  claim if @is_tidy() { identical(Engine.restored(result), self) }

  match self {
    :small(inner) => Snapshot { pieces: :small(inner.setup), turn: inner.turn, runs: inner.runs }
    :medium(inner) => Snapshot { pieces: :medium(inner.setup), turn: inner.turn, runs: inner.runs }
    :large(inner) => Snapshot {
      pieces: :large(Box.of(inner.setup)),
      turn: inner.turn,
      runs: inner.runs,
    }
  }
}

pub fn Engine.restored(snapshot: Snapshot) -> Engine {
  Snapshot { pieces, turn, runs } = snapshot
  match pieces {
    :small(setup) => :small(Generator.new(setup, turn, runs))
    :medium(setup) => :medium(Generator.new(setup, turn, runs))
    :large(setup) => :large(Generator.new(setup.value, turn, runs))
  }
}

pub fn Engine.turn(self) -> Side {
  match self {
    :small(inner) => inner.turn
    :medium(inner) => inner.turn
    :large(inner) => inner.turn
  }
}

pub fn Engine.side_at(self, at: Place) -> Side? {
  match self {
    :small(inner) => inner.setup.side_at(at)
    :medium(inner) => inner.setup.side_at(at)
    :large(inner) => inner.setup.side_at(at)
  }
}

pub fn Engine.tag_at(self, at: Place) -> Tag {
  match self {
    :small(inner) => inner.setup.tag_at(at)
    :medium(inner) => inner.setup.tag_at(at)
    :large(inner) => inner.setup.tag_at(at)
  }
}

pub fn Engine.kind_at(self, code: Code, at: Place) -> Kind { code.pieces[@tag_at(at)].kind }

// The place of the piece that the walk limit keeps from walking now.
pub fn Engine.held(self, code: Code) -> Place? {
  match self {
    :small(inner) => inner.held(code)
    :medium(inner) => inner.held(code)
    :large(inner) => inner.held(code)
  }
}

pub fn Engine.generate(edit self, code: Code, edit list: MoveList) {
  claim @has_state_of(old self)
  claim if (old self).is_tidy() { identical(self, old self) }
  claim is_legal_list(list, code)

  match edit self {
    :small(inner) => generate_and_tidy(edit inner, code, edit list)
    :medium(inner) => generate_and_tidy(edit inner, code, edit list)
    :large(inner) => generate_and_tidy(edit inner, code, edit list)
  }
}

inline fn generate_and_tidy<n>(edit generator: Generator<n>, code: Code, edit list: MoveList) {
  generator.generate(code, edit list)
  generator.tidy()
}

// The legal moves, worked out from nothing. Claims compare a game's own list with this. It doesn't
// go through `generate`, so that they tie that list to the one that the generator's claims are
// about.
pub fn Engine.fresh_list(self, code: Code) -> MoveList {
  claim terminates
  claim is_legal_list(result, code)

  var engine = copy self, list = MoveList.new()
  match edit engine {
    :small(inner) => inner.generate(code, edit list)
    :medium(inner) => inner.generate(code, edit list)
    :large(inner) => inner.generate(code, edit list)
  }

  list
}

pub fn Engine.for_each_route(
  edit self,
  code: Code,
  start: Place,
  purpose: Purpose,
  search: Search,
  visit: fn(Route, Tag),
) {
  claim @has_state_of(old self)
  claim if (old self).is_tidy() { identical(self, old self) }

  match edit self {
    :small(inner) => inner.for_each_route(code, start, purpose, search, visit)
    :medium(inner) => inner.for_each_route(code, start, purpose, search, visit)
    :large(inner) => inner.for_each_route(code, start, purpose, search, visit)
  }
}

// Replaces the list's moves with those of some of one piece's routes.
pub fn Engine.routes_where(
  edit self,
  code: Code,
  start: Place,
  purpose: Purpose,
  search: Search,
  edit list: MoveList,
  is_wanted: fn(Route) -> Bool,
) {
  claim @has_state_of(old self)
  claim if (old self).is_tidy() { identical(self, old self) }

  list.clear()
  @for_each_route(code, start, purpose, search, (route, becomes) => {
    if is_wanted(route) { list.add(start, route, becomes) }
  })
}

pub fn Engine.make(edit self, code: Code, list: MoveList, move: ListedMove) {
  claim if (old self).is_tidy() { @is_tidy() }
  claim @follows(old self, list.effect_of(move))

  match edit self {
    :small(inner) => inner.make(code, list, move)
    :medium(inner) => inner.make(code, list, move)
    :large(inner) => inner.make(code, list, move)
  }
}

pub fn Engine.count_positions(self, code: Code, depth: Size) -> Int fails TooManyPositions {
  match self {
    :small(inner) => counting.count_positions(code, inner.setup, inner.turn, inner.runs, depth)
    :medium(inner) => counting.count_positions(code, inner.setup, inner.turn, inner.runs, depth)
    :large(inner) => counting.count_positions(code, inner.setup, inner.turn, inner.runs, depth)
  }
}

// Whether the pieces, the side to move and the runs are the same.
pub spec fn Engine.has_state_of(self, other: Engine) -> Bool {
  match (self, other) {
    (:small(a), :small(b)) => a.setup == b.setup and a.turn == b.turn and a.runs == b.runs
    (:medium(a), :medium(b)) => a.setup == b.setup and a.turn == b.turn and a.runs == b.runs
    (:large(a), :large(b)) => a.setup == b.setup and a.turn == b.turn and a.runs == b.runs
    else => false
  }
}

// Whether it holds nothing but the position and the runs.
pub spec fn Engine.is_tidy(self) -> Bool {
  match self {
    :small(inner) => inner.is_tidy()
    :medium(inner) => inner.is_tidy()
    :large(inner) => inner.is_tidy()
  }
}

pub spec fn Engine.follows(self, before: Engine, effect: Effect) -> Bool {
  match (self, before) {
    (:small(a), :small(b)) => a.follows(b, effect)
    (:medium(a), :medium(b)) => a.follows(b, effect)
    (:large(a), :large(b)) => a.follows(b, effect)
    else => false
  }
}

// No two moves are alike, no capture is smaller than another if the largest is required, and no
// walk is beside a capture that has to be made.
pub spec fn is_legal_list(list: MoveList, code: Code) -> Bool {
  list.has_no_repeats() and every i in 0..list.moves.size {
    every j in 0..list.moves.size {
      (one, other) = (list.effect(i).victims.size, list.effect(j).victims.size)
      not (code.priorities.first() == :most_pieces and 0 < one < other)
        and not (code.must_capture and one == 0 and other > 0)
    }
  }
}
