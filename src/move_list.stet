// The moves of one position, each listed once. A list is reused, so that it soon stops allocating.
import ./effect { Effect, equal_part_is_all, same_places_are_permutation }
import ./grid { are_distinct }
import ./hash_index { HashIndex }
import ./machine { Route }
import ./places { Place }
import ./routes { Routes, no_route }
import ./setup { Tag }

// `route` is an index into its list's routes, or else no_route. A short move is written without its
// landings.
pub type ListedMove {
  pub readonly from: Place,
  pub readonly to: Place,
  pub readonly becomes: Tag,
  pub readonly is_capture: Bool = false,
  pub readonly is_short: Bool = false,
  route: u32 = no_route,
}

// Whether this is a walk with no landings to write, and the only walk between its squares.
pub fn ListedMove.is_plain_walk(self) -> Bool { @route == no_route }

// A piece with no more moves than this has no hash table.
const few_moves = 8

// Only moves of the same piece can be alike, so `table` has just the latest piece's, which begin at
// `first_of_piece`.
pub type MoveList {
  pub readonly moves: List<ListedMove> = [],
  routes: Routes = Routes.new(),
  first_of_piece: Size = 0,
  table: HashIndex = HashIndex.new(),
}
  claim @first_of_piece <= @moves.size
  claim every move in @moves {
    (move.route == no_route or move.route < @routes.size())
      and move.is_capture == (@routes.taken(move.route).size > 0)
  }
  // If there's a table, it leads to each of the latest piece's routes.
  claim every i in @first_of_piece..@moves.size {
    @table.slots.is_empty()
      or @moves[i].route == no_route
      or @table.leads_to(hash_for(@moves[i].to, @routes.taken(@moves[i].route)), i)
  }

pub fn MoveList.new() -> MoveList {
  var list = MoveList {}
  list.moves.reserve(32)
  list
}

pub inline fn MoveList.clear(edit self) {
  claim identical(self, MoveList.new())
  claim @moves.is_empty()

  @moves.clear()
  @routes.clear()
  @first_of_piece = 0
  @table.clear()
}

pub fn MoveList.victims_of(self, move: ListedMove) -> [Place] {
  from self
  claim result == @effect_of(move).victims and are_distinct(result)

  @routes.victims(move.route)
}

pub fn MoveList.via_of(self, move: ListedMove) -> [Place] {
  from self

  @routes.via(move.route)
}

pub fn MoveList.has_only_plain_walks(self) -> Bool { @routes.size() == 0 }

pub fn MoveList.shorten(edit self, index: Int) { @moves[index].is_short = true }

// Lists a walk that's known to differ from all the others.
pub inline fn MoveList.add_step(edit self, from: Place, to: Place, becomes: Tag) {
  @add_step_if(true, from, to, becomes)
}

// This has no branch, since the processor could seldom guess it.
pub inline fn MoveList.add_step_if(
  edit self,
  is_added: Bool,
  from: Place,
  to: Place,
  becomes: Tag,
) {
  claim @extends(old self) and @moves.size == old @moves.size + Int(is_added)
  claim if is_added and @moves.last() is some(step) { step.is_walk(from, to) }
  claim if (old self).has_no_repeats() and not (is_added and (old self).has_walk(from, to)) {
    @has_no_repeats()
  }

  size = @moves.size
  @moves.push(ListedMove { from, to, becomes })
  @moves.truncate(size + Int(is_added))
}

// Lists a route's move, unless an earlier route had the same effects. One piece's routes all have
// to be added before the next piece's.
pub fn MoveList.add(edit self, from: Place, route: Route, becomes: Tag) {
  spec effect = Effect { from, to: route.to, victims: route.victims, becomes }
  spec is_capture = route.victims.size > 0

  // No move is lost, and no other is added.
  claim @extends(old self) and @moves.size <= old @moves.size + 1
  claim @has_like(effect)
  claim every i in old @moves.size..@moves.size {
    @effect(i) == effect and @moves[i].is_capture == is_capture
  }

  claim if (old self).has_no_repeats() and (old self).is_open_to(from, is_capture) {
    @has_no_repeats() and @is_open_to(from, is_capture)
  }

  if @moves.last()?.from != from {
    @first_of_piece = @moves.size
    @table.clear()
  } else if @find(from, route.to, route.victims, becomes) is not none {
    return
  }

  index = @routes.add(route.victims, route.via())
  @moves.push(ListedMove {
    from,
    to: route.to,
    becomes,
    is_capture: not route.victims.is_empty(),
    route: index,
  })

  count = @moves.size - @first_of_piece
  if count <= few_moves and @table.slots.is_empty() { return }
  if @table.slots.size < 2 * count {
    grow(edit @table, @routes, @moves, @first_of_piece)
  } else {
    @table.add(hash_of(route.to, route.victims), u32(@moves.size - 1))
  }
}

// Finds the move that has these effects, among those of the piece whose route was added last.
pub fn MoveList.find(self, from: Place, to: Place, victims: [Place], becomes: Tag) -> Int? {
  spec effect = Effect { from, to, victims, becomes }

  proved require are_distinct(victims)
  claim if result is some(index) { 0 <= index < @moves.size and @effect(index).is_like(effect) }
  claim if result is none {
    every i in @first_of_piece..@moves.size {
      @moves[i].route == no_route or not @effect(i).is_like(effect)
    }
  }

  if @table.slots.is_empty() {
    for index in @first_of_piece..@moves.size {
      if @has_effects(@moves[index], from, to, victims, becomes) { return index }
    }

    return none
  }

  hash = hash_of(to, victims)
  prove every i in 0..@moves.size {
    if @effect(i).is_like(effect) {
      hash_for(@moves[i].to, @routes.taken(@moves[i].route)) == hash
    }
  } by {
    like_effects_hash_alike(@effect(i), effect)
  }

  for passed in 0..@table.slots.size {
    index = try @table.probe(hash, passed)
    if @has_effects(@moves[index], from, to, victims, becomes) { return index }
  }

  none
}

// The order of the victims makes no difference.
inline fn MoveList.has_effects(
  self,
  move: ListedMove,
  from: Place,
  to: Place,
  victims: [Place],
  becomes: Tag,
) -> Bool {
  proved require are_distinct(victims)
  claim result == @effect_of(move).is_like(Effect { from, to, victims, becomes })

  if move.to != to or move.from != from or move.becomes != becomes { return false }
  listed = @victims_of(move)
  proof equal_part_is_all(listed, victims)
  listed.size == victims.size and victims.all(victim => listed.has(victim))
}

fn grow(edit table: HashIndex, routes: Routes, moves: [ListedMove], first: Size) {
  claim every i in first..moves.size {
    table.leads_to(hash_for(moves[i].to, routes.taken(moves[i].route)), i)
  }

  table.reset(max(32, 2 * table.slots.size))
  for index in first..moves.size {
    table.add(hash_of(moves[index].to, routes.victims(moves[index].route)), u32(index))
  }
}

// The victims' hashes are added up, so that their order makes no difference.
fn hash_of(to: Place, victims: [Place]) -> Size {
  claim result == hash_for(to, victims)

  (to + victims.sum(scrambled)) & 0xffff_ffff
}

fn scrambled(at: Place) -> Int {
  product = u32(at) *% 0x9e37_79b1
  product ^ (product >> 15)
}

spec fn hash_for(to: Place, victims: [Place]) -> Int { (to + victims.sum(scrambled)) & 0xffff_ffff }

proof fn like_effects_hash_alike(a: Effect, b: Effect) {
  require are_distinct(a.victims), are_distinct(b.victims), a.is_like(b)
  claim hash_for(a.to, a.victims) == hash_for(b.to, b.victims)

  same_places_are_permutation(a.victims, b.victims)
}

pub spec fn MoveList.effect_of(self, move: ListedMove) -> Effect {
  Effect { from: move.from, to: move.to, victims: @routes.taken(move.route), becomes: move.becomes }
}

pub spec fn MoveList.effect(self, index: Int) -> Effect {
  require 0 <= index < @moves.size

  @effect_of(@moves[index])
}

pub spec fn MoveList.has_like(self, effect: Effect) -> Bool {
  any i in 0..@moves.size { @effect(i).is_like(effect) }
}

// Whether this list begins with the other's moves.
pub spec fn MoveList.extends(self, other: MoveList) -> Bool {
  other.moves.size <= @moves.size and every i in 0..other.moves.size {
    @moves[i] == other.moves[i] and @effect(i) == other.effect(i)
  }
}

// Whether two lists have the same moves by the same routes, however they're written.
pub spec fn MoveList.has_moves_of(self, other: MoveList) -> Bool {
  identical(@routes, other.routes)
    and @moves.size == other.moves.size
    and every i in 0..@moves.size {
      @moves[i] == ListedMove { ..other.moves[i], is_short: @moves[i].is_short }
    }
}

pub spec fn MoveList.has_no_repeats(self) -> Bool {
  opaque

  claim if @moves.is_empty() { result }

  every i in 0..@moves.size {
    every j in 0..i { not @effect(j).is_like(@effect(i)) }
  }
}

// Whether `add` would compare a piece's next capture, or its next walk, with all that are listed.
pub spec fn MoveList.is_open_to(self, from: Place, is_capture: Bool) -> Bool {
  every i, move in @moves {
    if move.from == from and move.is_capture == is_capture {
      i >= @first_of_piece and move.route != no_route and @moves[@moves.size - 1].from == from
    }
  }
}

pub spec fn ListedMove.is_walk(self, from: Place, to: Place) -> Bool {
  not @is_capture and @from == from and @to == to
}

pub spec fn MoveList.has_walk(self, from: Place, to: Place) -> Bool {
  any move in @moves { move.is_walk(from, to) }
}

pub spec fn MoveList.has_move_from(self, from: Place, is_capture: Bool) -> Bool {
  any move in @moves { move.from == from and move.is_capture == is_capture }
}

// Whether this list is an earlier one with some walks added.
pub spec fn MoveList.adds_walks_to(self, earlier: MoveList) -> Bool {
  @extends(earlier) and every i in earlier.moves.size..@moves.size { not @moves[i].is_capture }
}
