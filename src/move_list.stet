// The moves of one position, each listed once. A list is reused, so that it soon stops allocating.
import ./grid { are_distinct }
import ./machine { Route }
import ./places { Place }
import ./setup { Tag }

// `route` is an index into its list's routes, or else no_route.
pub type ListedMove {
  pub readonly from: Place,
  pub readonly to: Place,
  pub readonly becomes: Tag,
  pub readonly is_capture: Bool = false,
  route: u32 = no_route,
}

const no_route = u32.max_value()

// Whether this is a walk with no landings to write, and the only walk between its squares.
pub fn ListedMove.is_plain_walk(self) -> Bool { @route == no_route }

// Where a route's victims are in its list's places, and the landings that follow them.
type Span { start: u32, via: u32, end: u32 }

// A piece with no more moves than this has no hash table.
const few_moves = 8

// Only moves of the same piece can be alike, so `slots` is a hash table of just the latest piece's,
// which begin at `first_of_piece`. A slot holds an index into `moves`.
pub type MoveList {
  pub readonly moves: List<ListedMove> = [],
  routes: List<Span> = [],
  places: List<Place> = [],
  first_of_piece: Size = 0,
  slots: List<u32?> = [],
}
  // No piece is captured twice.
  claim every span in @routes {
    span.start <= span.via <= span.end <= @places.size
      and are_distinct(@places[span.start..span.via])
  }

pub fn MoveList.new() -> MoveList {
  var list = MoveList {}
  list.moves.reserve(32)
  list.routes.reserve(8)
  list.places.reserve(32)
  list
}

pub fn MoveList.clear(edit self) {
  @moves.clear()
  @routes.clear()
  @places.clear()
  @slots.clear()
}

pub fn MoveList.victims_of(self, move: ListedMove) -> [Place] {
  from self
  claim are_distinct(result)

  span = @span_of(move)
  @places[span.start..span.via]
}

pub fn MoveList.via_of(self, move: ListedMove) -> [Place] {
  from self

  span = @span_of(move)
  @places[span.via..span.end]
}

inline fn MoveList.span_of(self, move: ListedMove) -> Span {
  if move.is_plain_walk() { Span { start: 0, via: 0, end: 0 } } else { @routes[move.route] }
}

pub fn MoveList.has_only_plain_walks(self) -> Bool { @routes.is_empty() }

// Lists a walk that's known to differ from all the others.
pub inline fn MoveList.add_step(edit self, from: Place, to: Place, becomes: Tag) {
  @moves.push(ListedMove { from, to, becomes })
}

// This has no branch, since the processor could seldom guess it.
pub inline fn MoveList.add_step_if(
  edit self,
  is_added: Bool,
  from: Place,
  to: Place,
  becomes: Tag,
) {
  size = @moves.size
  @add_step(from, to, becomes)
  @moves.truncate(size + Int(is_added))
}

// Lists a route's move, unless an earlier route had the same effects. One piece's routes all have
// to be added before the next piece's.
pub fn MoveList.add(edit self, from: Place, route: Route, becomes: Tag) {
  if @moves.last()?.from != from {
    @first_of_piece = @moves.size
    @slots.clear()
  } else if @find(route.to, route.victims, becomes) is not none {
    return
  }

  @moves.push(ListedMove {
    from,
    to: route.to,
    becomes,
    is_capture: not route.victims.is_empty(),
    route: u32(@routes.size),
  })

  start = u32(@places.size)
  via = @store(route.victims)
  end = @store(route.via())
  @routes.push(Span { start, via, end })

  count = @moves.size - @first_of_piece
  if count <= few_moves { return }
  if @slots.size < 2 * count { @grow_table() } else { @add_to_table(@moves.size - 1) }
}

// Finds the move that has these effects, among those of the piece whose route was added last.
pub fn MoveList.find(self, to: Place, victims: [Place], becomes: Tag) -> Int? {
  if @slots.is_empty() {
    for index in @first_of_piece..@moves.size {
      if @has_effects(@moves[index], to, victims, becomes) { return index }
    }

    return none
  }

  var slot = @first_slot(to, victims)
  while @slots[slot] is some(index) {
    if @has_effects(@moves[index], to, victims, becomes) { return index }
    slot = @next_slot(slot)
  }

  none
}

// The order of the victims makes no difference.
inline fn MoveList.has_effects(
  self,
  move: ListedMove,
  to: Place,
  victims: [Place],
  becomes: Tag,
) -> Bool {
  if move.to != to or move.becomes != becomes { return false }
  listed = @victims_of(move)
  listed.size == victims.size and victims.all(victim => listed.has(victim))
}

// Returns where they end.
inline fn MoveList.store(edit self, places: [Place]) -> u32 {
  claim @places == old @places + places and result == @places.size

  for at in places { @places.push(at) }
  u32(@places.size)
}

// The table's size is always a power of two.
fn MoveList.grow_table(edit self) {
  size = max(32, 2 * @slots.size)
  @slots.clear()
  @slots.grow_to(size, none)
  for index in @first_of_piece..@moves.size { @add_to_table(index) }
}

fn MoveList.add_to_table(edit self, index: Int) {
  var slot = @first_slot(@moves[index].to, @victims_of(@moves[index]))
  while @slots[slot] is not none { slot = @next_slot(slot) }
  @slots[slot] = u32(index)
}

// The victims' hashes are added up, so that their order makes no difference.
fn MoveList.first_slot(self, to: Place, victims: [Place]) -> Int {
  var hash = u32(to)
  for victim in victims { hash = hash +% scrambled(victim) }
  Int(hash) & (@slots.size - 1)
}

fn MoveList.next_slot(self, slot: Int) -> Int { (slot + 1) & (@slots.size - 1) }

fn scrambled(at: Place) -> u32 {
  product = u32(at) *% 0x9e37_79b1
  product ^ (product >> 15)
}
