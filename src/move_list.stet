// The moves of one position, each listed once. A list is reused, so that it soon stops allocating.
import ./machine { Route }
import ./places { Place }
import ./setup { Tag }

// A run of items in one of a MoveList's shared lists.
type Span { start: u32 = 0, end: u32 = 0 }

pub type ListedMove {
  pub readonly from: Place,
  pub readonly to: Place,
  pub readonly becomes: Tag,
  victims: Span = Span {},
  via: Span = Span {},
}

// Only moves of the same piece can be alike, so `slots` is a hash table of just the latest piece's,
// which begin at `first_of_piece`. A slot holds an index into `moves`.
pub type MoveList {
  pub readonly moves: List<ListedMove> = [],
  victims: List<Place> = [],
  via: List<Place> = [],
  first_of_piece: Size = 0,
  slots: List<u32?> = [],
}

pub fn MoveList.new() -> MoveList { MoveList {} }

pub fn MoveList.clear(edit self) {
  @moves.clear()
  @victims.clear()
  @via.clear()
}

pub fn MoveList.victims_of(self, move: ListedMove) -> [Place] {
  from self

  @victims[move.victims.start..move.victims.end]
}

pub fn MoveList.via_of(self, move: ListedMove) -> [Place] {
  from self

  @via[move.via.start..move.via.end]
}

// Lists a walk that's known to differ from all the others.
pub inline fn MoveList.add_step(edit self, from: Place, to: Place, becomes: Tag) {
  @moves.push(ListedMove { from, to, becomes })
}

// This has no branch, since the processor could seldom guess it.
pub inline fn MoveList.add_step_if(
  edit self,
  is_added: Bool,
  from: Place,
  to: Place,
  becomes: Tag,
) {
  size = @moves.size
  @add_step(from, to, becomes)
  @moves.truncate(size + Int(is_added))
}

// Lists a route's move, unless an earlier route had the same effects. One piece's routes all have
// to be added before the next piece's.
pub fn MoveList.add(edit self, from: Place, route: Route, becomes: Tag) {
  if @moves.last()?.from != from {
    @first_of_piece = @moves.size
    @slots.clear()
  } else {
    if @slots.size <= 2 * (@moves.size - @first_of_piece) { @grow_table() }
    var slot = @first_slot(route.to, route.victims)
    while @slots[slot] is some(index) {
      if @has_effects_of(@moves[index], route, becomes) { return }
      slot = @next_slot(slot)
    }

    @slots[slot] = u32(@moves.size)
  }

  victims = store(edit @victims, route.victims)
  via = store(edit @via, route.via())
  @moves.push(ListedMove { from, to: route.to, becomes, victims, via })
}

// Whether a move leaves the same board as a route of the same piece does, in whatever order they
// capture.
fn MoveList.has_effects_of(self, move: ListedMove, route: Route, becomes: Tag) -> Bool {
  if move.to != route.to or move.becomes != becomes { return false }
  victims = @victims_of(move)
  victims.size == route.victims.size and route.victims.all(victim => victims.has(victim))
}

inline fn store<T: Plain>(edit shared: List<T>, items: [T]) -> Span {
  start = u32(shared.size)
  for item in items { shared.push(item) }
  Span { start, end: u32(shared.size) }
}

// The table's size is always a power of two.
fn MoveList.grow_table(edit self) {
  size = max(32, 2 * @slots.size)
  @slots.clear()
  @slots.grow_to(size, none)
  for index in @first_of_piece..@moves.size {
    var slot = @first_slot(@moves[index].to, @victims_of(@moves[index]))
    while @slots[slot] is not none { slot = @next_slot(slot) }
    @slots[slot] = u32(index)
  }
}

// The victims' hashes are added up, so that their order makes no difference.
fn MoveList.first_slot(self, to: Place, victims: [Place]) -> Int {
  var hash = u32(to)
  for victim in victims { hash = hash +% scrambled(victim) }
  Int(hash) & (@slots.size - 1)
}

fn MoveList.next_slot(self, slot: Int) -> Int { (slot + 1) & (@slots.size - 1) }

fn scrambled(at: Place) -> u32 {
  product = u32(at) *% 0x9e37_79b1
  product ^ (product >> 15)
}
