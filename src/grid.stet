// The machine's one board, and the trail from which its changes are undone.
import ./places { Place, Places }
import ./rule { Removal }

// The board as the moving piece sees it. `prey` has the enemies that it hasn't captured, and the
// trail has those that it has. One that's captured but still in the way is in neither set.
pub type Grid<n> {
  pub readonly empty: Places<n>,
  pub readonly prey: Places<n>,
  pub readonly trail: List<Place>,
}
  // A piece that's on the trail is no longer prey, and so can't be captured again.
  claim every at in @trail { at < 64 * n and not @prey.holds(at) }
  claim are_distinct(@trail)

pub fn Grid.new() -> Grid<n> {
  Grid { empty: Places<n>.empty(), prey: Places<n>.empty(), trail: [] }
}

pub inline fn Grid.set_up(edit self, empty: Places<n>, prey: Places<n>) {
  @trail.clear()
  @empty = empty
  @prey = prey
}

// The moving piece is off the board while its routes are explored.
pub inline fn Grid.lift(edit self, at: Place) { @empty.add(at) }
pub inline fn Grid.put_back(edit self, at: Place) { @empty.remove(at) }

// Moves an enemy from the board to the trail.
pub inline fn Grid.capture(edit self, at: Place, removal: Removal) {
  require at < 64 * n, @prey.has(at), not @empty.has(at)
  claim @undoes_to_same(old self)

  @prey.remove(at)
  @empty.add_if(at, removal is :at_once)
  @trail.push(at)
}

// Puts back all but the first `size` pieces of the trail.
pub inline fn Grid.rewind(edit self, size: Size) {
  claim @undoes_to_same(old self)
  claim @trail.size == min(size, old @trail.size)

  while @trail.size > size {
    at = @trail.pop() else panic("the trail isn't empty")
    @prey.add(at)
    @empty.remove(at)
  }
}

// Whether two grids would be the same with their whole trails undone.
pub spec fn Grid.undoes_to_same(self, other: Grid<n>) -> Bool {
  every at: Place {
    @was_prey(at) == other.was_prey(at) and @was_empty(at) == other.was_empty(at)
  }
}

spec fn Grid.was_prey(self, at: Place) -> Bool { @prey.holds(at) or @trail.has(at) }
spec fn Grid.was_empty(self, at: Place) -> Bool { @empty.holds(at) and not @trail.has(at) }

pub spec fn are_distinct(pieces: [Place]) -> Bool {
  every i in 0..pieces.size {
    every j in 0..i { pieces[i] != pieces[j] }
  }
}

pub proof fn trail_is_limited<n>(grid: Grid<n>) {
  claim grid.trail.size <= 0x1_0000

  pigeonhole_in_range(grid.trail, at => Int(at), 0, 0x1_0000)
}
