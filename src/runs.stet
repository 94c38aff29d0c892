// The walks in a row that one piece has made, which a variant may limit.
import ./board { Side }
import ./bytecode { Code }
import ./move_list { ListedMove }
import ./places { Place }
import ./setup { Setup, Tag }

// A side's latest walks, by the piece that they left on `at`. Only a limited kind's are counted,
// and only up to its limit, so that more lines of a count come together.
pub data Run { at: Place = 0, walks: Int = 0 }

// One for each side.
pub type Runs = [Run; 2]

pub const no_runs: Runs = [Run {}; 2]

// The run after its side's next move, which is from this setup.
pub inline fn Run.after<n>(self, code: Code, setup: Setup<n>, side: Side, move: ListedMove) -> Run {
  tag = setup.tag_at(move.from)
  limit = code.pieces[tag].walk_limit else return Run {}
  if move.is_capture or move.becomes != tag { return Run {} }

  // A side with one kind is never held, and any move that gave it another would end the run.
  if setup.of_kind(side, tag) == setup.of_side(side) { return Run {} }
  earlier = if move.from == @at { @walks } else { 0 }
  Run { at: move.to, walks: if earlier < limit { earlier + 1 } else { limit } }
}

// The place of the side's piece that may not walk, if it has one.
pub inline fn Run.held<n>(self, code: Code, setup: Setup<n>, side: Side) -> Place? {
  // The piece may have been captured since it walked.
  if @walks == 0 or not setup.of_side(side).has(@at) { return none }
  tag = setup.tag_at(@at)
  if code.pieces[tag].walk_limit != @walks { return none }
  if setup.of_kind(side, tag) == setup.of_side(side) { none } else { @at }
}
