// The moves of a game since its position was set up, and how near they have come to a draw.
import ./engine { Snapshot }
import ./move { Move }
import ./outcome { Draw, Draws }
import ./position { Kind }

pub data NothingToTakeBack {}

pub NothingToTakeBack is Shown {
  fn text(self) -> Text { "there's no move to take back" }
}

// `quiet_turns` and `draw` are as the move left them, so they go when it's taken back.
pub data Turn { before: Snapshot, move: Move, quiet_turns: Int, draw: Draw? }

// `visits` has the number of turns that began with each hash, if repetition draws. It saves going
// through the turns unless a position has very likely occurred often enough.
pub type History { pub readonly turns: List<Turn> = [], visits: Map<u64, Int> = Map() }

pub fn History.new() -> History { History {} }

// The draw that applies, unless the side to move has lost.
pub fn History.draw(self) -> Draw? { (try @turns.last()).draw }

// Adds a move by a piece that started it as the kind `mover`.
pub fn History.push(
  edit self,
  draws: Draws,
  take before: Snapshot,
  take move: Move,
  mover: Kind,
  after: Snapshot,
) {
  is_quiet = not move.is_capture() and draws.quiet_kinds.has(mover)
  quiet_turns = if is_quiet { (@turns.last()?.quiet_turns else 0) + 1 } else { 0 }
  var draw: Draw? = none
  if draws.quiet_turns is some(limit) and quiet_turns >= limit { draw = :quiet_play }
  if draws.occurrences is some(limit) {
    @visits.increment(before.hash())
    if (@visits.get(after.hash()) else 0) + 1 >= limit
        and @turns.count(turn => turn.before.repeats(after)) + 1 >= limit {
      draw = :repetition
    }
  }

  @turns.push(Turn { before, move, quiet_turns, draw })
}

pub fn History.pop(edit self) -> Turn? {
  turn = try @turns.pop()
  hash = turn.before.hash()
  if @visits.get(hash) is some(visits) {
    if visits == 1 { @visits.swap_remove(hash) } else { @visits[hash] = visits - 1 }
  }

  turn
}
