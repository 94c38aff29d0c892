// The moves of a game since its position was set up, and how near they have come to a draw.
import ./engine { Snapshot }
import ./move { Move }
import ./outcome { Draw, Draws }
import ./position { Kind }

pub data NothingToTakeBack {}

pub NothingToTakeBack is Shown {
  fn text(self) -> Text { "there's no move to take back" }
}

// Room for so many saves most games from growing their history.
const usual_turns = 128

// `quiet_turns` and `draw` are as the move left them, so they go when it's taken back.
pub data Turn { before: Snapshot, move: Move, quiet_turns: Int, draw: Draw? }

// `visits` has the number of turns that began with each hash. It saves going through the turns,
// unless a position has very likely occurred often enough for a draw.
pub type History { pub readonly turns: List<Turn> = [], visits: Map<u64, Int> = Map() }
  claim every hash: u64 {
    (@visits.get(hash) else 0) == @turns.count(turn => turn.before.hash() == hash)
  }

pub fn History.new() -> History { History {} }

// The draw that applies, unless the side to move has lost.
pub fn History.draw(self) -> Draw? { (try @turns.last()).draw }

// Adds a move by a piece that started it as the kind `mover`.
pub fn History.push(
  edit self,
  draws: Draws,
  take before: Snapshot,
  take move: Move,
  mover: Kind,
  after: Snapshot,
) {
  claim @turns.last() is some(last)
    and @turns == old @turns + [last]
    and last.before == before
    and last.move == move
  claim if before.turn != after.turn and (old self).marks_repetitions(draws, before) {
    @marks_repetitions(draws, after)
  }

  is_quiet = not move.is_capture() and draws.quiet_kinds.has(mover)
  quiet_turns = if is_quiet { (@turns.last()?.quiet_turns else 0) + 1 } else { 0 }
  draw: Draw? = if draws.occurrences is some(limit) and @has_seen(after, limit - 1) {
    :repetition
  } else if draws.quiet_turns is some(limit) and quiet_turns >= limit {
    :quiet_play
  } else {
    none
  }

  if @turns.is_empty() {
    @turns.reserve(usual_turns)
    @visits.reserve(usual_turns)
  }

  @visits.increment(before.hash())
  @turns.push(Turn { before, move, quiet_turns, draw })
}

// Whether at least so many turns began in a position.
fn History.has_seen(self, position: Snapshot, times: Int) -> Bool {
  claim result == (@turns.count(turn => turn.before.repeats(position)) >= times)

  (@visits.get(position.hash()) else 0) >= times
    and @turns.count(turn => turn.before.repeats(position)) >= times
}

pub fn History.pop(edit self) -> Turn? {
  claim result == (old @turns).last()
  claim @turns == (old @turns)[..max(old @turns.size - 1, 0)]

  turn = try @turns.pop()
  hash = turn.before.hash()
  @visits[hash] -= 1
  if @visits[hash] == 0 { @visits.swap_remove(hash) }
  turn
}

// Whether the position after these turns has occurred often enough for a draw.
pub spec fn is_repetition(turns: [Turn], draws: Draws, now: Snapshot) -> Bool {
  draws.occurrences is some(limit) and turns.count(turn => turn.before.repeats(now)) + 1 >= limit
}

// Whether just the right turns are marked as repetitions, if the last one led to `now`.
pub spec fn History.marks_repetitions(self, draws: Draws, now: Snapshot) -> Bool {
  every i, turn in @turns {
    after = if i + 1 < @turns.size { @turns[i + 1].before } else { now }
    (turn.draw == :repetition) == is_repetition(@turns[..i + 1], draws, after)
  }
}
