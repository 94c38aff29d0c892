// Counts lines of play a turn at a time. Lines that reach the same position are followed together
// from there, and the positions of a turn are shared among the processor's cores.
import parallel
import ./board { Side }
import ./bytecode { Code }
import ./expander { Expander }
import ./frontier { Entry, Merger, Shard }
import ./lines { Lines }
import ./runs { Runs }
import ./setup { Setup }

// A count doesn't fit in an Int.
pub data TooManyPositions {}

pub TooManyPositions is Shown {
  fn text(self) -> Text {
    "there are more than {Int.max_value().with_commas()} positions"
  }
}

// None of these changes a count.
pub data Tuning {
  // A level has a group for so many entries of the level before it.
  group_size: Size = 64,
  // So many entries are expanded at once.
  chunk_size: Size = 512,
  // A level is advanced in parts if the next might have more entries than this, for each word.
  level_size: Size = 4_000_000,
}

const max_jobs = 32

// The positions of the last turns are counted as they're found, and never stored.
const streamed_turns = 3

// The positions that have `turns_left` to go. The groups before `done` have been counted.
type Level<n, r> {
  shards: List<Shard<n, r>>,
  groups: Size,
  turn: Side,
  turns_left: Size,
  done: Size = 0,
}

fn Level.size(self) -> Int { @shards.sum(shard => shard.count()) }

pub fn count_positions<n>(
  code: Code,
  setup: Setup<n>,
  turn: Side,
  runs: Runs,
  depth: Size,
  tuning: Tuning = Tuning {},
) -> Int fails TooManyPositions {
  if depth == 0 { return 1 }

  lines = Lines.of(1)
  if code.has_walk_limit() {
    count_from(code, Entry<n, 2> { setup, runs, lines }, turn, depth, tuning)
  } else {
    count_from(code, Entry<n, 0> { setup, runs: [], lines }, turn, depth, tuning)
  }
}

// This keeps its own stack, since a line of forced moves can be followed to any depth.
fn count_from<n, r>(code: Code, start: Entry<n, r>, turn: Side, depth: Size, tuning: Tuning) -> Int
    fails TooManyPositions {
  root = [start]
  if depth <= streamed_turns {
    var worker = Worker<n, r>.new()
    return exactly(worker.count(code, root, turn, depth))
  }

  first = Level { shards: [Shard.of(root, turn.opponent(), 1)], groups: 1, turn, turns_left: depth }
  var waiting: List<Level<n, r>> = [first], total = Lines.of(0), growth = 1
  while waiting.pop() is some(level) {
    if level.turns_left == streamed_turns {
      total.add(level.finish(code, tuning))
      _ = exactly(total)  // The other parts could only add to a count that's too large.
      continue
    }

    per_group = level.size().ceil_div(level.groups)
    end = min(level.groups, level.done + 1 + tuning.level_size / (n * growth * per_group))
    parents = per_group * (end - level.done)
    next = level.advance(code, end, parents.ceil_div(tuning.group_size), tuning)
    growth = max(growth, next.size() / parents)
    if end < level.groups { waiting.push(Level { ..level, done: end }) }
    if next.size() > 0 { waiting.push(next) }
  }

  exactly(total)
}

fn exactly(lines: Lines) -> Int fails TooManyPositions {
  Int.of(lines.count) else fail TooManyPositions {}
}

// The level that follows from the groups between `done` and `end`.
fn Level.advance(self, code: Code, end: Size, groups: Size, tuning: Tuning) -> Level<n, r> {
  jobs = min(end - @done, max_jobs)
  shards = parallel.filled_by(jobs, job => {
    var worker = Worker<n, r>.new(), found = List<Entry<n, r>>()
    @for_each_chunk(@done + job, end, jobs, tuning, parents => {
      worker.find_children(code, parents, @turn)
      found.extend(worker.children)
    })

    Shard.of(found, @turn, groups)
  })

  Level { shards, groups, turn: @turn.opponent(), turns_left: @turns_left - 1 }
}

fn Level.finish(self, code: Code, tuning: Tuning) -> Lines {
  jobs = min(@groups, 2 * max_jobs)
  counts = parallel.filled_by(jobs, job => {
    var worker = Worker<n, r>.new(), count = Lines.of(0)
    @for_each_chunk(job, @groups, jobs, tuning, entries => {
      count.add(worker.count(code, entries, @turn, @turns_left))
    })

    count
  })

  var total = Lines.of(0)
  for count in counts { total.add(count) }
  total
}

// Visits the entries of every so many groups. Captures from different groups can lead to the same
// position, so a group is merged again here.
fn Level.for_each_chunk(
  self,
  start: Int,
  end: Int,
  stride: Int,
  tuning: Tuning,
  visit: fn([Entry<n, r>]),
) {
  var entries = List<Entry<n, r>>(), merger = Merger.new()
  for group in start..end by stride {
    entries.clear()
    for shard in @shards { entries.extend(shard.group(group)) }
    merger.merge(edit entries)
    for chunk in entries.chunks(tuning.chunk_size.ceil_div(n)) { visit(chunk) }
  }
}

// One job's scratch space.
type Worker<n, r> {
  expander: Expander<n, r>,
  merger: Merger,
  children: List<Entry<n, r>>,
  leaves: List<Entry<n, r>>,
}

fn Worker.new() -> Worker<n, r> {
  Worker { expander: Expander<n, r>.new(), merger: Merger.new(), children: [], leaves: [] }
}

fn Worker.find_children(edit self, code: Code, parents: [Entry<n, r>], turn: Side) {
  @expander.expand(code, parents, turn, edit @children)
  @merger.merge(edit @children)
}

fn Worker.count(edit self, code: Code, entries: [Entry<n, r>], turn: Side, turns: Size) -> Lines {
  require 1 <= turns <= streamed_turns

  if turns == 1 { return @expander.count(code, entries, turn) }
  if turns == 2 {
    return count_two_turns(code, edit @expander, entries, turn, edit @leaves)
  }

  @find_children(code, entries, turn)
  count_two_turns(code, edit @expander, @children, turn.opponent(), edit @leaves)
}

// Merging the leaves would cost more than counting their moves.
fn count_two_turns<n, r>(
  code: Code,
  edit expander: Expander<n, r>,
  entries: [Entry<n, r>],
  turn: Side,
  edit leaves: List<Entry<n, r>>,
) -> Lines {
  var count = Lines.of(0)
  for chunk in entries.chunks(64) {
    expander.expand(code, chunk, turn, edit leaves)
    count.add(expander.count(code, leaves, turn.opponent()))
  }

  count
}
