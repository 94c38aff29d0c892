// Counts lines of play a turn at a time. Lines that reach the same position are followed together
// from there, and the positions of a turn are shared among the processor's cores.
//
// - An *entry* is a position and the number of lines that reach it. Its *children* are the entries
//   one move later.
// - A *level* has the entries of one turn. Advancing it finds the next turn's.
// - A level's entries are sorted into *groups*, so that those which are likely to have children in
//   common are followed together.
// - A *job* is one piece of parallel work. It follows a *share* of a level, which is every so many
//   groups, and takes each group a *chunk* of entries at a time.
// - What one job finds becomes one *shard* of the next level. Each shard is sorted by itself, so a
//   group has some entries in every shard.
// - If the next level would be too large, the jobs stop early. What they've found is a *part* of
//   that turn, and is counted to the end as a level of its own before they go on with their shares.
import parallel
import ./board { Side }
import ./bytecode { Code }
import ./expander { Expander }
import ./frontier { Entry, Merger, Shard }
import ./lines { Lines }
import ./runs { Runs }
import ./setup { Setup }

// A count doesn't fit in an Int.
pub data TooManyPositions {}

pub TooManyPositions is Shown {
  fn text(self) -> Text {
    "there are more than {Int.max_value().with_commas()} positions"
  }
}

// None of these changes a count. A set of squares takes `n` words, and the last two sizes are
// divided by that, so that they stand for about as much memory on any board.
pub data Tuning {
  // A level has a group for so many of its entries.
  group_size: Size = 160,
  // So many entries are expanded at once.
  chunk_size: Size = 512,
  // A level is advanced in parts if the next turns out to have more entries than this.
  level_size: Size = 4_000_000,
}

// Shares differ in their work, so having more jobs than cores keeps each core busy. But each job
// adds a shard, which every group of the next level has to be gathered from.
const max_jobs = 32

// The last level's jobs make no shards, so its work can be divided more finely.
const max_finishing_jobs = 2 * max_jobs

// Once a count is in parts, it may keep one for every turn. So they're this many times smaller than
// a level that's kept whole.
const part_divisor = 3

// The positions of the last turns are counted as they're found, and never stored.
const streamed_turns = 3

// The last but one turn is played from so many entries at once, so that their children are still in
// the core's cache when their moves are counted.
const leaf_chunk_size = 64

// The positions that have `turns_left` to go. `shares` says which are still to be followed.
type Level<n, r> {
  shards: List<Shard<n, r>>,
  shares: List<Share<n, r>>,
  turn: Side,
  turns_left: Size,
}

// What one job has left of a level: the `parents` that it hasn't followed in the group that it
// began, and every `stride` groups from `next_group` on.
type Share<n, r> { parents: List<Entry<n, r>>, next_group: Size, groups: Size, stride: Size }

fn Share.is_done(self) -> Bool { @parents.is_empty() and @next_group >= @groups }

// Gathers the next group from the shards. Captures from different groups can lead to the same
// position, so it's merged again.
fn Share.begin_group(edit self, shards: [Shard<n, r>], edit merger: Merger) {
  for shard in shards { @parents.extend(shard.group(@next_group)) }
  merger.merge(edit @parents)
  @next_group += @stride
}

pub fn count_positions<n>(
  code: Code,
  setup: Setup<n>,
  turn: Side,
  runs: Runs,
  depth: Size,
  tuning: Tuning = Tuning {},
) -> Int fails TooManyPositions {
  if depth == 0 { return 1 }

  lines = Lines.of(1)
  if code.has_walk_limit() {
    count_from(code, Entry<n, 2> { setup, runs, lines }, turn, depth, tuning)
  } else {
    count_from(code, Entry<n, 0> { setup, runs: [], lines }, turn, depth, tuning)
  }
}

// This keeps its own stack, since a line of forced moves can be followed to any depth.
fn count_from<n, r>(code: Code, start: Entry<n, r>, turn: Side, depth: Size, tuning: Tuning) -> Int
    fails TooManyPositions {
  if depth <= streamed_turns {
    var worker = Worker<n, r>.new()
    return exactly(worker.count(code, [start], turn, depth))
  }

  first = Level<n, r>.of([[start]], turn, depth, tuning)
  var stack: List<Level<n, r>> = [first], total = Lines.of(0)
  loop {
    var level = stack.pop() else return exactly(total)
    if level.turns_left == streamed_turns {
      total.add(level.finish(code, tuning))
      _ = exactly(total)  // The other parts could only add to a count that's too large.
      continue
    }

    is_in_parts = not stack.is_empty()
    limit = tuning.level_size / if is_in_parts { part_divisor * n } else { n }
    found = level.advance(code, limit, tuning)
    (next_turn, turns_left) = (level.turn.opponent(), level.turns_left - 1)
    if not level.shares.is_empty() { stack.push(level) }
    if found.any(entries => not entries.is_empty()) {
      stack.push(Level.of(found, next_turn, turns_left, tuning))
    }
  }
}

fn exactly(lines: Lines) -> Int fails TooManyPositions {
  Int.of(lines.count) else fail TooManyPositions {}
}

// Sorts what each job has found into groups. Each list is freed as soon as it's sorted, so that a
// level is never in memory twice.
fn Level.of(
  take found: List<List<Entry<n, r>>>,
  turn: Side,
  turns_left: Size,
  tuning: Tuning,
) -> Level<n, r> {
  groups = found.sum(entries => entries.size).ceil_div(tuning.group_size)
  shards = map_and_free(found, entries => Shard.of(entries, turn.opponent(), groups))

  jobs = min(groups, if turns_left == streamed_turns { max_finishing_jobs } else { max_jobs })
  shares = List.filled_by(jobs, job => {
    Share<n, r> { parents: [], next_group: job, groups, stride: jobs }
  })

  Level { shards, shares, turn, turns_left }
}

// Maps lists in parallel. `parallel.map` could only read them, so this gives `map_parts` a slice of
// one list for each call, which can then free it.
fn map_and_free<T: Owned, U: Owned>(take lists: List<List<T>>, f: pure fn([T]) -> U) -> List<U> {
  slice_bounds = List.filled_by(lists.size + 1, index => index)
  parallel.map_parts(edit lists, slice_bounds, (_, slice) => f(replace(edit slice[0], [])))
}

// Follows the shares for one turn, until they're done or have found more than `limit` entries. One
// may find far more than another, so the room that's left over is divided again.
fn Level.advance(edit self, code: Code, limit: Size, tuning: Tuning) -> List<List<Entry<n, r>>> {
  var shares = replace(edit @shares, [])
  var found = shares.map(_ => List<Entry<n, r>>())
  loop {
    room = limit - found.sum(entries => entries.size)
    busy = shares.count(share => not share.is_done())
    if room < 0 or busy == 0 { break }

    parallel.each_index(shares.size, job => {
      var worker = Worker<n, r>.new(), children = List<Entry<n, r>>(), own_room = room / busy
      while own_room >= 0 and not shares[job].is_done() {
        worker.follow_group(code, self, edit shares[job], own_room, tuning, edit children)
        found[job].extend(children)
        own_room -= children.size
      }
    })
  }

  shares.retain(share => not share.is_done())
  @shares = shares
  found
}

// Counts the lines through the last turns, a group at a time.
fn Level.finish(self, code: Code, tuning: Tuning) -> Lines {
  room = tuning.level_size / (n * max_jobs)
  counts = parallel.map(@shares, whole => {
    var worker = Worker<n, r>.new(), children = List<Entry<n, r>>()
    var share = copy whole, count = Lines.of(0)
    while not share.is_done() {
      worker.follow_group(code, self, edit share, room, tuning, edit children)
      count.add(worker.count(code, children, @turn.opponent(), @turns_left - 1))
    }

    count
  })

  var total = Lines.of(0)
  for count in counts { total.add(count) }
  total
}

// One job's scratch space. `latest` has what `find_children` last found, and `leaves` has positions
// with one turn to go.
type Worker<n, r> {
  expander: Expander<n, r>,
  merger: Merger,
  latest: List<Entry<n, r>>,
  leaves: List<Entry<n, r>>,
}

fn Worker.new() -> Worker<n, r> {
  Worker { expander: Expander<n, r>.new(), merger: Merger.new(), latest: [], leaves: [] }
}

// Replaces the children with those of a share's next group. One group can be a whole level, so this
// stops once they're found to be more than `room`, and leaves the rest of the group in the share.
fn Worker.follow_group(
  edit self,
  code: Code,
  level: Level<n, r>,
  edit share: Share<n, r>,
  room: Size,
  tuning: Tuning,
  edit children: List<Entry<n, r>>,
) {
  if share.parents.is_empty() { share.begin_group(level.shards, edit @merger) }

  // A group is often a single chunk, so the first one's children are handed over without a copy.
  @follow_chunk(code, edit share.parents, level.turn, tuning)
  swap(edit children, edit @latest)

  // A group's chunks have many children in common, so they're merged whenever they've doubled.
  var merged = children.size
  while merged <= room and not share.parents.is_empty() {
    @follow_chunk(code, edit share.parents, level.turn, tuning)
    children.extend(@latest)
    if children.size > 2 * merged or share.parents.is_empty() {
      @merger.merge(edit children)
      merged = children.size
    }
  }
}

// Finds the children of the last chunk of parents, and removes those parents.
fn Worker.follow_chunk(
  edit self,
  code: Code,
  edit parents: List<Entry<n, r>>,
  turn: Side,
  tuning: Tuning,
) {
  chunk = parents.last_items(tuning.chunk_size.ceil_div(n))
  @find_children(code, chunk, turn)
  parents.truncate(parents.size - chunk.size)
}

fn Worker.find_children(edit self, code: Code, parents: [Entry<n, r>], turn: Side) {
  @expander.expand(code, parents, turn, edit @latest)
  @merger.merge(edit @latest)
}

fn Worker.count(edit self, code: Code, entries: [Entry<n, r>], turn: Side, turns: Size) -> Lines {
  require 1 <= turns <= streamed_turns

  if turns == 1 { return @expander.count(code, entries, turn) }
  if turns == 2 {
    return count_two_turns(code, edit @expander, entries, turn, edit @leaves)
  }

  @find_children(code, entries, turn)
  count_two_turns(code, edit @expander, @latest, turn.opponent(), edit @leaves)
}

// Merging the leaves would cost more than counting their moves.
fn count_two_turns<n, r>(
  code: Code,
  edit expander: Expander<n, r>,
  entries: [Entry<n, r>],
  turn: Side,
  edit leaves: List<Entry<n, r>>,
) -> Lines {
  var count = Lines.of(0)
  for chunk in entries.chunks(leaf_chunk_size) {
    expander.expand(code, chunk, turn, edit leaves)
    count.add(expander.count(code, leaves, turn.opponent()))
  }

  count
}
