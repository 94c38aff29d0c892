// The positions that are some number of turns away, with the lines of play that reach each.
import ./board { Side }
import ./lines { Lines, ceiling }
import ./places { Places, mixed }
import ./runs { Run }
import ./setup { Setup }

// `r` is 2 under a walk limit, for each side's run. Otherwise it's 0, and the runs cost nothing.
pub data Entry<n, r> { setup: Setup<n>, runs: [Run; r], lines: Lines }

// Whether entries with `r` runs are under a walk limit. That's known when the code is compiled.
pub inline fn has_walk_limit<r>() -> Bool { r > 0 }

inline fn Entry.is_at(self, setup: Setup<n>, runs: [Run; r]) -> Bool {
  @setup == setup and @runs == runs
}

// A slot holds the index of the latest entry with its hash. The slots needn't be cleared, since an
// entry is compared before it's merged.
pub type Merger { slots: List<u32> = [] }

pub fn Merger.new() -> Merger { Merger {} }

// Makes one entry of those that have the same setup and runs. It may miss a few, which only costs
// time.
pub fn Merger.merge<n, r>(edit self, edit entries: List<Entry<n, r>>) {
  // Up to the ceiling, no line is lost, counted twice or given to another position.
  claim every setup: Setup<n> {
    every runs: [Run; r] {
      lines_to(setup, runs, entries) == lines_to(setup, runs, old entries)
    }
  }

  bits = u64(entries.size).bit_width() + 2
  @slots.grow_to(1 << bits, 0)

  var kept = 0
  for index in 0..entries.size {
    invariant 0 <= kept <= index and entries[index..] == (old entries)[index..]
    invariant every setup: Setup<n> {
      every runs: [Run; r] {
        lines_to(setup, runs, entries[..kept]) == lines_to(setup, runs, (old entries)[..index])
      }
    }

    entry = copy entries[index]
    slot = Int(hash_of(entry) >> (64 - bits))
    earlier = @slots[slot]
    if earlier < kept and entries[earlier].is_at(entry.setup, entry.runs) {
      entries[earlier].lines.add(entry.lines)
    } else {
      @slots[slot] = u32(kept)
      entries[kept] = entry
      kept += 1
    }
  }

  entries.truncate(kept)
}

spec fn lines_to<n, r>(setup: Setup<n>, runs: [Run; r], entries: [Entry<n, r>]) -> Int {
  min(
    entries.sum(entry => if entry.setup == setup and entry.runs == runs {
      entry.lines.count
    } else {
      0
    }),
    ceiling,
  )
}

inline fn hash_of<n, r>(entry: Entry<n, r>) -> u64 {
  var hash = entry.setup.hash()
  for run in entry.runs {
    hash = mixed(hash, Places<2> { words: [run.at, u64(run.walks)] })
  }

  hash
}

// Entries that are sorted into groups by the pieces of the side that has just moved. Those stay
// where they are during the other side's walk, so only entries of one group can walk to the same
// position. A group's moves can then be merged by themselves, in a core's own cache.
pub type Shard<n, r> { entries: List<Entry<n, r>>, starts: List<u32> }

pub fn Shard.of(entries: [Entry<n, r>], moved: Side, groups: Size) -> Shard<n, r> {
  require groups > 0

  // Each entry is in just one group.
  claim result.starts.size == groups + 1
  claim every group in 0..groups {
    result.group(group) == members(entries, moved, groups, group)
  }

  var starts = group_ends(entries, moved, groups), sorted = copy entries
  for left, entry in reverse entries {
    invariant starts.size == groups + 1
      and sorted.size == entries.size
      and starts[groups] == entries.size
    invariant every g in 0..groups {
      starts[g]
        == count_before(entries, moved, groups, g) + members(entries[..left], moved, groups, g).size
    }

    invariant every g in 0..groups {
      every k, member in members(entries[left..], moved, groups, g) {
        sorted.get(starts[g] + k) == member
      }
    }

    group = group_of(entry, moved, groups)
    prove every g in 0..groups {
      members(entries[..left], moved, groups, g).size
          + members(entries[left..], moved, groups, g).size
        == members(entries, moved, groups, g).size
    }

    prove every g in 0..groups {
      members(entries[left..], moved, groups, g)
        == (if g == group { [entry] } else { [] }) + members(entries[left + 1..], moved, groups, g)
    }

    starts[group] -= 1
    sorted[starts[group]] = entry
  }

  Shard { entries: sorted, starts }
}

// Where each group ends once the entries are sorted, and then their number.
inline fn group_ends<n, r>(entries: [Entry<n, r>], moved: Side, groups: Size) -> List<u32> {
  claim result.size == groups + 1
  claim every g in 0..=groups { result[g] == count_before(entries, moved, groups, g + 1) }

  var ends = List<u32>.filled(groups + 1, 0)
  for done, entry in entries {
    invariant every g in 0..=groups { ends[g] == members(entries[..done], moved, groups, g).size }

    ends[group_of(entry, moved, groups)] += 1
  }

  for group in 0..groups {
    invariant every g in 0..=groups {
      ends[g]
        == if g <= group {
          count_before(entries, moved, groups, g + 1)
        } else {
          members(entries, moved, groups, g).size
        }
    }

    ends[group + 1] += ends[group]
  }

  ends
}

inline fn group_of<n, r>(entry: Entry<n, r>, moved: Side, groups: Size) -> Int {
  claim 0 <= result < max(groups, 1)

  Int(mixed(0, entry.setup.of_side(moved)).mul_high(u64(groups)))
}

spec fn members<n, r>(
  entries: [Entry<n, r>],
  moved: Side,
  groups: Size,
  group: Int,
) -> [Entry<n, r>] {
  entries.filter(entry => group_of(entry, moved, groups) == group)
}

spec fn count_before<n, r>(entries: [Entry<n, r>], moved: Side, groups: Size, group: Int) -> Int {
  entries.count(entry => group_of(entry, moved, groups) < group)
}

proof fn groups_lie_in_order<n, r>(
  entries: [Entry<n, r>],
  moved: Side,
  groups: Size,
  a: Int,
  b: Int,
) {
  about count_before(entries, moved, groups, a), count_before(entries, moved, groups, b)
  spec end = count_before(entries, moved, groups, a) + members(entries, moved, groups, a).size
  claim if a < b { end <= count_before(entries, moved, groups, b) }
  claim if a + 1 == b { end == count_before(entries, moved, groups, b) }

  if entries.size > 0 {
    groups_lie_in_order(entries[..entries.size - 1], moved, groups, a, b)
  }
}

pub fn Shard.group(self, group: Int) -> [Entry<n, r>] {
  @entries[@starts[group]..@starts[group + 1]]
}
