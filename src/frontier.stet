// The positions that are some number of turns away, with the lines of play that reach each.
import ./board { Side }
import ./places { Places }
import ./setup { Setup }

pub data Entry<n> { setup: Setup<n>, lines: Int }

// A slot holds the index of the latest entry with its hash. The slots needn't be cleared, since an
// entry is compared before it's merged.
pub type Merger { slots: List<u32> = [] }

pub fn Merger.new() -> Merger { Merger {} }

// Makes one entry of those that have the same setup. It may miss a few, which only costs time.
pub fn Merger.merge<n>(edit self, edit entries: List<Entry<n>>) {
  bits = u64(entries.size).bit_width() + 2
  @slots.grow_to(1 << bits, 0)

  var kept = 0
  for index in 0..entries.size {
    entry = copy entries[index]
    slot = Int(hash_of(entry.setup) >> (64 - bits))
    earlier = @slots[slot]
    if earlier < kept and entries[earlier].setup == entry.setup {
      entries[earlier].lines += entry.lines
    } else {
      @slots[slot] = u32(kept)
      entries[kept] = entry
      kept += 1
    }
  }

  entries.truncate(kept)
}

inline fn hash_of<n>(setup: Setup<n>) -> u64 {
  var hash = mixed(mixed(0, setup.sides[0]), setup.sides[1])
  for plane in setup.planes { hash = mixed(hash, plane) }
  hash
}

// The high bits are the best.
inline fn mixed<n>(seed: u64, places: Places<n>) -> u64 {
  var hash = seed
  for word in places.words {
    hash = (hash.rotate_left(29) ^ word) *% 0x9e37_79b9_7f4a_7c15
  }

  hash
}

// Entries that are sorted into groups by the pieces of the side that has just moved. Those stay
// where they are during the other side's walk, so only entries of one group can walk to the same
// position. A group's moves can then be merged by themselves, in a core's own cache.
pub type Shard<n> { entries: List<Entry<n>>, starts: List<u32> }

pub fn Shard.of(entries: [Entry<n>], moved: Side, groups: Size) -> Shard<n> {
  var starts = List<u32>.filled(groups + 1, 0)
  for entry in entries { starts[group_of(entry, moved, groups)] += 1 }
  for group in 0..groups { starts[group + 1] += starts[group] }

  var sorted = copy entries
  for entry in reverse entries {
    group = group_of(entry, moved, groups)
    starts[group] -= 1
    sorted[starts[group]] = entry
  }

  Shard { entries: sorted, starts }
}

inline fn group_of<n>(entry: Entry<n>, moved: Side, groups: Size) -> Int {
  Int(mixed(0, entry.setup.of_side(moved)).mul_high(u64(groups)))
}

pub fn Shard.count(self) -> Size { @entries.size }

pub fn Shard.group(self, group: Int) -> [Entry<n>] { @entries[@starts[group]..@starts[group + 1]] }
