// One word for each of several positions, which vector instructions work on side by side.
import ./heading { Heading }

pub const lanes = 16

// A bit for each lane.
pub type Lanes = u32

pub data Row { words: [u64; lanes] }

pub inline fn Row.of(word: u64) -> Row { Row { words: [word; lanes] } }

pub inline fn Row.map(self, change: fn(u64) -> u64) -> Row {
  var changed = Row.of(0)
  for lane in 0..lanes { changed.words[lane] = change(@words[lane]) }
  changed
}

pub inline fn Row.zip(self, other: Row, join: fn(u64, u64) -> u64) -> Row {
  var joined = Row.of(0)
  for lane in 0..lanes { joined.words[lane] = join(@words[lane], other.words[lane]) }
  joined
}

pub inline fn Row.both(self, other: Row) -> Row { @zip(other, (a, b) => a & b) }
pub inline fn Row.either(self, other: Row) -> Row { @zip(other, (a, b) => a | b) }
pub inline fn Row.without(self, other: Row) -> Row { @zip(other, (a, b) => a & ~b) }

// Empties the lanes in which the other row has anything.
pub inline fn Row.unless(self, other: Row) -> Row {
  @zip(other, (a, b) => if b == 0 { a } else { 0 })
}

// Adds an offset to each place. None of them may leave the board.
pub inline fn Row.shifted(self, offset: Int) -> Row { @map(word => word.rotate_left(offset & 63)) }

// The squares that are one step on from these.
pub inline fn Row.advance(self, heading: Heading) -> Row {
  @both(Row.of(heading.sources.words[0])).shifted(heading.offset)
}

// Adds the size of each lane's set to its count.
pub inline fn Row.plus_sizes(self, sets: Row) -> Row {
  @zip(sets, (count, set) => count + u64(set.count_ones()))
}

pub inline fn Row.used_lanes(self) -> Lanes {
  var used: Lanes = 0
  for lane in 0..lanes {
    used |= if @words[lane] != 0 { u32(1) << lane } else { 0 }
  }

  used
}

pub inline fn Row.is_empty(self) -> Bool { @used_lanes() == 0 }
