// A number of lines of play. A few pieces soon have more than any word holds, so it stops growing
// at a ceiling. Those lines may yet die out, and a count that ends below the ceiling is exact.

pub const ceiling = u64.max_value()

pub type Lines { pub readonly count: u64 }

pub inline fn Lines.of(count: u64) -> Lines { Lines { count } }

pub inline fn Lines.add(edit self, more: Lines) {
  claim @count == min(old @count + more.count, ceiling)

  @count = @count.saturating_add(more.count)
}

// The lines after one more turn, in which each has so many moves.
pub inline fn Lines.times(self, moves: u64) -> Lines {
  claim result.count == min(@count * moves, ceiling)

  Lines.of(@count.saturating_mul(moves))
}
