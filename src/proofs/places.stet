// What the ways of shifting a set do to each bit.
part of places

spec fn is_set(word: u64, bit: Int) -> Bool { 0 <= bit < 64 and (word & (u64(1) <<% bit)) != 0 }

proof fn rotation_moves_bit(word: u64, offset: Int, from: Int, to: Int) {
  require -64 < offset < 64, 0 <= from < 64, 0 <= to < 64
  require to == from + offset or to == from + offset - 64 or to == from + offset + 64
  claim is_set(word.rotate_left(offset & 63), to) == is_set(word, from) by bits
  claim is_set(~(u64.max_value() <<% (offset & 63)) ^ u64.wrap(offset >> 63), to)
    == (to != from + offset) by bits
}

proof fn trade_picks_bit(low: u64, high: u64, mask: u64, bit: Int) {
  require 0 <= bit < 64
  claim is_set(low ^ ((low ^ high) & mask), bit)
    == is_set(if is_set(mask, bit) { high } else { low }, bit) by bits
  claim is_set(high ^ ((low ^ high) & mask), bit)
    == is_set(if is_set(mask, bit) { low } else { high }, bit) by bits
}

proof fn join_moves_bit(low: u64, high: u64, part: Int, to: Int) {
  require 0 <= part < 64, 0 <= to < 64
  claim is_set((high <<% part) | (low >> 1 >> (63 - part)), to)
    == if to >= part { is_set(high, to - part) } else { is_set(low, to - part + 64) } by bits
}

proof fn holds_is_bit<n>(places: Places<n>, at: Int) {
  require 0 <= at < 64 * n
  claim places.holds(u16(at)) == is_set(places.words[at / 64], at % 64)
}
