// Sets of squares, with one bit for each.
part proofs/places

import masks

// The index of a square's bit. layout.stet says which square that is.
pub type Place = u16

// The largest board has 26 * 26 places.
pub const max_words = 11

// A set of the places below 64 * n.
pub data Places<n> { words: [u64; n] }

// A set that fits any board. Code for a smaller board reads only its first words.
pub type Mask = Places<max_words>

pub inline fn Places.empty() -> Places<n> { Places { words: [0; n] } }

pub inline fn narrowed<n>(mask: Mask) -> Places<n> {
  claim every at: Place { result.holds(at) == (at < 64 * n and mask.holds(at)) }

  if n == 1 { return Places { words: [mask.words[0]; n] } }
  var places = Places<n>.empty()
  for k in 0..n { places.words[k] = mask.words[k] }
  places
}

// A constant index lets a set of one word stay in a register.
inline fn word_of<n>(at: Place) -> Int {
  if n == 1 { 0 } else { at >> 6 }
}

inline fn bit_of(at: Place) -> u64 { u64(1) << (at & 63) }

pub spec fn Places.holds(self, at: Place) -> Bool {
  at < 64 * n and (@words[word_of<n>(at)] & bit_of(at)) != 0
}

pub inline fn Places.has(self, at: Place) -> Bool { (@words[word_of<n>(at)] & bit_of(at)) != 0 }

pub inline fn Places.add(edit self, at: Place) {
  claim if at < 64 * n {
    every other: Place { @holds(other) == (other == at or (old self).holds(other)) }
  }

  @change(at, word => word | bit_of(at))
}

pub inline fn Places.remove(edit self, at: Place) {
  claim if at < 64 * n {
    every other: Place { @holds(other) == (other != at and (old self).holds(other)) }
  }

  @change(at, word => word & ~bit_of(at))
}

// The same as `narrowed<n>(mask).has(at)`, without the copy.
pub inline fn mask_has<n>(mask: Mask, at: Place) -> Bool {
  (mask.words[word_of<n>(at)] & bit_of(at)) != 0
}

pub inline fn Places.add_if(edit self, at: Place, is_added: Bool) {
  claim if at < 64 * n {
    every other: Place {
      @holds(other) == ((is_added and other == at) or (old self).holds(other))
    }
  }

  @change(at, word => word | (u64(is_added) << (at & 63)))
}

inline fn Places.change(edit self, at: Place, changed: fn(u64) -> u64) {
  if n == 1 { @words = [changed(@words[0]); n] } else { @words[at >> 6] = changed(@words[at >> 6]) }
}

pub inline fn Places.both(self, other: Places<n>) -> Places<n> {
  claim every at: Place { result.holds(at) == (@holds(at) and other.holds(at)) }

  @zip(other, (a, b) => a & b)
}

pub inline fn Places.either(self, other: Places<n>) -> Places<n> {
  claim every at: Place { result.holds(at) == (@holds(at) or other.holds(at)) }

  @zip(other, (a, b) => a | b)
}

pub inline fn Places.without(self, other: Places<n>) -> Places<n> {
  claim every at: Place { result.holds(at) == (@holds(at) and not other.holds(at)) }

  @zip(other, (a, b) => a & ~b)
}

pub inline fn Places.inside(self, mask: Mask) -> Places<n> { @both(narrowed<n>(mask)) }

inline fn Places.zip(self, other: Places<n>, join: fn(u64, u64) -> u64) -> Places<n> {
  if n == 1 {
    return Places { words: [join(@words[0], other.words[0]); n] }
  }

  var joined = Places<n>.empty()
  for k in 0..n { joined.words[k] = join(@words[k], other.words[k]) }
  joined
}

pub inline fn Places.is_empty(self) -> Bool {
  claim if result {
    every at: Place { not @holds(at) }
  }

  var any: u64 = 0
  for k in 0..n { any |= @words[k] }

  any == 0
}

// Adds an offset to each place. One that leaves the set's range may come in at the other end, so
// the set has to be masked before or after.
pub inline fn Places.shifted(self, offset: Int) -> Places<n> {
  claim every from in 0..64 * n { result.has_moved(self, from, offset) }

  if n == 1 {
    return Places { words: [@words[0].rotate_left(offset & 63); n] }
  }

  if n == 2 and -64 < offset < 64 {
    // Both words are rotated, and then trade the bits that went round.
    (low, high) = (@words[0].rotate_left(offset & 63), @words[1].rotate_left(offset & 63))
    went_round = ~(u64.max_value() <<% (offset & 63)) ^ u64.wrap(offset >> 63)
    traded = (low ^ high) & went_round
    var both = Places<n>.empty()
    (both.words[0], both.words[1]) = (low ^ traded, high ^ traded)
    prove every from in max(0, -offset)..min(128, 128 - offset) {
      both.has_moved(self, from, offset)
    } by {
      rotation_moves_bit(@words[from / 64], offset, from % 64, (from + offset) % 64)
      trade_picks_bit(low, high, went_round, (from + offset) % 64)
    }

    return both
  }

  var padded = [u64(0); 3 * n + 1], moved = Places<n>.empty()
  padded[n + 1..][..n].copy_from(@words)
  (window, part) = (padded[n - (offset >> 6)..][..n + 1], offset & 63)
  for k in 0..n {
    moved.words[k] = (window[k + 1] <<% part) | (window[k] >> 1 >> (63 - part))
  }

  prove every from in max(0, -offset)..min(64 * n, 64 * n - offset) {
    moved.has_moved(self, from, offset)
  } by {
    holds_is_bit(self, from)
    join_moves_bit(
      window[(from + offset) / 64],
      window[(from + offset) / 64 + 1],
      part,
      (from + offset) % 64,
    )
  }

  moved
}

pub spec fn Places.has_moved(self, before: Places<n>, from: Int, offset: Int) -> Bool {
  if not (0 <= from < 64 * n and 0 <= from + offset < 64 * n) { return true }
  @holds(u16(from + offset)) == before.holds(u16(from))
}

// Removes a place if it's wanted and there, and says whether it did.
pub inline fn Places.take_if(edit self, at: Place, is_wanted: Bool) -> Bool {
  require at < 64 * n
  claim result == (is_wanted and (old self).holds(at))
  claim every other: Place {
    @holds(other) == ((old self).holds(other) and not (result and other == at))
  }

  is_taken = is_wanted & @has(at)
  @change(at, word => word & ~(u64(is_wanted) << (at & 63)))
  is_taken
}

// Removes the lowest place.
pub inline fn Places.pop_first(edit self) -> Place? {
  claim if result is some(first) { (old self).holds(first) and @words.sum() < old @words.sum() }
  claim every at: Place { @holds(at) == ((old self).holds(at) and result != at) }

  for k in 0..n {
    if @words[k] != 0 { return @pop_from_word(k) }
  }

  none
}

// Removes the lowest place of one word, which mustn't be empty.
pub inline fn Places.pop_from_word(edit self, k: Size) -> Place {
  require k < n, @words[k] != 0
  claim (old self).holds(result) and @words.sum() < old @words.sum()
  claim every at: Place { @holds(at) == ((old self).holds(at) and result != at) }

  word = @words[k]
  @change(u16(64 * k), _ => masks.clear_first_set_bit(word))
  u16(64 * k + masks.first_set_bit(word))
}

// Mixes a set into a hash. The high bits are the best.
pub inline fn mixed<n>(seed: u64, places: Places<n>) -> u64 {
  var hash = seed
  for word in places.words {
    hash = (hash.rotate_left(29) ^ word) *% 0x9e37_79b9_7f4a_7c15
  }

  hash
}

// Visits the places from the lowest up.
pub inline fn Places.for_each(self, visit: fn(Place)) {
  if n == 1 { return for_each_bit(@words[0], bit => visit(u16(bit))) }
  for k in 0..n { for_each_bit(@words[k], bit => visit(u16(64 * k + bit))) }
}

pub inline fn for_each_bit(word: u64, visit: fn(Int)) {
  var left = word
  while left != 0 {
    visit(masks.first_set_bit(left))
    left = masks.clear_first_set_bit(left)
  }
}
