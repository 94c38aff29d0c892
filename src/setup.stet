// Where the pieces stand, as sets of places.
import ./board { Side }
import ./places { Place, Places, max_words, mixed }

// A kind of piece, numbered from 0 within its variant.
pub type Tag = u8

// Plane k has the pieces whose tag has bit k. Five planes are enough for every letter, and a
// smaller board has fewer, so that the usual position takes just three words.
pub data Setup<n> { sides: [Places<n>; 2], planes: [Places<n>; min(2 * n - 1, 5)] }

pub fn has_room<n>(places: Size, kinds: Size) -> Bool {
  places <= 64 * n and kinds <= 1 << min(2 * n - 1, 5)
}

pub inline fn Setup.empty() -> Setup<n> {
  Setup { sides: [Places<n>.empty(); 2], planes: [Places<n>.empty(); min(2 * n - 1, 5)] }
}

pub inline fn Setup.of_words(white: u64, black: u64, plane: u64) -> Setup<n> {
  require n == 1

  Setup {
    sides: [Places { words: [white; n] }, Places { words: [black; n] }],
    planes: [Places { words: [plane; n] }; min(2 * n - 1, 5)],
  }
}

// There has to be room for the setup's places and kinds.
pub fn narrowed<n>(wide: Setup<max_words>) -> Setup<n> {
  var setup = Setup<n>.empty()
  for k in 0..2 { setup.sides[k] = places.narrowed<n>(wide.sides[k]) }
  for k in 0..setup.planes.size { setup.planes[k] = places.narrowed<n>(wide.planes[k]) }
  setup
}

pub inline fn Setup.of_side(self, side: Side) -> Places<n> { @sides[Int(side)] }
pub inline fn Setup.occupied(self) -> Places<n> { @sides[0].either(@sides[1]) }

pub inline fn Setup.of_kind(self, side: Side, tag: Tag) -> Places<n> {
  claim every at: Place {
    result.holds(at) == (@of_side(side).holds(at) and @has_tag(at, tag))
  }

  var pieces = @of_side(side)
  for k, plane in @planes {
    pieces = if has_bit(tag, k) { pieces.both(plane) } else { pieces.without(plane) }
  }

  pieces
}

pub inline fn has_bit(tag: Tag, k: Int) -> Bool { ((tag >> k) & 1) == 1 }

pub inline fn Setup.side_at(self, at: Place) -> Side? {
  if @sides[0].has(at) { :white } else if @sides[1].has(at) { :black } else { none }
}

pub inline fn Setup.tag_at(self, at: Place) -> Tag {
  var tag: Tag = 0
  for k, plane in @planes { tag |= u8(plane.has(at)) << k }
  tag
}

pub inline fn Setup.hash(self) -> u64 {
  var hash = mixed(mixed(0, @sides[0]), @sides[1])
  for plane in @planes { hash = mixed(hash, plane) }
  hash
}

// The place has to be empty.
pub inline fn Setup.put(edit self, at: Place, side: Side, tag: Tag) {
  require at < 64 * n
  claim @of_side(side).holds(at) and every other: Place { other == at or @agrees(old self, other) }

  for k in 0..2 { @sides[k].add_if(at, k == Int(side)) }
  for k in 0..@planes.size { @planes[k].add_if(at, has_bit(tag, k)) }
}

pub inline fn Setup.clear(edit self, at: Place) {
  require at < 64 * n
  claim @is_clear(at) and every other: Place { other == at or @agrees(old self, other) }

  for edit side in @sides { side.remove(at) }
  for edit plane in @planes { plane.remove(at) }
}

pub spec fn Setup.is_clear(self, at: Place) -> Bool {
  (every side in @sides { not side.holds(at) }) and every plane in @planes { not plane.holds(at) }
}

pub spec fn Setup.agrees(self, other: Setup<n>, at: Place) -> Bool {
  (every k in 0..2 { @sides[k].holds(at) == other.sides[k].holds(at) })
    and every k in 0..@planes.size { @planes[k].holds(at) == other.planes[k].holds(at) }
}

pub spec fn Setup.has_tag(self, at: Place, tag: Tag) -> Bool {
  every k in 0..@planes.size { @planes[k].holds(at) == has_bit(tag, k) }
}

pub proof fn has_one_tag<n>(setup: Setup<n>, at: Place, a: Tag, b: Tag) {
  about setup.has_tag(at, a), setup.has_tag(at, b)
  claim if setup.has_tag(at, a) and setup.has_tag(at, b) and max(a, b) < 1 << setup.planes.size {
    a == b
  }
}
