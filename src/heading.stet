// Steps in one direction, for one piece or for a whole set of them.
part proofs/heading

import ./board { Direction }
import ./places { Mask, Place, Places, mask_has }

// A step goes somewhere, and no farther than the largest board.
pub type Offset = Int where -26 * 26 < it < 26 * 26 and it != 0

// A direction as White sees it. `sources` has the squares from which it leads to another. On a
// board of one word, `line` has every place that's a whole number of steps from the end that they
// go away from.
pub type Heading {
  pub readonly offset: Offset,
  line: u64,
  pub readonly sources: Mask,
  pub readonly direction: Direction,
} where is_line(line, offset)

fn is_line(line: u64, offset: Offset) -> Bool {
  if offset.abs() >= 64 {
    return line == if offset > 0 { 1 } else { 1 << 63 }
  }

  line == if offset > 0 { (line <<% offset) | 1 } else { (line >> -offset) | (1 << 63) }
}

pub fn Heading.new(direction: Direction, offset: Offset, sources: Mask) -> Heading {
  var line: u64 = 0
  for at in 0..64 by offset.abs() { line |= u64(1) << at }
  Heading { offset, line: if offset < 0 { line.reverse_bits() } else { line }, sources, direction }
}

// The squares from which one step reaches these.
pub inline fn Heading.before<n>(self, to: Places<n>) -> Places<n> {
  claim if @fits<n>() {
    every at: Place { result.holds(at) == @enters(at, to) }
  }

  to.shifted(-@offset).inside(@sources)
}

// The last square of a slide from a place, which is that place if the way is blocked.
pub inline fn Heading.end_of_slide<n>(self, from: Place, empty: Places<n>) -> Place {
  claim if @fits<n>() and from < 64 * n { result == @slides_to(from, empty) }

  if n > 1 {
    var at = from
    while mask_has<n>(@sources, at) and empty.has(u16(at + @offset)) {
      invariant if @fits<n>() and from < 64 * n {
        at < 64 * n and @slides_to(at, empty) == @slides_to(from, empty)
      }

      decreases @room_ahead(at)

      at = u16(at + @offset)
    }

    return at
  }

  blocked = ~@before(empty).words[0]
  proof if @fits<n>() and from < 64 { zeros_reach_the_end(self, empty, blocked, from) }
  up = ((blocked >> (from & 63)) & @line).trailing_zeros()
  down = ((blocked <<% (63 - (from & 63))) & @line).leading_zeros()
  u16(if @offset > 0 { from + up } else { from - down })
}

// Whether the next square has prey, with an empty square behind it if there has to be room.
pub inline fn Heading.meets<n>(
  self,
  at: Place,
  prey: Places<n>,
  empty: Places<n>,
  needs_room: Bool,
) -> Bool {
  claim if @fits<n>() and at < 64 * n { result == @strikes(at, prey, empty, needs_room) }

  if n == 1 { return @strikers(prey, empty, needs_room).has(at) }
  if not mask_has<n>(@sources, at) { return false }
  next = u16(at + @offset)
  prey.has(next)
    and (not needs_room or (mask_has<n>(@sources, next) and empty.has(u16(next + @offset))))
}

// All the squares for which `meets` is true.
pub inline fn Heading.strikers<n>(
  self,
  prey: Places<n>,
  empty: Places<n>,
  needs_room: Bool,
) -> Places<n> {
  claim if @fits<n>() {
    every at: Place { result.holds(at) == @strikes(at, prey, empty, needs_room) }
  }

  @before(if needs_room { prey.both(@before(empty)) } else { prey })
}

// On a narrow board, two directions can have one offset, but not from the same square.
pub fn Heading.may_meet(self, other: Heading) -> Bool {
  claim result or @leads_apart(other)

  @offset == other.offset and not @sources.both(other.sources).is_empty()
}

pub spec fn Heading.leads_apart(self, other: Heading) -> Bool {
  @offset != other.offset
    or every at: Place { not (@sources.holds(at) and other.sources.holds(at)) }
}

pub spec fn Heading.leads(self, from: Place, to: Place) -> Bool {
  @sources.holds(from) and to == from + @offset
}

// Each step from a place makes this smaller.
pub spec fn Heading.room_ahead(self, at: Place) -> Int {
  if @offset > 0 { 0xffff - Int(at) } else { at }
}

// Whether every step begins and ends within n words.
spec fn Heading.fits<n>(self) -> Bool {
  every at: Place {
    if @sources.holds(at) { at < 64 * n and 0 <= at + @offset < 64 * n }
  }
}

// Whether the machine's step from a place would reach one of these.
spec fn Heading.enters<n>(self, from: Place, places: Places<n>) -> Bool {
  to = from + @offset
  @sources.holds(from) and 0 <= to < 64 * n and places.holds(u16(to))
}

spec fn Heading.strikes<n>(
  self,
  from: Place,
  prey: Places<n>,
  empty: Places<n>,
  needs_room: Bool,
) -> Bool {
  @enters(from, prey) and (not needs_room or @enters(u16(from + @offset), empty))
}

spec fn Heading.slides_to<n>(self, from: Place, empty: Places<n>) -> Int {
  decreases @room_ahead(from)

  if @enters(from, empty) { @slides_to(u16(from + @offset), empty) } else { from }
}
