// Steps in one direction, for one piece or for a whole set of them.
import ./board { Direction }
import ./places { Mask, Place, Places, mask_has }

// A step goes somewhere, and no farther than the largest board.
pub type Offset = Int where -26 * 26 < it < 26 * 26 and it != 0

// A direction as White sees it. `sources` has the squares from which it leads to another. On a
// board of one word, `line` has every place that's a whole number of steps from the end that they
// go away from.
pub type Heading {
  pub readonly offset: Offset,
  line: u64,
  pub readonly sources: Mask,
  pub readonly direction: Direction,
}

pub fn Heading.new(direction: Direction, offset: Offset, sources: Mask) -> Heading {
  var line: u64 = 0
  for at in 0..64 by offset.abs() { line |= u64(1) << at }
  Heading { offset, line: if offset < 0 { line.reverse_bits() } else { line }, sources, direction }
}

// The squares that are one step on from these.
pub inline fn Heading.advance<n>(self, from: Places<n>) -> Places<n> {
  from.inside(@sources).shifted(@offset)
}

// The squares from which one step reaches these.
pub inline fn Heading.before<n>(self, to: Places<n>) -> Places<n> {
  to.shifted(-@offset).inside(@sources)
}

// The last square of a slide from a place, which is that place if the way is blocked.
pub inline fn Heading.end_of_slide<n>(self, from: Place, empty: Places<n>) -> Place {
  if n > 1 {
    var at = from
    while mask_has<n>(@sources, at) and empty.has(u16(at + @offset)) {
      decreases @room_ahead(at)

      at = u16(at + @offset)
    }

    return at
  }

  blocked = ~@before(empty).words[0]
  up = ((blocked >> (from & 63)) & @line).trailing_zeros()
  down = ((blocked <<% (63 - (from & 63))) & @line).leading_zeros()
  u16(if @offset > 0 { from + up } else { from - down })
}

// Whether the next square has prey, with an empty square behind it if there has to be room.
pub inline fn Heading.meets<n>(
  self,
  at: Place,
  prey: Places<n>,
  empty: Places<n>,
  needs_room: Bool,
) -> Bool {
  if n == 1 { return @strikers(prey, empty, needs_room).has(at) }
  if not mask_has<n>(@sources, at) { return false }
  next = u16(at + @offset)
  prey.has(next)
    and (not needs_room or (mask_has<n>(@sources, next) and empty.has(u16(next + @offset))))
}

// All the squares for which `meets` is true.
pub inline fn Heading.strikers<n>(
  self,
  prey: Places<n>,
  empty: Places<n>,
  needs_room: Bool,
) -> Places<n> {
  @before(if needs_room { prey.both(@before(empty)) } else { prey })
}

// On a narrow board, two directions can have one offset, but not from the same square.
pub fn Heading.may_meet(self, other: Heading) -> Bool {
  claim result or @leads_apart(other)

  @offset == other.offset and not @sources.both(other.sources).is_empty()
}

pub spec fn Heading.leads_apart(self, other: Heading) -> Bool {
  @offset != other.offset
    or every at: Place { not (@sources.holds(at) and other.sources.holds(at)) }
}

pub spec fn Heading.leads(self, from: Place, to: Place) -> Bool {
  @sources.holds(from) and to == from + @offset
}

// Each step from a place makes this smaller.
pub spec fn Heading.room_ahead(self, at: Place) -> Int {
  if @offset > 0 { 0xffff - Int(at) } else { at }
}
