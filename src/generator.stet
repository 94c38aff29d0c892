// Runs the machine for each piece of the side to move, and keeps what the variant's priorities
// allow.
import ./board { Side }
import ./bytecode { Code }
import ./grid { Grid }
import ./machine { Machine, Mover, Route, jumps_at }
import ./move_list { ListedMove, MoveList }
import ./places { Place, Places, for_each_bit, narrowed }
import ./ranking { Ranking }
import ./setup { Setup, Tag }
import ./strides { Stride }
import ./verifier { Purpose }

pub type Generator<n> {
  pub setup: Setup<n>,
  pub turn: Side,
  grid: Grid<n>,
  machine: Machine = Machine.new(),
  ranking: Ranking = Ranking.new(),
}

// The pieces have to be of the code's kinds, and on its squares. Every call takes the same code.
pub fn Generator.new(setup: Setup<n>, turn: Side) -> Generator<n> {
  Generator { setup, turn, grid: Grid<n>.new() }
}

// The setup after a move that was listed for this one.
pub inline fn Generator.after(self, list: MoveList, move: ListedMove) -> Setup<n> {
  var next = @setup
  next.clear(move.from)
  for victim in list.victims_of(move) { next.clear(victim) }
  next.put(move.to, @turn, move.becomes)
  next
}

pub fn Generator.make(edit self, list: MoveList, move: ListedMove) {
  @setup = @after(list, move)
  @turn = @turn.opponent()
}

// Replaces the list's moves with the legal ones.
pub simd fn Generator.generate(edit self, code: Code, edit list: MoveList) {
  claim @setup == old @setup and @turn == old @turn

  list.clear()
  @set_up_grid(code)
  for tag in code.army {
    movers = @setup.of_kind(@turn, tag)
    if movers.is_empty() { continue }
    hopeful = @openings(code, tag)
    movers.both(hopeful).for_each(at => {
      mover = Mover { at, side: @turn, tag }
      if not @add_single_jumps(code, mover, hopeful, edit list) {
        @add_captures(code, mover, edit list)
      }
    })
  }

  if code.must_capture and not list.moves.is_empty() { return }
  for tag in code.army {
    movers = @setup.of_kind(@turn, tag)
    if movers.is_empty() { continue }
    match code.pieces[tag].strides {
      some(steps) if code.pieces[tag].only_steps => @add_steps(code, movers, tag, steps, edit list)
      some(strides) => movers.for_each(at => @add_strides(code, at, tag, strides, edit list))
      none => movers.for_each(at => @add_walks(code, Mover { at, side: @turn, tag }, edit list))
    }
  }
}

inline fn Generator.set_up_grid(edit self, code: Code) {
  empty = narrowed<n>(code.layout.playable).without(@setup.occupied())
  @grid.set_up(empty, @setup.of_side(@turn.opponent()))
}

// The squares from which a kind of piece might begin a capture. One that flies is left to the
// machine.
inline fn Generator.openings(self, code: Code, tag: Tag) -> Places<n> {
  anywhere = narrowed<n>(code.layout.playable)
  var hopeful = Places<n>.empty()
  for strike in code.pieces[tag].openings else return anywhere {
    if strike.flies { return anywhere }
    for bearing in code.fan(strike.fan) {
      heading = code.heading(bearing, @turn)
      hopeful = hopeful.either(heading.strikers(@grid.prey, @grid.empty, strike.needs_room))
    }
  }

  hopeful
}

// If a chain can't go on from any of its first landings, the screen has left the machine nothing to
// explore. Returns false, having listed nothing, unless that's so.
inline fn Generator.add_single_jumps(
  edit self,
  code: Code,
  mover: Mover,
  hopeful: Places<n>,
  edit list: MoveList,
) -> Bool {
  chain = code.pieces[mover.tag].chain else return false
  fan = code.fan(chain.fan)
  open = jumps_at(code, fan, mover.side, mover.at, @grid)
  unsure = hopeful.either(narrowed<n>(chain.zones[Int(mover.side)]))
  var is_plain = true
  for_each_bit(open, index => {
    offset = code.heading(fan[index], mover.side).offset
    is_plain &= not unsure.has(u16(mover.at + 2 * offset))
    if chain.victim is some(tag) { is_plain &= @setup.tag_at(u16(mover.at + offset)) == tag }
  })

  if not is_plain { return false }
  for_each_bit(open, index => {
    offset = code.heading(fan[index], mover.side).offset
    victims = [u16(mover.at + offset)]
    route = Route.single_jump(victims, u16(mover.at + 2 * offset), mover.tag)
    @ranking.add(code, @setup, mover, route, edit list)
  })

  true
}

// All the pieces take a single step at once, which leaves the machine nothing to do.
inline fn Generator.add_steps(
  self,
  code: Code,
  movers: Places<n>,
  tag: Tag,
  steps: [Stride],
  edit list: MoveList,
) {
  // On a large board, most bands have no piece that can move.
  var free = movers
  if n > 2 {
    free = Places<n>.empty()
    for step in steps {
      free = free.either(movers.both(code.heading(step.bearing, @turn).before(@grid.empty)))
    }
  }

  for band in code.bands {
    in_band = free.inside(band)
    if in_band.is_empty() { continue }
    for step in steps {
      heading = code.heading(step.bearing, @turn)
      heading.advance(in_band).both(@grid.empty).for_each(to => {
        list.add_step(u16(to - heading.offset), to, code.promoted(tag, @turn, to))
      })
    }
  }
}

inline fn Generator.add_strides(
  self,
  code: Code,
  from: Place,
  tag: Tag,
  strides: [Stride],
  edit list: MoveList,
) {
  for Stride { bearing, gait } in strides {
    heading = code.heading(bearing, @turn)
    if gait is :slide {
      end = heading.end_of_slide(from, @grid.empty)
      var to = from
      while to != end {
        to = u16(to + heading.offset)
        list.add_step(from, to, code.promoted(tag, @turn, to))
      }
    } else {
      ahead = match gait {
        :vault_friend => @setup.of_side(@turn)
        :vault_enemy => @grid.prey
        else => @grid.empty
      }

      is_free = heading.meets(from, ahead, @grid.empty, needs_room: gait.is_vault())
      to = u16(from + Int(is_free) * (1 + Int(gait.is_vault())) * heading.offset)
      list.add_step_if(is_free, from, to, code.promoted(tag, @turn, to))
    }
  }
}

simd fn Generator.add_captures(edit self, code: Code, mover: Mover, edit list: MoveList) {
  for entry in code.pieces[mover.tag].captures {
    @machine.run(code, @setup, edit @grid, entry, mover, route => {
      @ranking.add(code, @setup, mover, route, edit list)
    })
  }
}

fn Generator.add_walks(edit self, code: Code, mover: Mover, edit list: MoveList) {
  @add_routes(code, mover, :walk, edit list, _ => true)
}

// Replaces the list's moves with some of one piece's routes, whatever the priorities say of them.
// The piece has to be of the side to move.
pub fn Generator.routes_where(
  edit self,
  code: Code,
  start: Place,
  purpose: Purpose,
  is_lenient: Bool,
  edit list: MoveList,
  is_wanted: fn(Route) -> Bool,
) {
  claim @setup == old @setup and @turn == old @turn

  list.clear()
  @set_up_grid(code)
  mover = Mover { at: start, side: @turn, tag: @setup.tag_at(start) }
  @machine.is_lenient = is_lenient
  @add_routes(code, mover, purpose, edit list, is_wanted)
  @machine.is_lenient = false
}

fn Generator.add_routes(
  edit self,
  code: Code,
  mover: Mover,
  purpose: Purpose,
  edit list: MoveList,
  is_wanted: fn(Route) -> Bool,
) {
  for entry in code.pieces[mover.tag].entries(purpose) {
    @machine.run(code, @setup, edit @grid, entry, mover, route => {
      if is_wanted(route) {
        list.add(mover.at, route, code.promoted(route.tag, mover.side, route.to))
      }
    })
  }
}
