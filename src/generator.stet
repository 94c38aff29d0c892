// Runs the machine for each piece of the side to move, and keeps what the variant's priorities
// allow.
import ./board { Side }
import ./bytecode { Code, seen_by }
import ./effect { Effect }
import ./grid { Grid }
import ./heading { Heading }
import ./machine { Machine, Mover, Route, Search, jumps_at }
import ./move_list { ListedMove, MoveList }
import ./places { Place, Places, for_each_bit, narrowed }
import ./ranking { Ranking }
import ./runs { Runs }
import ./setup { Setup, Tag, has_room }
import ./strides { Stride, lead_apart_for }
import ./verifier { Purpose }

pub type Generator<n> {
  pub setup: Setup<n>,
  pub turn: Side,
  pub runs: Runs,
  grid: Grid<n>,
  machine: Machine = Machine.new(),
  ranking: Ranking = Ranking.new(),
}

// The pieces have to be of the code's kinds, and on its squares. Every call takes the same code.
pub fn Generator.new(setup: Setup<n>, turn: Side, runs: Runs) -> Generator<n> {
  Generator { setup, turn, runs, grid: Grid<n>.new() }
}

// Empties the scratch space and keeps its memory, so that one call can't affect the next.
pub inline fn Generator.tidy(edit self) {
  claim identical(self, Generator.new(old @setup, old @turn, old @runs))

  @grid.set_up(Places<n>.empty(), Places<n>.empty())
  @machine.reset()
  @ranking.reset()
}

pub spec fn Generator.is_tidy(self) -> Bool { identical(self, Generator.new(@setup, @turn, @runs)) }

// The setup after a move that was listed for this one.
pub inline fn Generator.after(self, list: MoveList, move: ListedMove) -> Setup<n> {
  var next = @setup
  next.clear(move.from)
  victims = list.victims_of(move)
  for done, victim in victims {
    invariant every at: Place {
      if at == move.from or victims[..done].has(at) {
        next.is_clear(at)
      } else {
        next.agrees(@setup, at)
      }
    }

    next.clear(victim)
  }

  next.put(move.to, @turn, move.becomes)
  next
}

// The runs after such a move.
pub inline fn Generator.runs_after(self, code: Code, move: ListedMove) -> Runs {
  var next = @runs
  next[Int(@turn)] = @runs[Int(@turn)].after(code, @setup, @turn, move)
  next
}

// The place of the piece that the walk limit keeps from walking now.
pub inline fn Generator.held(self, code: Code) -> Place? {
  @runs[Int(@turn)].held(code, @setup, @turn)
}

pub fn Generator.make(edit self, code: Code, list: MoveList, move: ListedMove) {
  claim @follows(old self, list.effect_of(move))

  @runs = @runs_after(code, move)
  @setup = @after(list, move)
  @turn = @turn.opponent()
}

// Replaces the list's moves with the legal ones.
pub simd fn Generator.generate(edit self, code: Code, edit list: MoveList) {
  require has_room<n>(code.layout.size, code.pieces.size)
  claim @setup == old @setup and @turn == old @turn and @runs == old @runs
  claim list.has_no_repeats()
  claim @ranking.has_kept_best(list, code, @setup)

  // Where the largest capture is required, none that was found is larger than a listed one.
  claim if code.priorities.first() == :most_pieces {
    every i in 0..list.moves.size {
      every found in @ranking.found {
        if list.moves[i].is_capture { found.victims.size <= list.effect(i).victims.size }
      }
    }
  }

  // A player who must capture, and can, has no walk.
  claim if code.must_capture and not @ranking.found.is_empty() {
    every move in list.moves { move.is_capture }
  }

  // A piece at its walk limit has no walk.
  claim every move in list.moves { move.is_capture or @held(code) != move.from }

  list.clear()
  @ranking.forget_found()
  @set_up_grid(code)
  for done, tag in code.army {
    invariant list.has_no_repeats() and @ranking.has_kept_best(list, code, @setup)
    invariant every move in list.moves {
      move.is_capture
        and every k in done..code.army.size { not @setup.has_tag(move.from, code.army[k]) }
    }

    @add_captures_by(code, tag, edit list)
  }

  if code.must_capture and not list.moves.is_empty() { return }
  for done, tag in code.army {
    invariant every move in list.moves {
      move.is_capture
        or every k in done..code.army.size { not @setup.has_tag(move.from, code.army[k]) }
    }

    @add_walks_by(code, tag, edit list)
  }
}

inline fn Generator.add_captures_by(edit self, code: Code, tag: Tag, edit list: MoveList) {
  proved require list.has_no_repeats()
  proved require every move in list.moves { not @setup.has_tag(move.from, tag) }
  proved require @ranking.has_only_best(list, code, @setup)
  claim list.has_no_repeats() and @ranking.has_only_best(list, code, @setup)
  claim every move in list.moves {
    (old list.moves).has(move) or (move.is_capture and @setup.has_tag(move.from, tag))
  }

  movers = @setup.of_kind(@turn, tag)
  if movers.is_empty() { return }
  hopeful = @openings(code, tag)
  var waiting = movers.both(hopeful)
  while waiting.pop_first() is some(at) {
    decreases waiting.words.sum()
    invariant every place: Place {
      if waiting.holds(place) { movers.holds(place) }
    }

    invariant every move in list.moves {
      not waiting.holds(move.from)
        and ((old list.moves).has(move) or (move.is_capture and movers.holds(move.from)))
    }

    mover = Mover { at, side: @turn, tag }
    if not @add_single_jumps(code, mover, hopeful, edit list) {
      @add_captures(code, mover, edit list)
    }
  }
}

inline fn Generator.add_walks_by(edit self, code: Code, tag: Tag, edit list: MoveList) {
  proved require list.has_no_repeats()
  proved require every move in list.moves { move.is_capture or not @setup.has_tag(move.from, tag) }
  claim list.has_no_repeats() and list.adds_walks_to(old list)
  claim every i in old list.moves.size..list.moves.size {
    @setup.has_tag(list.moves[i].from, tag) and @held(code) != list.moves[i].from
  }

  var movers = @setup.of_kind(@turn, tag)
  if @held(code) is some(at) { movers.remove(at) }
  prove every at: Place {
    if movers.holds(at) { @setup.has_tag(at, tag) and @held(code) != at }
  }

  if movers.is_empty() { return }
  piece = code.pieces[tag]
  if piece.only_steps and piece.strides is some(steps) {
    return @add_steps(code, movers, tag, steps, edit list)
  }

  var waiting = copy movers
  while waiting.pop_first() is some(at) {
    decreases waiting.words.sum()
    invariant every place: Place {
      if waiting.holds(place) { movers.holds(place) }
    }

    invariant every move in list.moves { move.is_capture or not waiting.holds(move.from) }
    invariant every i in old list.moves.size..list.moves.size { movers.holds(list.moves[i].from) }

    match piece.strides {
      some(strides) => @add_strides(code, at, tag, strides, edit list)
      none => @add_walks(code, Mover { at, side: @turn, tag }, edit list)
    }
  }
}

inline fn Generator.set_up_grid(edit self, code: Code) {
  empty = narrowed<n>(code.layout.playable).without(@setup.occupied())
  @grid.set_up(empty, @setup.of_side(@turn.opponent()))
}

// The squares from which a kind of piece might begin a capture. One that flies is left to the
// machine.
inline fn Generator.openings(self, code: Code, tag: Tag) -> Places<n> {
  anywhere = narrowed<n>(code.layout.playable)
  var hopeful = Places<n>.empty()
  for strike in code.pieces[tag].openings else return anywhere {
    if strike.flies { return anywhere }
    for bearing in code.fan(strike.fan) {
      heading = code.heading(bearing, @turn)
      hopeful = hopeful.either(heading.strikers(@grid.prey, @grid.empty, strike.needs_room))
    }
  }

  hopeful
}

// If a chain can't go on from any of its first landings, the screen has left the machine nothing to
// explore. Returns false, having listed nothing, unless that's so.
inline fn Generator.add_single_jumps(
  edit self,
  code: Code,
  mover: Mover,
  hopeful: Places<n>,
  edit list: MoveList,
) -> Bool {
  proved require list.has_no_repeats() and not list.has_move_from(mover.at, true)
  proved require @ranking.has_only_best(list, code, @setup)
  claim list.has_no_repeats() and @ranking.has_only_best(list, code, @setup)
  claim every move in list.moves {
    (old list.moves).has(move) or (move.is_capture and move.from == mover.at)
  }

  claim result or list == old list

  chain = code.pieces[mover.tag].chain else return false
  fan = code.fan(chain.fan)
  open = jumps_at(code, fan, mover.side, mover.at, @grid)
  unsure = hopeful.either(narrowed<n>(chain.zones[Int(mover.side)]))
  var is_plain = true
  for_each_bit(open, index => {
    offset = code.heading(fan[index], mover.side).offset
    is_plain &= not unsure.has(u16(mover.at + 2 * offset))
    if chain.victim is some(tag) { is_plain &= @setup.tag_at(u16(mover.at + offset)) == tag }
  })

  if not is_plain { return false }
  for_each_bit(open, index => {
    invariant list.has_no_repeats() and list.is_open_to(mover.at, true)

    offset = code.heading(fan[index], mover.side).offset
    victims = [u16(mover.at + offset)]
    route = Route.single_jump(victims, u16(mover.at + 2 * offset), mover.tag)
    @ranking.add(code, @setup, mover, route, edit list)
  })

  true
}

// All the pieces take a single step at once, which leaves the machine nothing to do.
inline fn Generator.add_steps(
  self,
  code: Code,
  movers: Places<n>,
  tag: Tag,
  steps: [Stride],
  edit list: MoveList,
) {
  proved require lead_apart_for(@turn, code.headings, steps)
  proved require list.has_no_repeats()
  proved require every move in list.moves { move.is_capture or not movers.holds(move.from) }
  claim list.has_no_repeats() and list.adds_walks_to(old list)
  claim every i in old list.moves.size..list.moves.size { movers.holds(list.moves[i].from) }

  // On a large board, most bands have no piece that can move.
  var free = movers
  if n > 2 {
    var open = Places<n>.empty()
    for step in steps {
      open = open.either(code.heading(step.bearing, @turn).before(@grid.empty))
    }

    free = movers.both(open)
  }

  for band in code.bands {
    invariant every place: Place {
      if free.holds(place) { movers.holds(place) }
    }

    invariant every move in list.moves { move.is_capture or not free.holds(move.from) }

    in_band = free.inside(band)
    if in_band.is_empty() { continue }
    @add_steps_in_band(code, in_band, tag, steps, edit list)
    free = free.without(in_band)
  }
}

inline fn Generator.add_steps_in_band(
  self,
  code: Code,
  movers: Places<n>,
  tag: Tag,
  steps: [Stride],
  edit list: MoveList,
) {
  proved require lead_apart_for(@turn, code.headings, steps)
  proved require list.has_no_repeats()
  proved require every move in list.moves { move.is_capture or not movers.holds(move.from) }
  claim list.has_no_repeats() and list.adds_walks_to(old list)
  claim every i in old list.moves.size..list.moves.size { movers.holds(list.moves[i].from) }

  for done, step in steps {
    invariant every move in list.moves {
      move.is_capture or not movers.holds(move.from) or every k in done..steps.size {
        not code.headings[seen_by(steps[k].bearing, @turn)].leads(move.from, move.to)
      }
    }

    @add_steps_toward(code, movers, tag, code.heading(step.bearing, @turn), edit list)
  }
}

inline fn Generator.add_steps_toward(
  self,
  code: Code,
  movers: Places<n>,
  tag: Tag,
  heading: Heading,
  edit list: MoveList,
) {
  proved require list.has_no_repeats()
  proved require every move in list.moves {
    move.is_capture or not movers.holds(move.from) or not heading.leads(move.from, move.to)
  }

  claim list.has_no_repeats() and list.adds_walks_to(old list)
  claim every i in old list.moves.size..list.moves.size {
    movers.holds(list.moves[i].from) and heading.leads(list.moves[i].from, list.moves[i].to)
  }

  var waiting = movers.both(heading.before(@grid.empty))

  // This is quicker than `pop_first`, which starts from the first word each time.
  for k in 0..n {
    while waiting.words[k] != 0 {
      decreases waiting.words.sum()
      invariant every place: Place {
        if waiting.holds(place) { movers.holds(place) and heading.sources.holds(place) }
      }

      invariant every move in list.moves {
        move.is_capture or not waiting.holds(move.from) or not heading.leads(move.from, move.to)
      }

      from = waiting.pop_from_word(k)
      to = u16(from + heading.offset)
      list.add_step(from, to, code.promoted(tag, @turn, to))
    }
  }
}

inline fn Generator.add_strides(
  self,
  code: Code,
  from: Place,
  tag: Tag,
  strides: [Stride],
  edit list: MoveList,
) {
  proved require list.has_no_repeats() and not list.has_move_from(from, false)
  claim list.has_no_repeats() and list.adds_walks_to(old list)
  claim every i in old list.moves.size..list.moves.size { list.moves[i].from == from }

  // The empty squares that no stride has reached yet.
  var open = @grid.empty
  for Stride { bearing, gait } in strides {
    invariant list.has_no_repeats() and list.adds_walks_to(old list)
    invariant every move in list.moves {
      move.is_capture or move.from != from or not open.holds(move.to)
    }

    heading = code.heading(bearing, @turn)
    if gait is :slide {
      end = heading.end_of_slide(from, @grid.empty)
      var to = from
      while to != end {
        decreases heading.room_ahead(to)
        invariant list.has_no_repeats() and list.adds_walks_to(old list)

        to = u16(to + heading.offset)
        if open.take_if(to, true) { list.add_step(from, to, code.promoted(tag, @turn, to)) }
      }
    } else {
      ahead = match gait {
        :vault_friend => @setup.of_side(@turn)
        :vault_enemy => @grid.prey
        else => @grid.empty
      }

      is_free = heading.meets(from, ahead, @grid.empty, needs_room: gait.is_vault())
      to = u16(from + Int(is_free) * (1 + Int(gait.is_vault())) * heading.offset)
      list.add_step_if(open.take_if(to, is_free), from, to, code.promoted(tag, @turn, to))
    }
  }
}

simd fn Generator.add_captures(edit self, code: Code, mover: Mover, edit list: MoveList) {
  proved require list.has_no_repeats() and not list.has_move_from(mover.at, true)
  proved require @ranking.has_only_best(list, code, @setup)
  claim list.has_no_repeats() and @ranking.has_only_best(list, code, @setup)
  claim every move in list.moves {
    (old list.moves).has(move) or (move.is_capture and move.from == mover.at)
  }

  for entry in code.pieces[mover.tag].captures {
    invariant list.has_no_repeats() and list.is_open_to(mover.at, true)
    invariant @ranking.has_only_best(list, code, @setup)
    invariant every move in list.moves {
      (old list.moves).has(move) or (move.is_capture and move.from == mover.at)
    }

    @machine.run(code, @setup, edit @grid, entry, mover, route => {
      invariant list.has_no_repeats() and list.is_open_to(mover.at, true)
      invariant @ranking.has_only_best(list, code, @setup)
      invariant every move in list.moves {
        (old list.moves).has(move) or (move.is_capture and move.from == mover.at)
      }

      @ranking.add(code, @setup, mover, route, edit list)
    })
  }
}

fn Generator.add_walks(edit self, code: Code, mover: Mover, edit list: MoveList) {
  proved require list.has_no_repeats() and not list.has_move_from(mover.at, false)
  claim list.has_no_repeats() and list.adds_walks_to(old list)
  claim every i in old list.moves.size..list.moves.size { list.moves[i].from == mover.at }

  for entry in code.pieces[mover.tag].walks {
    invariant list.has_no_repeats()
      and list.adds_walks_to(old list)
      and list.is_open_to(mover.at, false)
    invariant every i in old list.moves.size..list.moves.size { list.moves[i].from == mover.at }

    @machine.run(code, @setup, edit @grid, entry, mover, route => {
      invariant list.has_no_repeats()
        and list.adds_walks_to(old list)
        and list.is_open_to(mover.at, false)
      invariant every i in old list.moves.size..list.moves.size { list.moves[i].from == mover.at }

      if not route.victims.is_empty() { panic("the verifier refuses a walk that captures") }
      list.add(mover.at, route, code.promoted(route.tag, mover.side, route.to))
    })
  }
}

// Visits one piece's routes, whatever the priorities say of them, each with the tag that it leaves
// the piece with. The piece has to be of the side to move.
pub fn Generator.for_each_route(
  edit self,
  code: Code,
  start: Place,
  purpose: Purpose,
  search: Search,
  visit: fn(Route, Tag),
) {
  claim identical(self, Generator.new(old @setup, old @turn, old @runs))

  @set_up_grid(code)
  mover = Mover { at: start, side: @turn, tag: @setup.tag_at(start) }
  @machine.search = search
  for entry in code.pieces[mover.tag].entries(purpose) {
    @machine.run(code, @setup, edit @grid, entry, mover, route => {
      visit(route, code.promoted(route.tag, mover.side, route.to))
    })
  }

  @tidy()
}

// Whether the piece has moved, its victims are gone, the turn has passed and nothing else changed.
// What kind of piece ends up on the last square is only tested.
pub spec fn Generator.follows(self, before: Generator<n>, effect: Effect) -> Bool {
  @turn != before.turn and every at: Place {
    if at == effect.to {
      @setup.of_side(before.turn).holds(at)
    } else if at == effect.from or effect.victims.has(at) {
      @setup.is_clear(at)
    } else {
      @setup.agrees(before.setup, at)
    }
  }
}
